import json
import ./helpers {
  Ending, at, in_nine_nights, ninth_evening, no_salt, play, saved_before_riddles, saw_off, solve,
  standing_of, world_at, world_with_raven, world_with_records,
}
import ./world { World }

fn verdict_in(world: World) -> Verdict? { world.riddling.attempt?.verdict }

test "no riddle can be started before the first creature is free, nor one that isn't listed" {
  var world = World()
  expect world.turn_to(:riddle(1)) == :not_on_offer
  expect world == World()
  saw_off(edit world)
  expect world.riddling.listed() == [1, 2, 3]
  before = copy world
  expect world.turn_to(:riddle(4)) == :not_on_offer
  expect world == before
  solve(edit world, 2)
  expect world.riddling.listed() == [1, 2, 3, 4]
}

test "the list has the solved riddles and the first three unsolved, however they lie" {
  expect world_with_records([(9, 5), (2, 5), (4, 5)]).riddling.listed() == [1, 2, 3, 4, 5, 9]
  expect world_at(each(98, 100)).riddling.listed() == List.filled_by(100, at => at + 1)
  expect world_at(97).riddling.listed().last() == 99
}

test "a riddle starts the same in any world, and on every try" {
  var one = world_with_raven(), other = world_with_raven()
  solve(edit other, 3)
  one.turn_to(:riddle(1))
  other.turn_to(:riddle(1))
  first = copy one.dig
  expect other.dig == first and other.kin.hue == one.kin.hue and other.herd != one.herd
  play(edit one, riddle_at(1).answer[..2])
  expect one.turn_to(:riddle(1)) == :would_lose_work
  expect one.turn_to(:riddle(1), given_up: copy one.dig) == :turned
  expect one.dig == first and one.riddling == Riddling { attempt: other.riddling.attempt }
}

test "the raven's pinches solve each riddle, with a feather, in the limit less two" {
  set_time_limit(120s)
  number = each(1..=100)
  riddle = riddle_at(number)
  var world = world_at(number)
  solve(edit world, number)
  expect riddle.answer.all(pinches => pinches.size <= 16)
  expect verdict_in(world) == :solved(riddle.limit() - 2)
  expect world.riddling.record_of(number) == riddle.limit() - 2
  expect riddle.earns_feather(riddle.limit() - 2) and world.herd.size == 2
}

test "the record is the best solving, and each creature joins the herd once" {
  var world = world_at(in_nine_nights), seen = List<(Verdict?, Int?, Int)>()
  for idle_nights in [2, 0, 1, 3] {
    solve(edit world, in_nine_nights, idle_nights: idle_nights)
    seen.push((verdict_in(world), world.riddling.record_of(in_nine_nights), world.herd.size))
  }

  expect seen
    == [(:solved(9), 9, 2), (:solved(7), 7, 3), (:solved(8), 7, 4), (:out_of_nights, 7, 5)]
}

test "the right creature on the tenth call joins the herd, and sets no record" {
  var world = world_at(in_nine_nights)
  solve(edit world, in_nine_nights, idle_nights: 3)
  expect riddle_at(in_nine_nights).ranges.all(range => range.is_met_by(world.herd[1].build))
  expect world.riddling.record_of(in_nine_nights) is none
}

test "the ninth night counts, whether the licking frees the creature or the morning does" {
  (neck, ending, verdict) = each(
    (150, Ending.licked_free, Verdict.solved(9)),
    (180, Ending.licked_free, Verdict.solved(9)),
    (149, Ending.licked_free, Verdict.too_small(:neck)),
    (144, Ending.grown_free, Verdict.solved(9)),
    (174, Ending.grown_free, Verdict.solved(9)),
    (143, Ending.grown_free, Verdict.too_small(:neck)),
    (175, Ending.grown_free, Verdict.overgrown(:neck)),
    (174, Ending.held, Verdict.out_of_nights),
    (175, Ending.held, Verdict.overgrown(:neck)),
  )

  var world = ninth_evening(neck, ending)
  _ = world.pass_night()
  expect world.dig.sleeper.day == if ending == :licked_free { 9 } else { 10 }
  expect verdict_in(world) == verdict and world.herd.size == if ending == :held { 1 } else { 2 }
  expect world.riddling.record_of(in_nine_nights)
    == if verdict is :solved(_) { some(9) } else { none }
}

test "a lost try keeps its reason, and can be carried on as an ordinary dig" {
  var world = world_with_raven()
  world.turn_to(:riddle(1))
  play(edit world, no_salt(riddle_at(1).limit() - 1))
  expect verdict_in(world) == :open
  play(edit world, no_salt(1))
  expect verdict_in(world) == :out_of_nights

  // The horns outgrow their range on the way.
  play(edit world, riddle_at(1).answer[..3] + no_salt(3))
  saw_off(edit world)
  expect world.herd.size == 2 and world.herd[1].build.size_of(:horns) > 170
  expect verdict_in(world) == :out_of_nights and world.riddling.record_of(1) is none
}

test "a young or a stranger has no riddle, even if it's just what one wanted" {
  var world = world_with_raven()
  solve(edit world, 1, idle_nights: 2)
  world.turn_to(:riddle(1))
  if each(true, false) {
    world.turn_to(:young(1), seed: 7)
  } else {
    world.turn_to(:stranger, seed: 7)
  }

  expect world.riddling.attempt is none
  saw_off(edit world)
  expect world.riddling.record_of(1) == 7
}

test "a world that was saved before there were riddles opens as it was, with none solved" {
  var world = world_with_raven()
  world.turn_to(:young(0), seed: 7)
  saw_off(edit world)
  world.turn_to(:stranger, seed: 3)
  play(edit world, [List.filled(5, at(19, 8))])
  opened = json.decode<World>(saved_before_riddles(world))
  expect standing_of(opened) == standing_of(world) and opened.herd.size == 2
  expect not opened.can_take_back_night()
  expect opened.riddling.listed() == [1, 2, 3] and opened.riddling.solved_count() == 0
}
