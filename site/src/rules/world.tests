import json
import ./build { Part, Percent }
import ./helpers {
  Ending, at, in_nine_nights, ninth_evening, play, saved_before_taking_back, saw_off, solve,
  standing_of, world_with_raven,
}

test "a creature joins the herd once, and its young start with its ears" {
  var world = World()
  for _ in 0..5 { world.sprinkle(at(19, 8)) }
  for _ in 0..4 { _ = world.pass_night() }
  expect world.herd.is_empty()
  saw_off(edit world)
  expect world.pass_night() is none
  long_eared = Build(part => if part == :ears { 300 } else { 100 })
  expect world.herd == [Creature { kin: Kin { name: "Audla", hue: 24 }, build: long_eared }]

  world.turn_to(:young(0), seed: 20)
  expect world.kin == Kin { name: "Brimri", hue: 24, generation: 2, parent: "Audla" }
  _ = world.pass_night()
  expect world.dig.sleeper.build == long_eared and not world.dig.is_free()
}

test "there are no young without a parent" {
  var world = World()
  expect world.turn_to(:young(each(-1, 0)), seed: 7) == :not_on_offer
  expect world == World()
}

test "a stranger is close to ordinary, and held fast" {
  var world = World()
  world.turn_to(:stranger, seed: each(0..10))
  expect Part.all.all(part => 90 <= world.dig.sleeper.build.size_of(part) <= 110)
  expect world.kin.parent is none and not world.dig.is_free()
}

test "a seed gives a young its hue, and a stranger its hue and proportions" {
  (seed, hue) = each((3, 7), (40, 44))
  var world = world_with_raven()
  world.turn_to(:young(0), seed: seed)
  expect (world.herd[0].kin.hue, world.kin.name, world.kin.hue) == (24, "Brimri", hue)
  world.turn_to(:stranger, seed: 3)
  expect world.kin == Kin { name: "Brimri", hue: 294 }
  expect Part.all.map(part => world.dig.sleeper.build.size_of(part))
    == [110, 100, 90, 100, 100, 100, 90, 110, 110]
}

test "a night that's taken back passes again just as it did, on every evening of a riddle" {
  set_time_limit(120s)
  number = each(1, 2, 3)
  var world = world_with_raven()
  world.turn_to(:riddle(number))
  for pinches in riddle_at(number).answer {
    for cell in pinches { world.sprinkle(cell) }
    evening = copy world
    night = world.pass_night()
    morning = copy world
    world.sprinkle(at(52, 20))
    world = json.decode<World>(json.encode(world))
    world.take_back_night()
    expect (world.herd, world.kin, world.dig) == (evening.herd, evening.kin, evening.dig)
    expect world.riddling.attempt == evening.riddling.attempt and not world.can_take_back_night()
    expect world.pass_night() == night and world == morning
  }

  expect world.herd.size == 2
}

test "however the last night of a try ended, taking it back opens the try and keeps any record" {
  (neck, ending, record) = each<(Percent, Ending, Int?)>(
    (150, Ending.licked_free, 9),
    (144, Ending.grown_free, 9),
    (149, Ending.licked_free, none),
    (175, Ending.grown_free, none),
    (174, Ending.held, none),
    (175, Ending.held, none),
  )

  evening = ninth_evening(neck, ending)
  var world = copy evening
  _ = world.pass_night()
  expect world.riddling.attempt?.verdict != :open
  world.take_back_night()
  expect world.riddling.attempt == Attempt { number: in_nine_nights, verdict: :open }
  expect (world.herd, world.dig) == (evening.herd, evening.dig)
  expect world.riddling.record_of(in_nine_nights) == record
}

test "a try that an earlier night lost stays lost" {
  var world = world_with_raven()
  world.turn_to(:riddle(1))
  play(edit world, [riddle_at(1).answer[0], [], [], [], []])
  world.take_back_night()
  expect world.dig.sleeper.day == 5 and world.riddling.attempt?.verdict == :overgrown(:ears)
}

test "a night that's taken back doesn't count toward the record" {
  var world = world_with_raven()
  solve(edit world, 1, idle_nights: 2)
  world.turn_to(:riddle(1))
  for pinches in riddle_at(1).answer {
    _ = world.pass_night()
    world.take_back_night()
    play(edit world, [pinches])
  }

  expect world.riddling.record_of(1) == 5 and world.herd.size == 3
}

test "turning to another sleeper ends the offer, unless the turn doesn't happen" {
  var world = world_with_raven()
  world.turn_to(:riddle(1))
  _ = world.pass_night()
  before = copy world
  world.turn_to(:stranger, seed: 3)
  world.turn_to(:young(1), seed: 3, given_up: before.dig)
  world.turn_to(:riddle(4), given_up: before.dig)
  expect world == before and world.can_take_back_night()
  match each("young", "stranger", "riddle") {
    "young" => world.turn_to(:young(0), seed: 3, given_up: before.dig)
    "stranger" => world.turn_to(:stranger, seed: 3, given_up: before.dig)
    else => world.turn_to(:riddle(1), given_up: before.dig)
  }

  turned = copy world
  world.take_back_night()
  expect world == turned and not turned.can_take_back_night()
}

test "a world that was saved before a night could be taken back opens as it was, with none" {
  var world = world_with_raven()
  solve(edit world, 2)
  if each(true, false) {
    world.turn_to(:riddle(1))
    play(edit world, riddle_at(1).answer[..2])
  }

  var opened = json.decode<World>(saved_before_taking_back(world))
  expect not opened.can_take_back_night()
  opened.take_back_night()
  expect standing_of(opened) == standing_of(world)
}

type Move = pinch | undo | saw | call | back | young | stranger | riddle

test "taking back agrees with keeping a copy of the world, and nobody is in the herd twice" (
  moves: [Move; 12],
) {
  set_time_limit(120s)

  // The next night frees the creature, and solves its riddle.
  var world = ninth_evening(150, :licked_free), kept: World? = none
  for move in moves {
    before = copy world
    match move {
      :pinch => world.sprinkle(at(52, 18))
      :undo => world.take_back_pinch()
      :saw => if not world.dig.is_free() {
        for row in 0..16 { world.sprinkle(at(50, 2 * row + 4)) }
      }
      :call => if world.pass_night() is not none { kept = copy before }
      :back => {
        world.take_back_night()
        wanted = kept.take() else copy before
        expect (world.herd, world.kin, world.dig) == (wanted.herd, wanted.kin, wanted.dig)
        expect world.riddling.attempt == wanted.riddling.attempt
        expect world.riddling.record_of(in_nine_nights) == before.riddling.record_of(in_nine_nights)
      }
      :young => if world.turn_to(:young(0), seed: 7) == :turned { kept = none }
      :stranger => if world.turn_to(:stranger, seed: 7) == :turned { kept = none }
      :riddle => if world.turn_to(:riddle(in_nine_nights)) == :turned { kept = none }
    }

    names = Set.of(world.herd.map(creature => copy creature.kin.name))
    expect names.size == world.herd.size and names.has(world.kin.name) == world.dig.is_free()
    expect world.can_take_back_night() == (kept is not none)
  }
}
