// Prints the raven's riddles, one to a line. This is how site/src/rules/riddles.jsonl was made, and
// the page never runs it. Don't write over that file, since saved records go by a riddle's number.
// To see that it still gives the same riddles:
//
//     stet build composer/compose.stet && tmp/compose > tmp/riddles.jsonl
//     cmp tmp/riddles.jsonl site/src/rules/riddles.jsonl
//
// A riddle is made backward. The raven plays a dig to a plan, and then asks for what walked free.
import json
import parallel
import random { Rng }
import /site/src/rules/build { Build, Part }
import /site/src/rules/dig { Dig, pinches_in_an_evening }
import /site/src/rules/footprint { Footprint }
import /site/src/rules/grid { Cell, cell_at, cells_where, column_of, row_of }
import /site/src/rules/hold { percent_clear }
import /site/src/rules/riddle { Range, Riddle, range_width }
import /site/src/rules/sleeper { full_size, warmth }

// How many parts a riddle names, how many the raven sets out to wake, and in about how many nights.
data Level { named: Size, woken: Size, nights: Int, has_large_part: Bool = false }

table level_of(number: Int) -> Level {
  1..=4   => Level { named: 2, woken: 2, nights: 4 }
  5..=10  => Level { named: 2, woken: 2, nights: 5 }
  11..=20 => Level { named: 3, woken: 2, nights: 5 }
  21..=40 => Level { named: 3, woken: 3, nights: 6 }
  41..=60 => Level { named: 4, woken: 3, nights: 6, has_large_part: true }
  61..=85 => Level { named: 4, woken: 4, nights: 7, has_large_part: true }
  else    => Level { named: 4, woken: 4, nights: 9, has_large_part: true }
}

const most_nights = 12
const nights_of_sawing = 3

// These stick out, so they're easy to wake one at a time.
const outer_parts: List<Part> = [:ears, :tail, :wings, :snout, :horns]

data Waking { part: Part, evening: Int }
data Plan { wakings: List<Waking>, first_sawing: Int, saw_column: Int }

fn main() {
  for riddle in parallel.filled_by(100, at => compose(at + 1)) {
    Console.print(json.encode(riddle))
  }
}

fn compose(number: Int) -> Riddle {
  var dice = random.new(number)
  loop {
    if draft(number, edit dice) is some(riddle) { return riddle }
  }
}

fn draft(number: Int, edit dice: Rng) -> Riddle? {
  level = level_of(number)
  born = draw_build(level, edit dice)
  plan = draw_plan(level, if number <= 10 { outer_parts } else { Part.all }, number, edit dice)
  seed = dice.below(1_000_000)
  var dig = Dig(born, seed), answer = List<List<Cell>>()
  while not dig.is_free() {
    if answer.size == most_nights { return none }
    pinches = pinches_for(dig, plan)
    play(edit dig, pinches)
    answer.push(pinches)
  }

  // A feather would be too easy if the raven had wasted a morning's warmth.
  growth = Part.all.sum(part => dig.sleeper.build.size_of(part) - born.size_of(part))
  if growth <= warmth * (answer.size - 2) { return none }
  ranges = try ranges_for(born, dig.sleeper.build, level, plan, edit dice)

  // A blue coat wouldn't show through the ice.
  riddle = Riddle { born, seed, hue: (265 + dice.below(150)) % 360, ranges, answer }
  if List.filled_by(3, _ => bears_a_shaky_hand(riddle, plan, edit dice)).count(it => it) < 2 {
    return none
  }

  riddle
}

fn draw_build(level: Level, edit dice: Rng) -> Build {
  var sizes = Part.all.map(_ => 90 + 10 * dice.below(2 * level.named - 1))
  if level.has_large_part { sizes[dice.below(sizes.size)] = 200 + 10 * dice.below(9) }
  Build(part => sizes[Int(part)])
}

// The parts take turns to be the first that's woken, so that the easy ones don't lead every riddle.
fn draw_plan(level: Level, parts: [Part], number: Int, edit dice: Rng) -> Plan {
  nights = level.nights + dice.below(2)
  first = parts[(number - 1) % parts.size]
  var wakings: List<Waking> = [Waking { part: first, evening: 1 }]
  for part in dice.sample(parts.filter(part => part != first), level.woken - 1) {
    wakings.push(Waking { part, evening: 2 + dice.below(nights - 3) })
  }

  Plan { wakings, first_sawing: nights - nights_of_sawing + 1, saw_column: 49 + dice.below(4) }
}

fn play(edit dig: Dig, pinches: [Cell]) {
  for cell in pinches { dig.sprinkle(cell) }
  _ = dig.pass_night()
}

// The raven wakes the next part that's due, and saws with whatever salt is left.
fn pinches_for(dig: Dig, plan: Plan) -> List<Cell> {
  day = dig.sleeper.day
  due = plan.wakings.filter(it => it.evening <= day and not dig.sleeper.is_uncovered(it.part))
  pinches = due.min_by(it => it.evening).map(it => pinches_to_wake(dig, it.part)) else []
  if day < plan.first_sawing { return pinches }
  pinches + saw(dig, plan, pinches_in_an_evening - pinches.size)
}

fn saw(dig: Dig, plan: Plan, count: Size) -> List<Cell> {
  spread(cells_where(cell => column_of(cell) == plan.saw_column and dig.ice.covers(cell)), count)
}

// The fewest that would leave the part well clear, or else a whole evening's.
fn pinches_to_wake(dig: Dig, part: Part) -> List<Cell> {
  footprint = Footprint(dig.sleeper)
  icy = footprint.cells_of(part).filter(cell => dig.ice.covers(cell)).sorted()
  for count in 4..pinches_in_an_evening by 2 {
    var trial = copy dig
    for cell in spread(icy, count) { trial.sprinkle(cell) }
    if percent_clear(part, trial.pass_night().ice(), footprint) >= 60 { return spread(icy, count) }
  }

  spread(icy, pinches_in_an_evening)
}

fn spread(cells: [Cell], count: Size) -> List<Cell> {
  if cells.is_empty() { return [] }
  List.filled_by(count, pinch => cells[(2 * pinch + 1) * cells.size / (2 * count)])
}

// Names every part that grew, and then some that have to stay as they are.
fn ranges_for(born: Build, grown: Build, level: Level, plan: Plan, edit dice: Rng) -> List<Range>? {
  grew = Part.all.filter(part => grown.size_of(part) > born.size_of(part))
  if grew.size > level.named or plan.wakings.any(it => not grew.has(it.part)) { return none }
  slept = dice.sample(Part.all.filter(part => not grew.has(part)), level.named - grew.size)
  ranges = Part.all
    .filter(part => grew.has(part) or slept.has(part))
    .map(part => Range { part, low: (grown.size_of(part) - 5) / 10 * 10 - 10 * dice.below(2) })

  // Waiting would cost nothing if the parts couldn't outgrow their ranges.
  if ranges.count(range => range.high() >= full_size(born, range.part)) > 1 { return none }
  needs = ranges.map(range => range.low - born.size_of(range.part)).filter(need => need > 0)
  if (try needs.max()) - (try needs.min()) <= range_width { return none }
  ranges
}

// Whether it's still solved by someone who lays each pinch up to a cell off, and then saws on.
fn bears_a_shaky_hand(riddle: Riddle, plan: Plan, edit dice: Rng) -> Bool {
  var dig = riddle.first_evening()
  for night in 1..=riddle.limit() {
    meant = riddle.answer.get(night - 1) else saw(dig, plan, pinches_in_an_evening)
    play(edit dig, meant.filter_map(cell => {
      cell_at(column_of(cell) + dice.below(3) - 1, row_of(cell) + dice.below(3) - 1)
    }))

    verdict = riddle.judge(dig, night)
    if verdict != :open { return verdict is :solved(_) }
  }

  false
}
