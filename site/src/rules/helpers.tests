import json { Json }
import ./book { RiddleNumber, riddle_at }
import ./build { Build, Part, Percent }
import ./dig { Dig }
import ./grid { Cell, cell_at, cells_where, column_of, row_of }
import ./ice { Ice }
import ./kin { Creature, Kin }
import ./riddling { Riddling }
import ./sleeper { Sleeper, full_size }
import ./world { World }

pub fn at(column: Int, row: Int) -> Cell { cell_at(column, row) else panic("off the grid") }

// These uncover the first sleeper's ears, and nothing else.
pub const on_the_ears: List<Cell> = [at(19, 7), at(21, 7), at(21, 9), at(19, 9), at(20, 8)]

pub fn no_salt(nights: Size) -> List<List<Cell>> { List.filled(nights, List<Cell>()) }

pub data NoSuchField {}

// The text that `whole` is saved as, with `value` in place of the field at `path`, as in "dig.ice".
pub fn text_with<T: Json, V: Json>(whole: T, path: Str, value: V) -> Text {
  var tree = json.parse(json.encode(whole)).tree()
  new = json.parse(json.encode(value)).tree()
  _ = tree.edit_at(path.split('.').list(), (edit field) => field = new) else fail NoSuchField {}
  tree.json()
}

// Sets up a state that play would be slow to reach, or never would. Its type's rules still apply.
pub fn with_field<T: Json + Owned, V: Json>(whole: T, path: Str, value: V) -> T {
  json.decode<T>(text_with(whole, path, value))
}

expect text_with(Kin { name: "Any", hue: 0 }, "hue", 7) == json.encode(Kin { name: "Any", hue: 7 })
expect text_with(Kin { name: "Any", hue: 0 }, each("coat", "hue.coat"), 7) fails NoSuchField {}

// Sixteen pinches, spread evenly over what's left of one column of ice.
pub fn saw_line(ice: Ice) -> List<Cell> {
  left = cells_where(cell => column_of(cell) == 50 and ice.covers(cell))
  List.filled_by(16, pinch => left[(2 * pinch + 1) * left.size / 32])
}

pub fn saw_off(edit world: World) {
  while not world.dig.is_free() {
    for cell in saw_line(world.dig.ice) { world.sprinkle(cell) }
    _ = world.pass_night()
  }
}

// Audla has just walked free.
pub fn world_with_raven() -> World {
  var world = World()
  saw_off(edit world)
  world
}

// The first sleeper is long gone, and `records` has the nights for each riddle that's solved.
pub fn world_with_records(records: List<(Int, Int)>) -> World {
  with_field(world_with_raven(), "riddling.records", records)
}

// The text that the page wrote before it had riddles.
pub fn saved_before_riddles(world: World) -> Text {
  (herd, kin, dig) = (json.encode(world.herd), json.encode(world.kin), json.encode(world.dig))
  `{"herd":` + herd + `,"kin":` + kin + `,"dig":` + dig + "}"
}

// The text that the page wrote before a night could be taken back.
pub fn saved_before_taking_back(world: World) -> Text {
  earlier = saved_before_riddles(world)
  earlier[..earlier.size - 1] + `,"riddling":` + json.encode(world.riddling) + "}"
}

// All that a world has, apart from the night that it could take back.
pub fn standing_of(world: World) -> (List<Creature>, Kin, Dig, Riddling) {
  (world.herd, world.kin, world.dig, world.riddling)
}

// Every riddle before this one is solved.
pub fn world_at(number: RiddleNumber) -> World {
  world_with_records(List.filled_by(number - 1, before => (before + 1, 14)))
}

// The raven's pinches are laid for the night that solves riddle 1.
pub fn fifth_evening() -> World {
  var world = world_with_raven()
  world.turn_to(:riddle(1))
  play(edit world, riddle_at(1).answer[..4])
  for cell in riddle_at(1).answer[4] { world.sprinkle(cell) }
  world
}

// It wants Neck 150–180%, Belly 260–290% and Tail 220–250%, in 9 nights.
pub const in_nine_nights = 25

pub type Ending = licked_free | grown_free | held

// The last evening of that riddle, with the belly and the tail in range. All nine parts are warm,
// so a morning gives each 6 points, and only a thin bar runs from the tail to the glacier.
pub fn ninth_evening(neck: Percent, ending: Ending) -> World {
  var world = world_at(in_nine_nights)
  world.turn_to(:riddle(in_nine_nights))
  if ending == :licked_free { world.sprinkle(at(52, 18)) }
  born = world.dig.sleeper.born
  build = Build(part => match part {
    :neck => neck
    :belly => 270
    :tail => 244
    else => born.size_of(part)
  })

  sleeper = with_field(grown_toward(born, build), "day", 9)
  row = if ending == :grown_free { 10 } else { 18 }
  bar = Ice(cell => if row_of(cell) == row and column_of(cell) >= 40 { 1 } else { 0 })
  with_field(with_field(world, "dig.sleeper", sleeper), "dig.ice", bar)
}

// Lays each evening's pinches, and calls the cow after each.
pub fn play(edit world: World, evenings: [List<Cell>]) {
  for pinches in evenings {
    for cell in pinches { world.sprinkle(cell) }
    _ = world.pass_night()
  }
}

// Starts the riddle and plays the raven's answer, after some nights in which nothing happens.
pub fn solve(edit world: World, number: RiddleNumber, idle_nights: Size = 0) {
  world.turn_to(:riddle(number), given_up: copy world.dig)
  play(edit world, no_salt(idle_nights) + riddle_at(number).answer)
}

// A sleeper on its second day, with all of its parts uncovered, and as near to `build` as it can
// grow.
pub fn grown_toward(born: Build, build: Build) -> Sleeper {
  grown = Build(part => build.size_of(part).clamp(born.size_of(part), full_size(born, part)))
  json.decode<Sleeper>(
    `{"born":`
      + json.encode(born)
      + `,"build":`
      + json.encode(grown)
      + `,"day":2,"days_uncovered":[1,1,1,1,1,1,1,1,1]}`
  )
}

fn large_in(parts: [Part], size: Percent) -> Build {
  Build(part => if parts.has(part) { size } else { 100 })
}

// Shapes that try the edges. The stout one shows one cell of its neck, and the neckless one none.
pub type Oddity = out_of_the_grid | stout | young_dragon | neckless | giant

pub fn Oddity.sleeper(self) -> Sleeper {
  ordinary = Build.ordinary()
  match self {
    :out_of_the_grid => grown_toward(ordinary, large_in([:ears, :horns, :neck, :snout], 300))
    :stout => grown_toward(ordinary, large_in([:belly, :head], 300))
    :young_dragon =>
      grown_toward(large_in([:wings, :tail, :neck], 300), large_in([:wings, :tail, :legs], 450))
    :neckless => grown_toward(large_in([:snout, :ears, :belly], 400), ordinary)
    :giant => grown_toward(Build(_ => 300), Build(_ => 500))
  }
}

// A try at riddle 2 on its seventh evening. The head has pushed the sleeping ears into the sky.
pub fn ears_in_the_sky() -> World {
  var world = world_with_raven()
  world.turn_to(:riddle(2))
  play(edit world, [
    [at(17, 17), at(19, 16), at(17, 18)],
    [
      at(16, 12), at(14, 11), at(16, 8), at(14, 9), at(17, 12), at(16, 13), at(16, 11), at(12, 9),
      at(16, 8),
    ],
  ])

  play(edit world, no_salt(4))
  world
}
