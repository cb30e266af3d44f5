import ./anatomy { figure_of, frozen_pose }
import ./build { Build }
import ./footprint { bed_for }
import ./grid { cell_at, column_of, row_of, rows }
import ./helpers { Oddity, at, grown_toward }
import ./point { xy }
import ./sleeper { Sleeper }

fn holds_in(ice: Ice) -> List<Cell> { last_holds(ice, Footprint(Sleeper(Build.ordinary()))) }

expect holds_in(Ice(_ => 50)).is_empty()

test "the last bridge of a cut is pointed out" {
  expect holds_in(Ice(cell => if column_of(cell) == 45 and row_of(cell) < 37 { 0 } else { 50 }))
    == [at(45, 37)]
}

test "so is the last ice on a tail" {
  expect holds_in(Ice(cell => if row_of(cell) == 17 and column_of(cell) >= 36 { 50 } else { 0 }))
    == [at(36, 17)]
}

test "so is the last bridge of a cut that slants" {
  holds = holds_in(Ice(cell => {
    is_cut = (column_of(cell) - 40 - row_of(cell) / 4).abs() <= 1 and row_of(cell) != 18
    if is_cut { 0 } else { 50 }
  }))

  expect holds.size == 1 and row_of(holds[0]) == 18
}

test "but not a stub in the cut, which holds nothing" {
  holds = holds_in(Ice(cell => {
    is_stub =
      row_of(cell) == 10 and column_of(cell) <= 45 or row_of(cell) == 20 and column_of(cell) >= 45
    if 44 <= column_of(cell) <= 46 and row_of(cell) != 37 and not is_stub { 0 } else { 50 }
  }))

  expect holds.size == 1 and row_of(holds[0]) == 37
}

type Row = Int where 0 <= it < rows
type Swerve = Int where -1 <= it <= 1

// A cut that wanders from top to bottom behind the sleeper, with some rows left whole.
fn cut_ice(swerves: [Swerve], bridges: [Row]) -> Ice {
  var middles: List<Int> = [45]
  for row in 1..rows {
    swerve = if swerves.is_empty() { 0 } else { swerves[row % swerves.size] }
    middles.push((middles[row - 1] + swerve).clamp(39, 52))
  }

  Ice(cell => {
    is_cut = (column_of(cell) - middles[row_of(cell)]).abs() <= 1
    if is_cut and not bridges.has(row_of(cell)) { 0 } else { 50 }
  })
}

fn is_held_without(cells: [Cell], ice: Ice) -> Bool {
  rest = Ice(cell => if cells.has(cell) { 0 } else { ice.thickness_at(cell) })
  is_held(rest, Footprint(Sleeper(Build.ordinary())))
}

test "when six cells would free a sleeper, the rings are enough to, and each is needed" (
  swerves: List<Swerve>,
  first: Row,
  others: List<Row>,
) {
  bridges = [first] + others[..min(others.size, 5)]
  ice = cut_ice(swerves, bridges)
  holds = holds_in(ice)
  expect holds.size <= bridges.size and not is_held_without(holds, ice)
  for spared in holds {
    expect is_held_without(holds.filter(cell => cell != spared), ice)
  }
}

test "a bridge of six cells is ringed, and one of seven isn't" {
  expect holds_in(cut_ice([], [10, 11, 12, 13, 14, 15])).size == 6
  expect holds_in(cut_ice([], [10, 11, 12, 13, 14, 15, 16])).is_empty()
}

// Counts squares over the whole picture of the sleeper, wherever the grid may end. For each part,
// it gives how many are clear, and how many there are.
fn plain_shares(sleeper: Sleeper, ice: Ice) -> List<(Int, Int)> {
  bed = bed_for(sleeper.born)
  figure = figure_of(sleeper.build, frozen_pose)
  corner = (bed.origin + figure.bounds().low * bed.scale) / 12.0
  var shown = List.filled(9, List<Bool>()), touched = List.filled(9, List<Bool>())
  for row in corner.y.to_int_clamped() - 2..40 {
    for column in corner.x.to_int_clamped() - 2..56 {
      middle = xy(F64(column * 12 + 6), F64(row * 12 + 6))
      here = figure.limbs.filter(limb => limb.discs.any(disc => {
        (bed.origin + disc.middle * bed.scale - middle).length() <= disc.radius * bed.scale + 6.0
      }))

      is_clear = cell_at(column, row).map(cell => not ice.covers(cell)) else true
      if here.last() is some(front) { shown[Int(front.part)].push(is_clear) }
      for part in Set.of(here.map(limb => limb.part)) { touched[Int(part)].push(is_clear) }
    }
  }

  List.filled_by(9, part => {
    squares = if shown[part].is_empty() { touched[part] } else { shown[part] }
    (squares.count(is_clear => is_clear), squares.size)
  })
}

fn expect_plain_shares(sleeper: Sleeper, ice: Ice) {
  footprint = Footprint(sleeper)
  expect Part.all.map(part => (percent_clear(part, ice, footprint), is_bare(part, ice, footprint)))
    == plain_shares(sleeper, ice).map(((clear, all)) => (100 * clear / all, 2 * clear >= all))
}

test "a part's figure, and whether it's bare, go by all of it, in the grid or beyond" (
  born: Build,
  build: Build,
  cleared: List<Row>,
) {
  ice = Ice(cell => if cleared.has(row_of(cell)) { 0 } else { 50 })
  expect_plain_shares(grown_toward(born, build), ice)
}

test "so they do for the oddest shapes, with ice on every cell of the grid" (oddity: Oddity) {
  expect_plain_shares(oddity.sleeper(), Ice(_ => 50))
}

test "horns that show only in the sky are all clear, though ice holds their hidden roots" {
  long_necked = Build(part => if part is :neck | :head { 300 } else { 100 })
  (footprint, ice) = (Footprint(grown_toward(Build.ordinary(), long_necked)), Ice(_ => 50))
  expect Part.all.filter(part => footprint.shows_only_in_sky(part)) == [:horns]
  expect percent_clear(:horns, ice, footprint) == 100 and ice_on(:horns, ice, footprint) == 6
}

test "no part of a newborn is in the open" (born: Build) {
  expect plain_shares(Sleeper(born), Ice(_ => 50)).all(((clear, _)) => clear == 0)
}
