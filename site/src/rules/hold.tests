import ./build { Build }
import ./grid { column_of, row_of, rows }
import ./helpers { at }
import ./sleeper { Sleeper }

fn holds_in(ice: Ice) -> List<Cell> { last_holds(ice, Footprint(Sleeper(Build.ordinary()))) }

expect holds_in(Ice(_ => 50)).is_empty()

test "the last bridge of a cut is pointed out" {
  expect holds_in(Ice(cell => if column_of(cell) == 45 and row_of(cell) < 37 { 0 } else { 50 }))
    == [at(45, 37)]
}

test "so is the last ice on a tail" {
  expect holds_in(Ice(cell => if row_of(cell) == 17 and column_of(cell) >= 36 { 50 } else { 0 }))
    == [at(36, 17)]
}

test "so is the last bridge of a cut that slants" {
  holds = holds_in(Ice(cell => {
    is_cut = (column_of(cell) - 40 - row_of(cell) / 4).abs() <= 1 and row_of(cell) != 18
    if is_cut { 0 } else { 50 }
  }))

  expect holds.size == 1 and row_of(holds[0]) == 18
}

test "but not a stub in the cut, which holds nothing" {
  holds = holds_in(Ice(cell => {
    is_stub =
      row_of(cell) == 10 and column_of(cell) <= 45 or row_of(cell) == 20 and column_of(cell) >= 45
    if 44 <= column_of(cell) <= 46 and row_of(cell) != 37 and not is_stub { 0 } else { 50 }
  }))

  expect holds.size == 1 and row_of(holds[0]) == 37
}

type Row = Int where 0 <= it < rows
type Swerve = Int where -1 <= it <= 1

// A cut that wanders from top to bottom behind the sleeper, with some rows left whole.
fn cut_ice(swerves: [Swerve], bridges: [Row]) -> Ice {
  var middles: List<Int> = [45]
  for row in 1..rows {
    swerve = if swerves.is_empty() { 0 } else { swerves[row % swerves.size] }
    middles.push((middles[row - 1] + swerve).clamp(39, 52))
  }

  Ice(cell => {
    is_cut = (column_of(cell) - middles[row_of(cell)]).abs() <= 1
    if is_cut and not bridges.has(row_of(cell)) { 0 } else { 50 }
  })
}

fn is_held_without(cells: [Cell], ice: Ice) -> Bool {
  rest = Ice(cell => if cells.has(cell) { 0 } else { ice.thickness_at(cell) })
  is_held(rest, Footprint(Sleeper(Build.ordinary())))
}

test "when six cells would free a sleeper, the rings are enough to, and each is needed" (
  swerves: List<Swerve>,
  first: Row,
  others: List<Row>,
) {
  bridges = [first] + others[..min(others.size, 5)]
  ice = cut_ice(swerves, bridges)
  holds = holds_in(ice)
  expect holds.size <= bridges.size and not is_held_without(holds, ice)
  for spared in holds {
    expect is_held_without(holds.filter(cell => cell != spared), ice)
  }
}

test "a bridge of six cells is ringed, and one of seven isn't" {
  expect holds_in(cut_ice([], [10, 11, 12, 13, 14, 15])).size == 6
  expect holds_in(cut_ice([], [10, 11, 12, 13, 14, 15, 16])).is_empty()
}
