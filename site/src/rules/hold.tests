import ./build { Build }
import ./grid { row_of }
import ./helpers { at }
import ./sleeper { Sleeper }

fn holds_in(ice: Ice) -> List<Cell> { last_holds(ice, Footprint(Sleeper(Build.ordinary()))) }

expect holds_in(Ice(_ => 50)).is_empty()

test "the last bridge of a cut is pointed out" {
  expect holds_in(Ice(cell => if column_of(cell) == 45 and row_of(cell) < 37 { 0 } else { 50 }))
    == [at(45, 37)]
}

test "so is the last ice on a tail" {
  expect holds_in(Ice(cell => if row_of(cell) == 17 and column_of(cell) >= 36 { 50 } else { 0 }))
    == [at(36, 17)]
}

test "so is the last bridge of a cut that slants" {
  holds = holds_in(Ice(cell => {
    is_cut = (column_of(cell) - 40 - row_of(cell) / 4).abs() <= 1 and row_of(cell) != 18
    if is_cut { 0 } else { 50 }
  }))

  expect holds.size == 1 and row_of(holds[0]) == 18
}

test "but not a stub in the cut, which holds nothing" {
  holds = holds_in(Ice(cell => {
    is_stub =
      row_of(cell) == 10 and column_of(cell) <= 45 or row_of(cell) == 20 and column_of(cell) >= 45
    if 44 <= column_of(cell) <= 46 and row_of(cell) != 37 and not is_stub { 0 } else { 50 }
  }))

  expect holds.size == 1 and row_of(holds[0]) == 37
}
