import ./build { Build }
import ./grid { row_of }
import ./helpers { at }
import ./sleeper { Sleeper }

fn holds_in(ice: Ice) -> List<Cell> { last_holds(ice, Footprint(Sleeper(Build.ordinary()))) }

expect holds_in(Ice(_ => 50)).is_empty()

test "the last bridge of a cut is pointed out" {
  expect holds_in(Ice(cell => if column_of(cell) == 45 and row_of(cell) < 37 { 0 } else { 50 }))
    == [at(45, 37)]
}

test "so is the last ice on a tail" {
  expect holds_in(Ice(cell => if row_of(cell) == 17 and column_of(cell) >= 36 { 50 } else { 0 }))
    == [at(36, 17)]
}
