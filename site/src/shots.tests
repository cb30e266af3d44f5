import ./rules/grid { column_of, row_of }
import ./rules/helpers { with_field }

test "a creature that grows free is seen to grow before it leaves" {
  bar = Ice(cell => if row_of(cell) == 17 and column_of(cell) >= 36 { 50 } else { 0 })
  var dig = with_field(Dig(Build.ordinary(), 1), "ice", bar)
  var shots = List<Shot>()
  while not dig.is_free() {
    sleeper = copy dig.sleeper
    night = dig.pass_night()
    shots = shots_of(sleeper, night, dig)
  }

  expect shots.map(shot => shot.beat) is [:dawn, :growing(_), :leaving]
  expect shots[2].sleeper == dig.sleeper
}
