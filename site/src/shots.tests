import json
import ./rules/grid { column_of, row_of }

test "a creature that grows free is seen to grow before it leaves" {
  fresh = Dig(Build.ordinary(), 1)
  bar = Ice(cell => if row_of(cell) == 17 and column_of(cell) >= 36 { 50 } else { 0 })
  var dig = json.decode<Dig>(json.encode(fresh).replace(json.encode(fresh.ice), json.encode(bar)))
  var shots = List<Shot>()
  while not dig.is_free() {
    sleeper = copy dig.sleeper
    night = dig.pass_night()
    shots = shots_of(sleeper, night, dig)
  }

  expect shots.map(shot => shot.beat) is [:dawn, :growing(_), :leaving]
  expect shots[2].sleeper == dig.sleeper
}
