import ./grid { cells_where, column_of, row_of }
import ./helpers { at }
import ./hold { ice_on, percent_clear }

fn ordinary_dig() -> Dig { Dig(Build.ordinary(), 1) }

fn ordinary_footprint() -> Footprint { Footprint(Sleeper(Build.ordinary())) }

fn dig_in(ice: Ice) -> Dig { Dig { ..ordinary_dig(), ice } }

test "an evening has sixteen pinches, and one that misses isn't spent" {
  var dig = ordinary_dig()
  dig.sprinkle(at(0, 0))
  expect dig.pinches_left() == 16
  for _ in 0..20 { dig.sprinkle(at(45, 10)) }
  dig.take_back_pinch()
  expect dig.pinches_left() == 1 and dig.salted_ice().salt_at(at(45, 10)) == 90
  _ = dig.pass_night()
  expect dig.pinches_left() == 16 and dig.sleeper.day == 2
}

test "a tail that's licked bare grows the next morning, and nothing else does" {
  var dig = ordinary_dig()
  tail = ordinary_footprint().cells_of(:tail).sorted()
  for pinch in 0..8 { dig.sprinkle(tail[pinch * tail.size / 8]) }
  _ = dig.pass_night()
  expect dig.sleeper.uncovered_on(:tail) == 1
  expect dig.sleeper.build == Build(part => if part == :tail { 160 } else { 100 })
}

test "a part wakes when half of it is clear, and not one cell sooner" {
  belly = ordinary_footprint().cells_of(:belly).sorted()
  short_by = each(0, 1)
  clear = belly[..belly.size.ceil_div(2) - short_by]
  var dig = dig_in(Ice(cell => if clear.has(cell) { 0 } else { 50 }))
  expect percent_clear(:belly, dig.ice, ordinary_footprint()) == 50 - short_by
  _ = dig.pass_night()
  expect dig.sleeper.is_uncovered(:belly) == (short_by == 0)
}

test "growth melts its own way, but never the ice on a sleeping part" {
  footprint = ordinary_footprint()
  var dig = dig_in(Ice(cell => if footprint.parts_at(cell) == [:ears] { 0 } else { 50 }))
  before = dig.ice
  for _ in 0..4 { _ = dig.pass_night() }
  expect dig.sleeper.build == Build(part => if part == :ears { 300 } else { 100 })
  expect cells_where(cell => before.covers(cell) and not dig.ice.covers(cell)).size > 80
  expect ice_on(:horns, dig.ice, footprint) == footprint.cells_of(:horns).size
}

test "a head that its neck pushes into the open wakes that morning, and grows on the next" {
  neck = ordinary_footprint().cells_of(:neck)
  head = ordinary_footprint().cells_of(:head)
  var dig = dig_in(Ice(cell => {
    is_in_ice = head.has(cell) or (column_of(cell) >= 20 and not neck.has(cell))
    if is_in_ice { 50 } else { 0 }
  }))

  for _ in 0..5 { _ = dig.pass_night() }
  expect not dig.sleeper.is_uncovered(:head)
  _ = dig.pass_night()
  expect dig.sleeper.uncovered_on(:head) == 7 and dig.sleeper.build.size_of(:head) == 100

  // It shares the warmth with the ears, the horns, the snout and the neck.
  _ = dig.pass_night()
  expect dig.sleeper.uncovered_on(:head) == 7 and dig.sleeper.build.size_of(:head) == 112
}

test "sawing through the last bridge frees a sleeper that's still deep in ice, at once" {
  ice = Ice(cell => if column_of(cell) == 50 and row_of(cell) != 7 { 0 } else { 40 })
  var dig = Dig { ..dig_in(ice), tongue: at(50, 7) }
  dig.sprinkle(at(50, 7))
  dig.sprinkle(at(53, 30))
  expect not dig.is_free()
  expect dig.pass_night().licks.size == 1
  expect dig.is_free() and dig.sleeper.day == 1 and dig.sleeper.build == Build.ordinary()
}

test "one cell of joined ice on the tip of the tail holds the whole creature" {
  tip = ordinary_footprint().cells_of(:tail).max_by(column_of) else panic("there's no tail")
  gap = each(0, 1)
  ice = Ice(cell => if row_of(cell) == row_of(tip) and cell >= tip + gap { 1 } else { 0 })
  expect dig_in(ice).is_free() == (gap == 1)
}

test "growth can free a sleeper, by melting through the last ice that holds it" {
  // A thin bar runs from the glacier to the tip of the tail, and is all that's left of the block.
  var dig = dig_in(Ice(cell => if row_of(cell) == 17 and column_of(cell) >= 36 { 50 } else { 0 }))
  expect not dig.is_free()
  for _ in 0..5 { expect dig.pass_night().licks.is_empty() }
  expect dig.is_free()
}

test "ice that a growing part cuts off falls that same morning" {
  // A post stands in the tail's way, on a bar that runs from the belly to the glacier.
  var dig = dig_in(Ice(cell => {
    is_post = column_of(cell) == 38 and row_of(cell) <= 21
    if is_post or (row_of(cell) == 21 and column_of(cell) >= 25) { 50 } else { 0 }
  }))

  for _ in 0..20 {
    expect dig.pass_night().licks.is_empty()
    expect dig.ice.covers(at(38, 0)) == every row in 0..=21 { dig.ice.covers(at(38, row)) }
  }

  expect not dig.ice.covers(at(38, 0)) and dig.ice.covers(at(38, 21))
}

test "salt that she has no time for is still there the next evening" {
  var ice = Ice(_ => 250)
  for cell in cells_where(cell => cell % 7 == 0) { ice.add_salt(cell, 6) }
  var dig = dig_in(ice)
  expect dig.pass_night().licks.size == 48
  expect dig.pass_night().licks.size == 48
}
