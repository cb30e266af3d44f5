import ./helpers { at }

fn salted_slab(heaps: [(Cell, Grains)]) -> Ice {
  var ice = Ice(_ => 100)
  for (cell, grains) in heaps { ice.add_salt(cell, grains) }
  ice
}

fn lick_from(ice: Ice, from: Cell) -> Lick { next_lick(ice, from) else panic("she didn't lick") }

test "she prefers a saltier place to a nearer one, as far as her reach goes" {
  ice = salted_slab([(at(11, 10), 6), (at(17, 10), 12), (at(18, 10), 60)])
  expect aim(ice, at(10, 10)) == at(17, 10)
}

test "her reach is a circle of seven cells, and doesn't wrap round the end of a row" {
  // A circle of radius 7 holds 149 points of a grid, and a quarter of it holds 45.
  expect cells_where(cell => is_in_reach(at(20, 20), cell)).size == 149
  expect cells_where(cell => is_in_reach(at(53, 0), cell)).size == 45
}

test "of two equal tastes she takes the nearer" {
  expect aim(salted_slab([(at(6, 10), 6), (at(12, 10), 6)]), at(10, 10)) == at(12, 10)
}

test "she licks lightly toward salt that's out of reach" {
  lick = lick_from(salted_slab([(at(40, 10), 6)]), at(10, 10))
  expect lick.to == at(17, 10)
  expect lick.after.thickness_at(at(17, 10)) == 92
  expect lick.trickle.is_empty()
}

test "she crosses a hole without licking its rim" {
  var ice = Ice(cell => if column_of(cell) < 18 { 0 } else { 100 })
  ice.add_salt(at(40, 10), 6)
  lick = lick_from(ice, at(10, 10))
  expect lick.to == at(17, 10) and lick.after == ice
}

expect next_lick(salted_slab([]), 0) is none

test "a pinch wears a round hollow" {
  after = lick_from(salted_slab([(at(10, 10), 6)]), at(10, 10)).after
  expect [6, 7, 8, 9, 10, 11].map(column => after.thickness_at(at(column, 10)))
    == [100, 80, 60, 48, 44, 48]
  expect after.salt_at(at(10, 10)) == 0
}

test "when she licks through under a heap, the rest of it is pushed to the rim" {
  var ice = Ice(cell => if cell == at(10, 10) { 1 } else { 100 })
  ice.add_salt(at(10, 10), 18)
  expect lick_from(ice, at(10, 10)).after.salt_at(at(10, 9)) == 12
}

test "brine cuts a groove, and salts the place where it stops" {
  lick = lick_from(salted_slab([(at(10, 10), 6)]), at(10, 10))
  expect lick.trickle == [11, 12, 13, 14, 15].map(row => at(10, row))
  expect lick.after.thickness_at(at(10, 15)) == 91
  expect lick.after.salt_at(at(10, 15)) == 1
}

test "brine that runs off the bottom is lost" {
  lick = lick_from(salted_slab([(at(10, 35), 6)]), at(10, 35))
  expect lick.trickle.size == 2
  expect next_lick(lick.after, lick.to) is none
}

test "a lick never adds ice or salt" (heaps: List<(Cell, u8)>, from: Cell) {
  ice = salted_slab(heaps.map(((cell, grains)) => (cell, Int(grains))))
  lick = next_lick(ice, from) else return
  cells = cells_where(_ => true)
  expect cells.all(cell => lick.after.thickness_at(cell) <= 100)
  expect cells.sum(cell => lick.after.salt_at(cell)) <= cells.sum(cell => ice.salt_at(cell))
}
