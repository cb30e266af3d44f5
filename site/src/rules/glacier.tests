import ./grid { cell_count, row_of }

test "a cut from top to bottom drops everything on its far side" {
  var ice = Ice(cell => if column_of(cell) == 10 { 0 } else { 50 })
  ice.add_salt(0, 5)
  expect drop_loose_ice(edit ice).size == 10 * 38
  expect not ice.covers(9) and ice.covers(11)
  expect ice.salt_at(0) == 0
}

test "the thinnest bridge holds" {
  var ice = Ice(cell => if column_of(cell) == 10 and row_of(cell) != 20 { 0 } else { 1 })
  expect drop_loose_ice(edit ice).is_empty()
  expect joined_cells(ice).size == cell_count - 37
}

test "ice isn't joined by a corner, or round the end of a row" {
  // Cell 53 ends the first row, 54 begins the second, and 106 meets 53 at a corner.
  ice = Ice(cell => if cell is 53 | 54 | 106 { 50 } else { 0 })
  expect joined_cells(ice).keys() == [53]
}
