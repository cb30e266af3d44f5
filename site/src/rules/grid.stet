// The face of the block is a grid of cells, numbered row by row from the top left. The glacier
// stands along its right edge, and the ground runs along its bottom.

pub const columns = 54
pub const rows = 38
pub const cell_count = columns * rows

pub type Cell = Int where 0 <= it < cell_count

pub fn column_of(cell: Cell) -> Int { cell % columns }

pub fn row_of(cell: Cell) -> Int { cell / columns }

pub fn cell_at(column: Int, row: Int) -> Cell? {
  claim if result is some(cell) { column_of(cell) == column and row_of(cell) == row }

  if 0 <= column < columns and 0 <= row < rows { row * columns + column } else { none }
}

pub fn distance_squared(a: Cell, b: Cell) -> Int {
  across = column_of(a) - column_of(b)
  down = row_of(a) - row_of(b)
  across * across + down * down
}

// Cells that meet only at a corner aren't side by side.
pub spec fn are_side_by_side(a: Cell, b: Cell) -> Bool {
  (column_of(a) - column_of(b)).abs() + (row_of(a) - row_of(b)).abs() == 1
}

pub fn neighbors(cell: Cell) -> List<Cell> {
  claim every other: Cell { result.has(other) == are_side_by_side(cell, other) }

  var found = List<Cell>()
  if column_of(cell) > 0 { found.push(cell - 1) }
  if column_of(cell) < columns - 1 { found.push(cell + 1) }
  if row_of(cell) > 0 { found.push(cell - columns) }
  if row_of(cell) < rows - 1 { found.push(cell + columns) }
  found
}

pub fn cells_where(is_wanted: pure fn(Cell) -> Bool) -> List<Cell> {
  claim every cell: Cell { result.has(cell) == is_wanted(cell) }

  var found = List<Cell>()
  for cell in 0..cell_count {
    invariant every other: Cell { found.has(other) == (other < cell and is_wanted(other)) }

    if is_wanted(cell) { found.push(cell) }
  }

  found
}
