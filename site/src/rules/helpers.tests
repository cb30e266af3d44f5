import ./grid { Cell, cell_at, cells_where, column_of }
import ./ice { Ice }

pub fn at(column: Int, row: Int) -> Cell { cell_at(column, row) else panic("off the grid") }

// Sixteen pinches, spread evenly over what's left of one column of ice.
pub fn saw_line(ice: Ice) -> List<Cell> {
  left = cells_where(cell => column_of(cell) == 50 and ice.covers(cell))
  List.filled_by(16, pinch => left[(2 * pinch + 1) * left.size / 32])
}
