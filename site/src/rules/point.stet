// Places in the picture. The origin is the top left corner of the grid, and y runs downward.
import vectors { Vec2 }
import ./grid { Cell, cell_at, column_of, columns, row_of, rows }

pub type Point = Vec2<F64>

pub const cell_size = 12.0
pub const block_width = F64(columns) * cell_size
pub const block_height = F64(rows) * cell_size

pub fn xy(x: F64, y: F64) -> Point { Vec2 { x, y } }

// 0 degrees points right, and 90 points down.
pub fn heading(degrees: F64) -> Point { xy(degrees.to_radians().cos(), degrees.to_radians().sin()) }

pub fn middle_at(column: Int, row: Int) -> Point {
  xy(F64(column) + 0.5, F64(row) + 0.5) * cell_size
}

pub fn middle_of(cell: Cell) -> Point { middle_at(column_of(cell), row_of(cell)) }

pub fn cell_under(point: Point) -> Cell? {
  cell_at(try (point.x / cell_size).floor().to_int(), try (point.y / cell_size).floor().to_int())
}
