// Turns a grid of heights into smooth closed lines, like those on a map.
import ../rules/grid { Cell, cell_at, cell_count, column_of, row_of }
import ../rules/point { Point, cell_size, xy }

// Up, right, down and left.
const steps = [(0, -1), (1, 0), (0, 1), (-1, 0)]

// One side of a cell, which may be off the grid.
data Side { column: Int, row: Int, facing: Int }

fn Side.turned(self, quarters: Int) -> Side { Side { ..self, facing: (@facing + quarters) % 4 } }

fn Side.ahead(self) -> Side {
  Side { ..self, column: @column + steps[@facing].0, row: @row + steps[@facing].1 }
}

fn Side.height(self, heights: [F64]) -> F64 {
  cell_at(@column, @row).map(cell => heights[cell]) else 0.0
}

fn Side.middle(self) -> Point { xy(F64(@column) + 0.5, F64(@row) + 0.5) * cell_size }

// One loop goes round each patch that's higher than `level`, and one round each hole in it. As in
// the rules, cells that meet only at a corner are apart.
pub fn contours(level: F64, height_at: fn(Cell) -> F64) -> List<List<Point>> {
  heights = List.filled_by(cell_count, cell => height_at(cell))
  var loops = List<List<Point>>(), traced = Set<Side>()
  for cell in 0..cell_count {
    if heights[cell] <= level { continue }
    for facing in 0..4 {
      side = Side { column: column_of(cell), row: row_of(cell), facing }
      if side.ahead().height(heights) <= level and not traced.has(side) {
        loops.push(relaxed(trace_loop(heights, level, side, edit traced)))
      }
    }
  }

  loops
}

fn trace_loop(heights: [F64], level: F64, start: Side, edit traced: Set<Side>) -> List<Point> {
  var points = List<Point>(), side = start
  while not traced.has(side) {
    traced.add(side)
    (inner, outer) = (side.height(heights), side.ahead().height(heights))
    points.push(side.middle().mix(side.ahead().middle(), (inner - level) / (inner - outer)))

    along = side.turned(1).ahead().turned(3)
    side = if along.height(heights) <= level {
      side.turned(1)
    } else if along.ahead().height(heights) <= level {
      along
    } else {
      along.ahead().turned(3)
    }
  }

  points
}

// Evens out the grid's stairs. A small loop is left alone, since it would shrink out of sight.
fn relaxed(points: [Point]) -> List<Point> {
  count = points.size
  if count < 12 { return points }
  List.filled_by(count, at => {
    points[at].mix(points[(at + 1) % count].mix(points[(at + count - 1) % count], 0.5), 0.5)
  })
}

test "a lone cell is ringed halfway to its neighbors" {
  expect contours(0.5, cell => if cell == 0 { 1.0 } else { 0.0 })
    == [[xy(6.0, 0.0), xy(12.0, 6.0), xy(6.0, 12.0), xy(0.0, 6.0)]]
}

expect contours(0.5, cell => if cell is 0 | 55 { 1.0 } else { 0.0 }).size == 2
expect contours(0.5, cell => if cell == 55 { 0.0 } else { 1.0 }).size == 2
