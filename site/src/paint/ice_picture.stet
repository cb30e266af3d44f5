// The ice, lit from the top left so that its hollows show.
import browser
import ../rules/grid { Cell, cell_at, cell_count, column_of, columns, row_of, rows }
import ../rules/ice { Ice }
import ../rules/point { Point, block_height, block_width }
import ./contour { contours }
import ./pen { Pen, fill_shape, stroke_path }

const gleams = "M150 0H215L20 456H-45ZM238 0H252L57 456H43ZM560 0H600L405 456H365Z"

// It's slow to work out, so it's kept for as long as the ice stays the same.
pub type IcePicture { outline: Path2D, terraces: Path2D, shading: OffscreenCanvas }

pub fn IcePicture.new(ice: Ice) -> IcePicture {
  // Even the thinnest ice can hold a sleeper, so the outline treats it as fairly thick.
  edges = contours(20.0, cell => {
    if ice.covers(cell) { F64(min(ice.thickness_at(cell), 60) + 30) } else { 0.0 }
  })

  terraces = [28.5, 56.5, 120.5, 185.5].flat_map(
    level => contours(level, cell => F64(ice.thickness_at(cell)))
  )
  IcePicture { outline: smooth_path(edges), terraces: smooth_path(terraces), shading: shade(ice) }
}

fn smooth_path(loops: [List<Point>]) -> Path2D {
  path = Path2D()
  for points in loops {
    start = points[0].mix(points[points.size - 1], 0.5)
    path.move_to(start.x, start.y)
    for at, point in points {
      end = point.mix(points[(at + 1) % points.size], 0.5)
      path.quadratic_curve_to(point.x, point.y, end.x, end.y)
    }

    path.close_path()
  }

  path
}

// It has one pixel for each cell, and the browser blurs them together as it enlarges them.
fn shade(ice: Ice) -> OffscreenCanvas {
  canvas = OffscreenCanvas(columns, rows)
  pen = canvas.get_context("2d", will_read_frequently: true) else return canvas
  for cell in 0..cell_count {
    pen.fill_style = color_at(ice, cell)
    pen.fill_rect(column_of(cell), row_of(cell), 1, 1)
  }

  canvas
}

// Thick ice is milky, and thin ice is clear and blue.
fn color_at(ice: Ice, cell: Cell) -> Text {
  depth = min(F64(ice.thickness_at(cell)) / 220.0, 1.0)
  slope =
    rise(ice, cell, 1, 0) - rise(ice, cell, -1, 0) + rise(ice, cell, 0, 1) - rise(ice, cell, 0, -1)
  lightness = 72.0 + 12.0 * depth + 17.0 * (slope / 130.0).tanh() - 0.28 * F64(row_of(cell))
  "hsl({190 + row_of(cell) / 3} 76% {lightness.to_fixed(0)}% / {(0.38 + 0.48 * depth * depth).to_fixed(2)})"
}

fn rise(ice: Ice, cell: Cell, across: Int, down: Int) -> F64 {
  other = cell_at(column_of(cell) + across, row_of(cell) + down) else cell
  F64(ice.thickness_at(other) - ice.thickness_at(cell))
}

// This goes behind the sleeper.
pub fn IcePicture.draw_back(self, pen: Pen) {
  pen.fill_style = "rgb(74 148 204 / 0.93)"
  pen.fill(@outline)
}

pub fn IcePicture.draw_front(self, pen: Pen) {
  pen.save()
  pen.clip(@outline)
  pen.image_smoothing_quality = :high
  pen.draw_image(@shading, 0, 0, block_width, block_height)
  fill_shape(pen, gleams, "rgb(255 255 255 / 0.09)")
  stroke_path(pen, @terraces, 1.2, "rgb(255 255 255 / 0.17)")
  stroke_path(pen, @outline, 12.0, "rgb(225 248 255 / 0.25)")
  pen.restore()
  stroke_path(pen, @outline, 2.2, "#eefaff")
}
