// Fits the scene to a canvas of any shape.
import ../rules/point { Point, xy }

// `low` and `high` are the corners of what's in view, which fills the canvas.
pub data Camera { low: Point, high: Point }

// A narrow canvas gives up most of the cow, so that the ice stays large enough for a finger.
pub fn Camera.new(width: F64, height: F64) -> Camera {
  (left, right) = if width < 640.0 { (-70.0, 690.0) } else { (-330.0, 750.0) }
  (top, bottom) = (-280.0, 620.0)
  scale = max(min(width / (right - left), height / (bottom - top)), 0.01)
  seen = xy(width, height) / scale

  // Spare room goes mostly to the cow and the sky.
  low = xy(left, top) - (seen - xy(right - left, bottom - top)) * 0.8
  Camera { low, high: low + seen }
}

// `share` says how far across and down the canvas the place is, from 0 to 1.
pub fn Camera.point_at(self, share: Point) -> Point { @low + (@high - @low).times(share) }

expect Camera(1080.0, 900.0).point_at(xy(0.5, 0.25)) == xy(210.0, -55.0)
expect Camera(380.0, 450.0).point_at(xy(1.0, 1.0)) == xy(690.0, 620.0)
