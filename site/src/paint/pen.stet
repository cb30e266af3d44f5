// Small helpers for drawing on a canvas.
import browser
import math { tau }
import ../rules/point { Point }

pub type Pen = CanvasRenderingContext2D

pub fn fill_oval(pen: Pen, middle: Point, across: F64, down: F64, color: Str) {
  pen.fill_style = color
  pen.begin_path()
  pen.ellipse(middle.x, middle.y, across, down, 0, 0, tau)
  pen.fill()
}

pub fn fill_disc(pen: Pen, middle: Point, radius: F64, color: Str) {
  fill_oval(pen, middle, radius, radius, color)
}

// `shape` is in the notation of SVG's paths.
pub fn fill_shape(pen: Pen, shape: Str, color: Str) {
  pen.fill_style = color
  pen.fill(Path2D(shape))
}

pub fn stroke_shape(pen: Pen, shape: Str, width: F64, color: Str) {
  stroke_path(pen, Path2D(shape), width, color)
}

pub fn stroke_path(pen: Pen, path: Path2D, width: F64, color: Str) {
  pen.line_width = width
  pen.stroke_style = color
  pen.stroke(path)
}

// A soft light. `rgb` is three numbers, such as "255 200 120".
pub fn glow(pen: Pen, middle: Point, radius: F64, rgb: Str, opacity: F64) {
  light = pen.create_radial_gradient(middle.x, middle.y, 0, middle.x, middle.y, radius)
  light.add_color_stop(0, "rgb({rgb} / {opacity})")
  light.add_color_stop(1, "rgb({rgb} / 0)")
  pen.fill_style = light
  pen.fill_rect(middle.x - radius, middle.y - radius, 2.0 * radius, 2.0 * radius)
}

// Has the next fills pass evenly through `colors`, from the height `top` to the height `bottom`.
pub fn shade_downward(pen: Pen, top: F64, bottom: F64, colors: [Str]) {
  shade = pen.create_linear_gradient(0, top, 0, bottom)
  for at, color in colors { shade.add_color_stop(F64(at) / F64(colors.size - 1), color) }
  pen.fill_style = shade
}

// Draws with the origin moved, and then puts the pen back as it was.
pub fn placed(pen: Pen, origin: Point, scale: F64, draw: fn()) {
  pen.save()
  pen.translate(origin.x, origin.y)
  pen.scale(scale, scale)
  draw()
  pen.restore()
}

// A number from 0 to 1 that looks random, but is the same in every frame.
pub fn scatter(index: Int, stream: Int) -> F64 {
  ((F64(index) * 12.9898 + F64(stream) * 78.233).sin() * 43758.5453).floor_mod(1.0)
}
