// The cow. She's too large for the picture, so mostly we see her head and her forelegs.
import browser
import ../rules/anatomy { Disc, blend }
import ../rules/point { Point, heading, xy }
import ./creature { outline_of }
import ./pen {
  Pen, fill_disc, fill_oval, fill_shape, placed, scatter, shade_downward, stroke_path, stroke_shape,
}

const coat = "#c96f35"
const light_coat = "#e08f48"
const dark_coat = "#9c4e29"
const ink = "#33180f"

const body = """
  M-150 -120C-200 -215 -330 -225 -450 -185C-600 -140 -760 -200 -880 -160C-980 -120 -990 20 -965 140
  L-950 440H-850L-820 250C-700 300 -480 300 -345 255L-325 440H-222L-200 250C-110 200 -90 20 -150 -120Z
  """

const far_legs =
  "M-215 170L-178 436H-86L-92 300C-80 220 -85 120 -130 60ZM-830 200L-790 436H-700L-680 200Z"

const tail = "M-930 -120C-1040 -80 -1020 100 -1040 220"
const face = """
  M0 -108C62 -108 94 -80 94 -22C94 25 76 55 72 90H-72C-76 55 -94 25 -94 -22C-94 -80 -62 -108 0 -108Z
  """

const muzzle =
  "M0 36C52 36 84 56 84 88C84 116 52 126 0 126C-52 126 -84 116 -84 88C-84 56 -52 36 0 36Z"

// `lean` is from 0 when she's at rest to 1 when she's bent over the place that she's looking at.
pub data Cow { gaze: Point = xy(220.0, 140.0), lean: F64 = 0.0, shift: F64 = 0.0 }

// On a narrow screen she cranes her neck, so that her whole face shows.
pub fn Cow.keep_right_of(edit self, edge: F64) { @shift = max(edge + 200.0, 0.0) }

fn Cow.head(self, seconds: F64) -> Point {
  bent = xy(max(-70.0 + 0.3 * @gaze.x, @shift - 92.0), -104.0 + 0.1 * @gaze.y - 0.02 * @gaze.x)
  resting = xy(-92.0, -84.0) + xy(1.0, -0.25) * @shift
  resting.mix(bent, @lean) + xy(0.0, 3.0 * (seconds * 1.1).sin())
}

// In degrees. She points her chin toward her work.
fn Cow.tilt(self) -> F64 { -7.0 - @lean * (8.0 + 0.028 * @gaze.x - 0.02 * @gaze.y) }

pub fn Cow.mouth(self, seconds: F64) -> Point { @head(seconds) + heading(90.0 + @tilt()) * 126.0 }

pub fn Cow.draw_body(self, pen: Pen, seconds: F64) {
  stroke_shape(pen, tail, 26.0, dark_coat)
  fill_shape(pen, far_legs, "#6f3826")
  for x in [-132.0, -745.0] { draw_hoof(pen, x, 0.9) }
  shade_downward(pen, -220.0, 440.0, ["#bd6532", dark_coat, "#834229"])
  pen.fill(Path2D(body))
  for x in [-273.0, -900.0] { draw_hoof(pen, x, 1.0) }

  head = @head(seconds)
  neck = "M-330 -208Q-200 -205 {head.x} {head.y - 96.0}L{head.x + 20.0} {head.y + 80.0}Q-110 20 -135 165L-330 100Z"
  shade_downward(pen, -220.0, 440.0, ["#bd6532", dark_coat, "#834229"])
  pen.fill(Path2D(neck))

  for lock in 0..90 {
    place = xy(-190.0 - 720.0 * scatter(lock, 11), -150.0 + 330.0 * scatter(lock, 12))
    color = if lock % 2 == 0 { "rgb(232 150 80 / 0.22)" } else { "rgb(90 40 24 / 0.16)" }
    draw_lock(pen, place, 0.8, 0.1 + 0.05 * (seconds + F64(lock)).sin(), color)
  }

  for lock in 0..27 {
    x = -190.0 - 25.0 * F64(lock)
    y = 215.0 + 40.0 * (F64(lock) / 8.8).sin()
    draw_lock(pen, xy(x, y), 1.1, 0.06 * (seconds + F64(lock)).sin(), "#8f4829")
  }
}

fn draw_hoof(pen: Pen, x: F64, scale: F64) {
  placed(pen, xy(x, 460.0), scale, () => {
    fill_shape(pen, "M-54 -40Q0 -50 54 -40L64 0H8L3 -24L-2 0H-58Z", "#2f2230")
  })
}

// A lock of hair that hangs from `root`, and is swung by `swing` radians.
fn draw_lock(pen: Pen, root: Point, scale: F64, swing: F64, color: Str) {
  placed(pen, root, scale, () => {
    pen.rotate(swing)
    fill_shape(pen, "M0 -10C22 -6 20 40 3 76C0 50 -26 10 0 -10Z", color)
  })
}

// `tip` is where the end of her tongue is, if it's out.
pub fn Cow.draw_head(self, pen: Pen, seconds: F64, tip: Point?) {
  chew = heading(seconds * 200.0) * 2.5 * (1.0 - @lean)
  @on_head(pen, seconds, () => {
    fill_oval(pen, xy(0.0, 100.0 + 22.0 * @lean) + chew, 62.0, 42.0, "#e2ab92")
    fill_oval(pen, xy(0.0, 97.0 + 21.0 * @lean), 53.0, 33.0, "#5a1e2c")
  })

  if tip is some(end) { @draw_tongue(pen, seconds, end) }
  @on_head(pen, seconds, () => @draw_face(pen, seconds))
}

fn Cow.on_head(self, pen: Pen, seconds: F64, draw: fn()) {
  placed(pen, @head(seconds), 1.0, () => {
    pen.rotate(@tilt().to_radians())
    draw()
  })
}

fn Cow.draw_tongue(self, pen: Pen, seconds: F64, tip: Point) {
  mouth = @mouth(seconds)
  length = (tip - mouth).length()
  out = mouth + heading(90.0 + @tilt()) * (0.45 * length)
  sag = tip + xy(-0.3, 0.1 + 0.04 * (seconds * 7.0).sin()) * length
  discs = List.filled_by(25, step => {
    along = F64(step) / 24.0
    x = blend([mouth.x, out.x, sag.x, tip.x], along)
    y = blend([mouth.y, out.y, sag.y, tip.y], along)
    ripple = 0.07 * length * along * (1.0 - along) * (9.0 * along - 10.0 * seconds).sin()
    Disc {
      middle: xy(x, y + ripple),
      radius: blend([37.0, 24.0, 40.0, 19.0], along) * @lean.sqrt(),
    }
  })

  outline = outline_of(discs)
  stroke_path(pen, outline, 5.0, "#b8466a")
  pen.fill_style = "#f0829a"
  pen.fill(outline)

  groove = Path2D()
  for step, disc in discs {
    if step < 23 { groove.line_to(disc.middle.x, disc.middle.y) }
    for bud in 0..3 {
      offset = heading(360.0 * scatter(step, bud)) * (0.72 * disc.radius)
      fill_disc(pen, disc.middle + offset, 2.0, "#f9adbb")
    }
  }

  stroke_path(pen, groove, 3.0, "#d4617f")
}

fn Cow.draw_face(self, pen: Pen, seconds: F64) {
  on_both_sides(pen, () => draw_horn_and_ear(pen, seconds))
  stroke_shape(pen, face, 8.0, "rgb(90 40 24 / 0.25)")
  fill_shape(pen, face, coat)
  fill_shape(pen, "M-22 -70H22C20 -10 34 20 46 50H-46C-34 20 -20 -10 -22 -70Z", light_coat)
  fill_shape(pen, muzzle, "#f6cdb2")
  fill_oval(pen, xy(0.0, 54.0), 34.0, 8.0, "#fde3cf")
  on_both_sides(
    pen,
    () => fill_shape(pen, "M24 88C22 68 52 62 54 78C55 92 30 102 24 88Z", "#8d4a42"),
  )

  look = (@gaze - @head(seconds)).normalize_or_zero() * 5.0
  for x in [-54.0, 54.0] {
    placed(pen, xy(x, -2.0), 1.0, () => draw_eye(pen, look, seconds.floor_mod(4.7) > 4.55))
  }

  for lock in 0..18 {
    across = F64(lock % 9) - 4.0
    swing = -0.2 * across + 0.04 * (seconds * 1.3 + F64(lock)).sin()
    (scale, color) = if lock < 9 { (1.14, "#ad592b") } else { (0.9, "#eb9f55") }
    draw_lock(pen, xy(across * 15.0, -108.0 + 0.9 * across * across), scale, swing, color)
  }
}

fn draw_horn_and_ear(pen: Pen, seconds: F64) {
  fill_shape(pen, "M56 -102C130 -96 172 -108 186 -150C212 -96 160 -56 76 -62Z", "#f7ead0")
  fill_shape(pen, "M186 -150C212 -96 160 -56 76 -62L74 -74C150 -70 196 -96 186 -150Z", "#dcc6a4")
  placed(pen, xy(82.0, -44.0), 1.0, () => {
    pen.rotate(0.2 + 0.05 * (seconds * 0.9).sin())
    fill_shape(pen, "M0 -16C36 -34 78 -24 100 2C72 38 26 36 0 18Z", coat)
    fill_shape(pen, "M12 -4C38 -16 62 -12 80 3C58 22 32 20 12 8Z", "#f0b197")
  })
}

fn draw_eye(pen: Pen, look: Point, is_blinking: Bool) {
  if is_blinking {
    stroke_shape(pen, "M-18 0Q0 13 18 0", 4.5, ink)
    return
  }

  fill_oval(pen, xy(0.0, 0.0), 18.0, 17.0, "#fffaf0")
  fill_disc(pen, look, 12.0, ink)
  fill_disc(pen, look + xy(-4.0, -3.0), 3.5, "#fff")
  fill_shape(pen, "M-20 -4C-16 -26 16 -26 20 -4Q0 -12 -20 -4Z", "#ad592b")
  stroke_shape(pen, "M-20 -4Q0 -12 20 -4", 3.5, ink)
}

fn on_both_sides(pen: Pen, draw: fn()) {
  for _ in 0..2 {
    draw()
    pen.scale(-1, 1)
  }
}
