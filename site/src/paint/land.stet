// The mountains, the glacier and the pasture.
import browser
import ./camera { Camera }
import ./pen { Pen, fill_shape, scatter, shade_downward, stroke_path, stroke_shape }

const cliff = """
  M646 470L643 380L649 300L642 210L648 120L641 30L634 -22L652 -70L660 -128L694 -150L716 -196L770 -184
  L840 -236L960 -214L1120 -270L4000 -330V470Z
  """
const cliff_shadows = """
  M660 -128L694 -150L686 -40L700 90L678 220L690 470H668L660 260L672 110L662 -10Z
  M716 -196L770 -184L752 -60L772 140L748 330L760 470H730L722 250L738 60Z
  M840 -236L960 -214L920 -20L944 220L900 470H850L872 150Z
  """

const cliff_snow =
  "M636 -22L653 -70L661 -128L694 -150L716 -196L770 -184L840 -236L960 -214L1120 -270L4000 -330"

pub fn draw_mountains(pen: Pen, camera: Camera) {
  draw_ridge(pen, camera, 1, 250.0, ["rgb(70 62 124 / 0.75)", "rgb(120 92 146 / 0.75)"])
  draw_ridge(pen, camera, 2, 360.0, ["#33386e", "#4a4c84"])
}

fn draw_ridge(pen: Pen, camera: Camera, seed: Int, foot: F64, colors: [Str]) {
  pen.begin_path()
  pen.move_to(camera.low.x, 470)
  for peak in (camera.low.x / 70.0).to_int_clamped() - 2..11 {
    height = if peak % 2 == 0 {
      50.0 + 80.0 * scatter(peak, seed)
    } else {
      40.0 * scatter(peak, seed)
    }

    pen.line_to((F64(peak) + 0.6 * scatter(peak, seed + 7)) * 70.0, foot - height)
  }

  pen.line_to(700, 470)
  shade_downward(pen, foot - 130.0, 460.0, colors)
  pen.fill()
}

pub fn draw_glacier(pen: Pen) {
  shade_downward(pen, -200.0, 470.0, ["#e3f4fb", "#a9d6ee", "#86bde2", "#6aa2d2"])
  pen.fill(Path2D(cliff))
  fill_shape(pen, cliff_shadows, "rgb(52 104 176 / 0.2)")
  stroke_shape(pen, cliff, 2.0, "rgb(255 255 255 / 0.45)")
  stroke_shape(pen, cliff_snow, 10.0, "#f8fcff")
}

pub fn draw_ground(pen: Pen, camera: Camera) {
  draw_bank(pen, camera, 453.0, 2.0, ["#eef4fc", "#9fb4dc", "#9fb4dc"])
  draw_bank(pen, camera, 492.0, 7.0, ["#5c9468", "#2f6552"])
  draw_bank(pen, camera, 556.0, 10.0, ["#336b54", "#1d4942"])

  grass = Path2D()
  for tuft in 0..90 {
    x = camera.low.x + scatter(tuft, 4) * (camera.high.x - camera.low.x)
    y = 512.0 + scatter(tuft, 5) * (camera.high.y - 512.0)
    for lean in [-5.0, 0.0, 5.0] {
      grass.move_to(x + lean * 0.4, y)
      grass.line_to(x + lean, y - 10.0 + lean.abs() * 0.6)
    }
  }

  stroke_path(pen, grass, 1.6, "rgb(160 208 140 / 0.4)")
}

// Fills everything below a gently rolling line.
fn draw_bank(pen: Pen, camera: Camera, top: F64, roll: F64, colors: [Str]) {
  pen.begin_path()
  pen.move_to(camera.low.x, camera.high.y)
  for step in 0..=60 {
    x = camera.low.x + (camera.high.x - camera.low.x) * F64(step) / 60.0
    pen.line_to(x, top + roll * ((x / 130.0 + top).sin() + 0.4 * (x / 43.0).sin()))
  }

  pen.line_to(camera.high.x, camera.high.y)
  shade_downward(pen, top, top + 110.0, colors)
  pen.fill()
}
