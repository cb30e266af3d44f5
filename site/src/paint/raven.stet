// The raven, on a ledge of the glacier where even a phone's screen has room for it.
import browser
import ../rules/point { xy }
import ./pen { Pen, fill_disc, fill_shape, placed, stroke_shape }

const plumage = "#171526"
const sheen = "#6d74b8"

// Its feet are at the origin, and it faces left.
const body = "M-19 -58Q-27 -34 -10 -19Q4 -10 20 -15L52 -2L56 -10L34 -29Q22 -52 2 -62Z"
const wing = "M-6 -46Q14 -52 27 -32L41 -14Q14 -17 2 -28Q-7 -36 -6 -46Z"

// The middle of its head is at the origin of these.
const head = "M-13 -6Q-8 -17 4 -14Q16 -10 14 6L8 18L-8 20L-10 15L-14 16L-13 6Z"
const beak = "M-11 -8Q-27 -9 -36 2L-11 5Z"

pub fn draw_raven(pen: Pen, seconds: F64) {
  placed(pen, xy(628.0, -26.0), 1.0, () => {
    fill_shape(pen, "M-20 0Q-2 -7 24 -4L14 24Q4 8 -20 0Z", "#f8fcff")
    stroke_shape(pen, "M-2 -16L-5 -3H-12M9 -15L7 -3H0", 3.0, plumage)

    // A pale line keeps it from being lost against the night sky.
    stroke_shape(pen, body, 3.0, sheen)
    placed(pen, xy(-8.0, -63.0), 1.0, () => {
      pen.rotate(0.14 * (0.9 * seconds).sin() - 0.12)
      for shape in [head, beak] { stroke_shape(pen, shape, 3.0, sheen) }
      fill_shape(pen, beak, "#3b3a52")
      fill_shape(pen, head, plumage)
      fill_disc(pen, xy(-5.0, -5.0), 3.4, "#fff3dc")
      fill_disc(pen, xy(-5.8, -4.6), 1.8, plumage)
    })

    fill_shape(pen, body, plumage)
    fill_shape(pen, wing, "#2c2c54")
  })
}
