import browser
import ../rules/point { xy }
import ./camera { Camera }
import ./pen { Pen, fill_disc, glow, scatter, shade_downward }

// Each is from 0 to 1, and both are 0 in the evening.
pub data Light { night: F64 = 0.0, morning: F64 = 0.0 }

pub fn draw_sky(pen: Pen, camera: Camera, light: Light, seconds: F64) {
  wash(pen, camera, 1.0, ["#1d2352", "#45407f", "#a5638f", "#f6a97c"])
  wash(pen, camera, light.night, ["#070b24", "#101a45", "#1b2f62", "#2f5586"])
  draw_stars(pen, camera, 0.5 + 0.5 * light.night, seconds)
  wash(pen, camera, light.morning, ["#5b9bd8", "#9cc8e8", "#fbe0b8", "#ffc27d"])
  if light.morning > 0.01 {
    glow(pen, xy(420.0, 40.0), 420.0, "255 240 190", 0.8 * light.morning)
  }
}

fn wash(pen: Pen, camera: Camera, opacity: F64, colors: [Str]) {
  if opacity < 0.01 { return }
  pen.global_alpha = opacity
  shade_downward(pen, -320.0, 260.0, colors)
  pen.fill_rect(camera.low.x, camera.low.y, camera.high.x - camera.low.x, 460.0 - camera.low.y)
  pen.global_alpha = 1
}

fn draw_stars(pen: Pen, camera: Camera, brightness: F64, seconds: F64) {
  span = xy(camera.high.x, 90.0) - camera.low
  for star in 0..110 {
    depth = scatter(star, 2)
    twinkle = 0.75 + 0.25 * (seconds * 1.7 + F64(star)).sin()
    pen.global_alpha = brightness * twinkle * (1.0 - depth * depth)
    place = camera.low + span.times(xy(scatter(star, 1), depth))
    fill_disc(pen, place, 0.7 + 1.4 * scatter(star, 3), "#fff8e6")
  }

  pen.global_alpha = 1
}
