// What each granted wish adds to the picture.
import browser
import math { pi, tau }
import ../rules/point { Point, heading, xy }
import ../rules/wishes { Wish }
import ./camera { Camera }
import ./pen { Pen, fill_disc, fill_shape, glow, placed, scatter, shade_downward, stroke_path }
import ./sky { Light }

// These go behind the mountains, and grow faint by day.
pub fn draw_in_sky(pen: Pen, granted: [Wish], camera: Camera, light: Light, seconds: F64) {
  pen.global_alpha = 1.0 - 0.35 * light.morning
  for wish in reverse granted {
    match wish {
      :hare => draw_moon(pen)
      :fox => draw_northern_lights(pen, camera, seconds)
      :giraffe => draw_constellation(pen)
      :elephant => draw_rainbow(pen, 0.26 + 0.5 * light.morning - 0.16 * light.night)
      :dragon => draw_comet(pen, seconds)
      :elk | :bumblebee | :owl => continue
    }
  }

  pen.global_alpha = 1
}

pub fn draw_in_pasture(pen: Pen, granted: [Wish], camera: Camera, seconds: F64) {
  if granted.has(:elk) { draw_forest(pen) }
  if granted.has(:bumblebee) { draw_flowers(pen, camera) }
  if granted.has(:owl) { draw_fireflies(pen, camera, seconds) }
}

fn draw_moon(pen: Pen) {
  middle = xy(548.0, -186.0)
  glow(pen, middle, 130.0, "255 244 210", 0.4)
  fill_disc(pen, middle, 46.0, "#fff6dc")
  for (x, y, radius) in [
    (-18.0, -14.0, 10.0), (16.0, 16.0, 13.0), (-14.0, 24.0, 5.0), (20.0, -20.0, 5.0),
  ] {
    fill_disc(pen, middle + xy(x, y), radius, "#e6d6b4")
  }
}

fn draw_northern_lights(pen: Pen, camera: Camera, seconds: F64) {
  colors = [
    "rgb(190 120 255 / 0)",
    "rgb(130 190 240 / 0.07)",
    "rgb(90 255 180 / 0.22)",
    "rgb(90 255 180 / 0)",
  ]
  shade_downward(pen, -130.0, 40.0, colors)
  for ray in (camera.low.x / 10.0).to_int_clamped() - 2
      ..(camera.high.x / 10.0).to_int_clamped() + 1 {
    x = 10.0 * F64(ray)
    y = -130.0 + 36.0 * (x / 110.0 + 0.3 * seconds).sin() + 12.0 * (x / 37.0 - 0.5 * seconds).sin()
    placed(pen, xy(x, y), 1.0, () => pen.fill_rect(0, -130, 20, 170))
  }
}

fn draw_constellation(pen: Pen) {
  line = Path2D()
  for (x, y) in [
    (0.0, 12.0), (24.0, 0.0), (44.0, 62.0), (38.0, 116.0), (44.0, 62.0), (92.0, 72.0),
    (104.0, 118.0),
  ] {
    star = xy(168.0 + x, -246.0 + y)
    line.line_to(star.x, star.y)
    glow(pen, star, 13.0, "255 250 220", 0.6)
    fill_disc(pen, star, 3.0, "#fffdf0")
  }

  stroke_path(pen, line, 1.0, "rgb(255 250 220 / 0.45)")
}

fn draw_rainbow(pen: Pen, opacity: F64) {
  for band, hue in [0, 30, 55, 130, 205, 270] {
    arch = Path2D()
    arch.arc(330, 460, 560 - 10 * band, pi, tau)
    stroke_path(pen, arch, 10.0, "hsl({hue} 95% 68% / {opacity})")
  }
}

fn draw_comet(pen: Pen, seconds: F64) {
  head = xy(340.0, -190.0)
  for ember in 0..14 {
    flicker = 0.4 + 0.08 * (5.0 * seconds - F64(ember)).sin()
    place = head + heading(-28.0) * (9.0 * F64(ember))
    glow(pen, place, 15.0 + 0.6 * F64(ember), "255 176 96", flicker * (1.0 - F64(ember) / 14.0))
  }

  fill_disc(pen, head, 6.0, "#fff6dc")
}

// The trees keep clear of the block, so that they hide none of it.
fn draw_forest(pen: Pen) {
  for tree in 0..30 {
    x = if tree < 22 { -44.0 - 43.0 * F64(tree) } else { 696.0 + 43.0 * F64(tree - 22) }
    placed(pen, xy(x, 504.0 + 14.0 * scatter(tree, 1)), 0.6 + 0.5 * scatter(tree, 2), () => {
      fill_shape(pen, "M-4 0V-20H4V0Z", "#4a3028")
      fill_shape(pen, "M0 -116L20 -76H11L28 -44H17L36 -12H-36L-17 -44H-28L-11 -76H-20Z", "#1f5a4c")
      fill_shape(pen, "M0 -116L12 -92L4 -96L-1 -88L-6 -96L-12 -92Z", "#eef4fc")
    })
  }
}

fn in_the_grass(camera: Camera, index: Int, stream: Int) -> Point {
  low = xy(camera.low.x, 510.0)
  low + (camera.high - low).times(xy(scatter(index, stream), scatter(index, stream + 1)))
}

fn draw_flowers(pen: Pen, camera: Camera) {
  for flower in 0..48 {
    middle = in_the_grass(camera, flower, 21)
    color = ["#fff4f0", "#ffa9c4", "#c9b4ff"][flower % 3]
    for petal in 0..5 {
      fill_disc(pen, middle + heading(72.0 * F64(petal)) * 3.6, 2.6, color)
    }

    fill_disc(pen, middle, 2.2, "#ffd04d")
  }
}

fn draw_fireflies(pen: Pen, camera: Camera, seconds: F64) {
  for fly in 0..22 {
    time = seconds + 9.0 * F64(fly)
    place = in_the_grass(camera, fly, 31)
      + xy(30.0 * (0.4 * time).sin(), 14.0 * (0.7 * time).cos() - 24.0)
    glow(pen, place, 13.0, "240 255 130", 0.4 + 0.35 * (2.0 * time).sin())
    fill_disc(pen, place, 1.7, "#fbffd0")
  }
}
