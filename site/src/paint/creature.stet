// Draws a creature, with its belly at the origin.
import browser
import math { pi }
import ../rules/anatomy { Disc, Figure, Limb, Tone }
import ../rules/point { Point, xy }
import ./pen { Pen, fill_disc, fill_oval, placed, scatter, stroke_path, stroke_shape }

fn color_of(tone: Tone, hue: Int) -> Text {
  match tone {
    :coat => "hsl({hue} 72% 60%)"
    :shaded => "hsl({hue} 52% 44%)"
    :pale => "hsl({hue + 14} 85% 88%)"
    :blush => "#f9b9b4"
    :horn => "#f7e8c4"
    :hoof => "hsl({hue} 30% 24%)"
  }
}

pub fn draw_creature(pen: Pen, figure: Figure, hue: Int, is_awake: Bool) {
  ink = "hsl({hue} 45% 17%)"
  paths = figure.limbs.map(limb => outline_of(limb.discs))

  // The fills hide the inner half of these lines, which leaves one line round the whole creature.
  for path in paths { stroke_path(pen, path, 6.0, ink) }
  for at, limb in figure.limbs {
    if limb.part is :wings | :ears and limb.tone != :blush {
      stroke_path(pen, paths[at], 3.0, "hsl({hue} 45% 30% / 0.5)")
    }

    pen.fill_style = color_of(limb.tone, hue)
    pen.fill(paths[at])
    if limb.part == :belly { draw_markings(pen, paths[at], figure.belly, hue) }
  }

  fill_oval(pen, figure.nose.middle + xy(-0.5, -0.3) * figure.nose.radius, 8.0, 6.5, ink)
  placed(pen, figure.head.middle, figure.head.radius / 37.0, () => draw_face(pen, ink, is_awake))
}

// Goes up one side of a chain of discs, round its tip, down the other side and round its root.
pub fn outline_of(discs: [Disc]) -> Path2D {
  path = Path2D()
  trace_side(path, discs)
  trace_side(path, discs.reversed())
  path.close_path()
  path
}

fn trace_side(path: Path2D, discs: [Disc]) {
  for at, disc in discs {
    (behind, ahead) = (discs[max(at - 1, 0)], discs[min(at + 1, discs.size - 1)])
    way = ahead.middle - behind.middle
    angle = way.y.atan2(way.x)

    // Where a limb tapers, its side meets each disc a little nearer the narrow end.
    spread = pi / 2.0 + ((ahead.radius - behind.radius) / way.length()).clamp(-1.0, 1.0).asin()
    end = if at == discs.size - 1 { angle + spread } else { angle - spread }
    path.arc(disc.middle.x, disc.middle.y, disc.radius, angle - spread, end)
  }
}

fn draw_markings(pen: Pen, outline: Path2D, belly: Disc, hue: Int) {
  pale = color_of(:pale, hue)
  pen.save()
  pen.clip(outline)
  placed(pen, belly.middle, belly.radius / 50.0, () => {
    fill_oval(pen, xy(-2.0, 50.0), 32.0, 22.0, pale)
    for spot in 0..7 {
      place = xy(F64(spot) * 13.0 - 22.0, F64(spot % 2) * 17.0 - 32.0 + 8.0 * scatter(spot, hue))
      fill_disc(pen, place, 3.0 + 2.5 * scatter(spot, hue + 1), pale)
    }
  })

  pen.restore()
}

fn draw_face(pen: Pen, ink: Str, is_awake: Bool) {
  fill_oval(pen, xy(2.0, 14.0), 10.0, 7.0, "rgb(255 130 140 / 0.5)")
  stroke_shape(pen, "M-36 22Q-24 28 -16 20", 2.5, ink)
  if is_awake {
    fill_disc(pen, xy(-14.0, -5.0), 10.5, "#fffdf6")
    fill_disc(pen, xy(-16.0, -5.0), 7.0, ink)
    fill_disc(pen, xy(-18.0, -8.0), 2.4, "#fff")
  } else {
    stroke_shape(pen, "M-24 -5Q-14 5 -4 -5", 3.5, ink)
  }
}

// Draws a creature as large as will fit in a box.
pub fn draw_fitted(pen: Pen, figure: Figure, hue: Int, is_awake: Bool, middle: Point, room: Point) {
  bounds = figure.bounds()
  fit = room.over(bounds.high - bounds.low)
  scale = min(fit.x, fit.y)
  placed(pen, middle - (bounds.low + bounds.high) * (scale / 2.0), scale, () => {
    draw_creature(pen, figure, hue, is_awake)
  })
}
