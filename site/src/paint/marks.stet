// What the player reads off the ice: the salt, the reach of her tongue and the last holds.
import browser
import math { tau }
import ../rules/grid { Cell, cell_count }
import ../rules/ice { Ice }
import ../rules/point { cell_size, heading, middle_of }
import ../rules/tongue { reach }
import ./pen { Pen, fill_disc, scatter, stroke_path, stroke_shape }

pub fn draw_salt(pen: Pen, ice: Ice) {
  crystals = Path2D()
  for cell in 0..cell_count {
    for grain in 0..min(ice.salt_at(cell), 40) {
      // A heap spreads outward like the seeds of a sunflower.
      angle = 137.5 * F64(grain) + 360.0 * scatter(cell, 0)
      place = middle_of(cell) + heading(angle) * (4.4 * F64(grain).sqrt())
      corner = heading(90.0 * scatter(cell, grain)) * (2.4 + 1.2 * scatter(grain, cell))
      crystals.move_to(place.x + corner.x, place.y + corner.y)
      crystals.line_to(place.x - corner.y, place.y + corner.x)
      crystals.line_to(place.x - corner.x, place.y - corner.y)
      crystals.line_to(place.x + corner.y, place.y - corner.x)
      crystals.close_path()
    }
  }

  stroke_path(pen, crystals, 2.0, "rgb(40 60 120 / 0.6)")
  pen.fill_style = "#fff"
  pen.fill(crystals)
}

pub fn draw_last_holds(pen: Pen, holds: [Cell], seconds: F64) {
  for cell in holds {
    ring = Path2D()
    ring.arc(middle_of(cell).x, middle_of(cell).y, 4.5 + (4.0 * seconds).sin(), 0, tau)
    stroke_path(pen, ring, 4.5, "#7a5410")
    stroke_path(pen, ring, 2.5, "#ffe45c")
  }
}

// Shows where her tongue will start, and how far its first lick can go.
pub fn draw_reach(pen: Pen, tongue: Cell, seconds: F64) {
  middle = middle_of(tongue)
  ring = Path2D()
  ring.arc(middle.x, middle.y, F64(reach) * cell_size, 0, tau)
  pen.save()
  pen.set_line_dash([3.0, 9.0])
  pen.line_dash_offset = -6.0 * seconds
  stroke_path(pen, ring, 3.0, "#ff7fa5")
  pen.restore()
  fill_disc(pen, middle, 6.5, "#fff")
  fill_disc(pen, middle, 4.5, "#f0608a")
}

// Shows about how much ice a pinch at `hand` would have her lick.
pub fn draw_hand(pen: Pen, hand: Cell) {
  ring = Path2D()
  ring.arc(middle_of(hand).x, middle_of(hand).y, 2.5 * cell_size, 0, tau)
  stroke_path(pen, ring, 4.5, "rgb(30 50 110 / 0.4)")
  stroke_path(pen, ring, 2.5, "#fff")
}

// These are for the very first evening, when the tongue and the ears are where the words expect.
pub fn draw_first_hints(pen: Pen) {
  pen.text_align = :center
  pen.font = "italic 28px Georgia, serif"
  pen.fill_style = "#fff3dc"
  pen.fill_text("Try five pinches on its ears", 420, -62)
  stroke_shape(pen, "M340 -46Q330 30 272 66M276 50L272 66L289 66", 2.5, "#fff3dc")
  pen.font = "italic bold 17px Georgia, serif"
  pen.fill_style = "#9c2450"
  pen.fill_text("her reach", 112, 68)
}
