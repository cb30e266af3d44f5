// Things that show for a moment, and change nothing: falling ice, running brine and warm breath.
import browser
import ../rules/grid { Cell }
import ../rules/point { Point, block_height, middle_of, xy }
import ./pen { Pen, fill_oval, fill_shape, glow, placed, scatter }

pub const effect_seconds = 1.4

pub type Spill = shards(List<Cell>) | brine(List<Cell>)
pub data Effect { spill: Spill, began: F64 }

pub fn Effect.draw(self, pen: Pen, seconds: F64) {
  age = seconds - @began
  pen.global_alpha = (3.0 * (1.0 - age / effect_seconds)).clamp(0.0, 1.0)
  match @spill {
    :shards(cells) => draw_shards(pen, cells, age)
    :brine(cells) => draw_drop(pen, cells, age)
  }

  pen.global_alpha = 1
}

fn draw_shards(pen: Pen, cells: [Cell], age: F64) {
  // A great fall breaks into fewer pieces than it has cells, and larger ones.
  cells_each = max(F64(cells.size) / 170.0, 1.0)
  for cell in cells {
    if scatter(cell, 1) * cells_each > 1.0 { continue }
    throw = xy(120.0 * (scatter(cell, 2) - 0.6), -110.0 * scatter(cell, 3))
    place = middle_of(cell) + throw * age + xy(0.0, 520.0 * age * age)
    size = (0.5 + 0.6 * scatter(cell, 4)) * cells_each.pow(0.65)
    placed(pen, xy(place.x, min(place.y, block_height)), size, () => {
      pen.rotate(F64(cell) + 7.0 * age * (scatter(cell, 5) - 0.5))
      fill_shape(pen, "M-8 -3L1 -8L8 1L-2 8Z", "rgb(160 214 242 / 0.9)")
      fill_shape(pen, "M-8 -3L1 -8L8 1Z", "rgb(236 250 255 / 0.8)")
    })
  }
}

fn draw_drop(pen: Pen, trickle: [Cell], age: F64) {
  if trickle.is_empty() { return }
  last = trickle.size - 1
  run = min(7.0 * age, F64(last))
  passed = run.to_int_clamped(0, last)
  place =
    middle_of(trickle[passed]).mix(middle_of(trickle[min(passed + 1, last)]), run - F64(passed))
  placed(pen, place, 1.0, () => {
    fill_shape(pen, "M0 -16C3 -6 6 -3 6 1C6 9 -6 9 -6 1C-6 -3 -3 -6 0 -16Z", "#d9f8ff")
    fill_oval(pen, xy(1.0, 2.0), 3.0, 3.5, "#7cc6ee")
  })
}

pub fn draw_breath(pen: Pen, mouth: Point, target: Point, strength: F64, seconds: F64) {
  for puff in 0..9 {
    along = (0.6 * seconds + F64(puff) / 9.0).floor_mod(1.0)
    place = mouth.mix(target, along) + xy(0.0, 26.0 * along * (F64(puff) * 2.4).sin())
    glow(pen, place, 26.0 + 80.0 * along, "255 226 170", strength * 2.0 * along * (1.0 - along))
  }
}
