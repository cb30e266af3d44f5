// A fresh block of ice, shaped round its sleeper.
import math { tau }
import random
import ./build { Part }
import ./footprint { Footprint }
import ./grid { Cell, distance_squared }
import ./hold { is_bare }
import ./ice { Ice, max_thickness }
import ./point { Point, block_height, middle_of, xy }

// The sleeper takes up room, so the ice is thinnest right over it.
const over_the_sleeper = 76.0
const far_from_the_sleeper = 230.0

pub fn freeze(footprint: Footprint, seed: Int) -> Ice {
  // Every cell that the sleeper has in the grid starts under ice.
  claim every part in Part.all {
    every cell in footprint.cells_of(part) { result.covers(cell) }
  }

  // So no part that lies within the grid starts bare. That they all do is only tested.
  claim every part in Part.all {
    if footprint.count_beyond_grid(part) == 0 and not footprint.cells_of(part).is_empty() {
      not is_bare(part, result, footprint)
    }
  }

  var dice = random.new(seed)
  phase = xy(dice.float(), dice.float()) * tau
  body = Part.all.flat_map(part => footprint.cells_of(part))
  Ice(cell => {
    least = if footprint.parts_at(cell).is_empty() { 0 } else { 60 }
    thickness = depth_at(cell, body) * rounding_at(middle_of(cell), phase)
    thickness.to_int_clamped(least, max_thickness)
  })
}

fn depth_at(cell: Cell, body: [Cell]) -> F64 {
  var nearest = 64
  for other in body { nearest = min(nearest, distance_squared(cell, other)) }
  far = F64(nearest).sqrt() / 8.0
  over_the_sleeper + (far_from_the_sleeper - over_the_sleeper) * eased(far)
}

fn eased(share: F64) -> F64 { share * share * (3.0 - 2.0 * share) }

// This is 0 outside the block, and rises to 1 a little way in from its wavy top and left side.
fn rounding_at(point: Point, phase: Point) -> F64 {
  corner = 110.0
  left = 22.0 + 13.0 * (point.y / 47.0 + phase.y).sin() + 6.0 * (point.y / 19.0 + phase.x).sin()
  top = 24.0 + 14.0 * (point.x / 71.0 + phase.x).sin() + 6.0 * (point.x / 27.0 + phase.y).sin()
  inside = corner - (xy(left + corner, top + corner) - point).max(xy(0.0, 0.0)).length()
  eased((inside / 36.0).clamp(0.0, 1.0))
}
