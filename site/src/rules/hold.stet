// What the ice has let go of, and what it still holds.
import ./bridge { narrow_bridge }
import ./build { Part }
import ./footprint { Footprint }
import ./glacier { has_no_loose_ice, is_joined, joined_cells }
import ./grid { Cell }
import ./ice { Ice }

pub fn is_held(ice: Ice, footprint: Footprint) -> Bool {
  claim result == any part in Part.all {
    any cell in footprint.cells_of(part) { is_joined(ice, cell) }
  }

  joined = joined_cells(ice)
  Part.all.any(part => footprint.cells_of(part).any(cell => joined.has(cell)))
}

// How many of a part's cells still have ice on them.
pub fn ice_on(part: Part, ice: Ice, footprint: Footprint) -> Int {
  // The page gives a part a snowflake by this count, to say that the glacier still holds it.
  claim if has_no_loose_ice(ice) {
    (result > 0) == any cell in footprint.cells_of(part) { is_joined(ice, cell) }
  }

  footprint.cells_of(part).count(cell => ice.covers(cell))
}

// This rounds down, so it never shows 50 for a part that isn't bare.
pub fn percent_clear(part: Part, ice: Ice, footprint: Footprint) -> Int {
  claim 0 <= result <= 100 and (result >= 50) == is_bare(part, ice, footprint)

  (clear, all) = share_clear(part, ice, footprint)
  if all == 0 { 100 } else { 100 * clear / all }
}

// A part counts as uncovered once at least half of it is clear. There's no ice beyond the grid.
pub fn is_bare(part: Part, ice: Ice, footprint: Footprint) -> Bool {
  // In the grid, this goes by the very cells that hold the part.
  spec cells = footprint.cells_of(part)
  spec in_the_open = footprint.count_beyond_grid(part) + cells.count(cell => not ice.covers(cell))
  claim result
    == (footprint.shows_only_in_sky(part) or in_the_open >= cells.count(cell => ice.covers(cell)))

  (clear, all) = share_clear(part, ice, footprint)
  2 * clear >= all
}

// How many of a part's cells are clear, and how many it has, in the grid and beyond.
fn share_clear(part: Part, ice: Ice, footprint: Footprint) -> (Int, Int) {
  beyond = footprint.count_beyond_grid(part)

  // Its hidden cells can hold such a part, but all that's seen of it is clear.
  if footprint.shows_only_in_sky(part) { return (beyond, beyond) }
  all = footprint.cells_of(part).size + beyond
  (all - ice_on(part, ice, footprint), all)
}

// The last few cells that hold a sleeper are easy to miss. These are the ones on the sleeper
// itself, or else those of a narrow bridge between it and the glacier. There are none while it's
// held fast.
pub fn last_holds(ice: Ice, footprint: Footprint) -> List<Cell> {
  claim if has_no_loose_ice(ice) {
    every cell in result { is_joined(ice, cell) }
  }

  body = Part.all.flat_map(part => footprint.cells_of(part))
  touching = body.filter(cell => ice.covers(cell))
  if touching.size <= 24 { touching } else { narrow_bridge(ice, touching) }
}
