// Where the cow licks, and what a lick does to the ice.
import ./glacier { drop_loose_ice, has_no_loose_ice, has_support }
import ./grid { Cell, cell_at, cells_where, column_of, distance_squared, row_of }
import ./ice { Grains, Ice }

// How many cells her tongue can swing from where it last was.
pub const reach = 7
pub const grains_in_a_pinch = 6

// A lick also mops up this much from each cell that's next to its middle.
const grains_mopped = 2
const hollow_radius_squared = 14
const trickle_length = 5
const trickle_depth = 9

pub fn is_in_reach(from: Cell, cell: Cell) -> Bool { distance_squared(from, cell) <= reach * reach }

pub spec fn is_saltiest_in_reach(ice: Ice, from: Cell, cell: Cell) -> Bool {
  is_in_reach(from, cell) and every other: Cell {
    if is_in_reach(from, other) { ice.salt_at(other) <= ice.salt_at(cell) }
  }
}

// Of equally salty places she takes the nearest, and with no salt in reach she goes as near as she
// can to the nearest that there is.
pub spec fn is_nearest_choice(ice: Ice, from: Cell, cell: Cell) -> Bool {
  if ice.salt_at(cell) > 0 {
    return every other: Cell {
      if ice.salt_at(other) == ice.salt_at(cell) {
        distance_squared(from, cell) <= distance_squared(from, other)
      }
    }
  }

  any lure: Cell {
    ice.salt_at(lure) > 0 and every other: Cell {
      (if ice.salt_at(other) > 0 {
        distance_squared(from, lure) <= distance_squared(from, other)
      })
        and (if is_in_reach(from, other) {
          distance_squared(lure, cell) <= distance_squared(lure, other)
        })
    }
  }
}

// Where the tongue goes next.
pub fn aim(ice: Ice, from: Cell) -> Cell? {
  claim if result is some(cell) { is_saltiest_in_reach(ice, from, cell) }
  claim if result is some(cell) { is_nearest_choice(ice, from, cell) }

  // She never gives up while there's salt left anywhere.
  claim (result is none) == every cell: Cell { ice.salt_at(cell) == 0 }

  salted = cells_where(cell => ice.salt_at(cell) > 0)
  nearest = try salted.min_by(cell => distance_squared(from, cell))
  lure = if is_in_reach(from, nearest) { from } else { nearest }
  cells_where(cell => is_in_reach(from, cell))
    .max_by(cell => (ice.salt_at(cell), -distance_squared(lure, cell)))
}

// A lick's hollow, and the fan below it that brine can run into.
pub spec fn is_near_lick(middle: Cell, cell: Cell) -> Bool {
  across = (column_of(cell) - column_of(middle)).abs()
  distance_squared(middle, cell) < hollow_radius_squared
    or across <= row_of(cell) - row_of(middle) <= trickle_length
}

spec fn changes_only_near(middle: Cell, before: Ice, after: Ice) -> Bool {
  every cell: Cell { is_near_lick(middle, cell) or after.is_same_at(before, cell) }
}

// One swing of the tongue, with the ice as she found it and as she left it. A swing that ends in
// the air, on her way to salt that's far off, licks nothing.
pub type Lick {
  pub readonly from: Cell,
  pub readonly to: Cell,
  pub readonly before: Ice,
  pub readonly after: Ice,
  pub readonly grains: Grains,
  pub readonly trickle: List<Cell>,
  pub readonly fallen: List<Cell>,
}
  claim is_saltiest_in_reach(@before, @from, @to)
  claim is_nearest_choice(@before, @from, @to)
  // The place that she aims at is the place that's licked, and no ice ever comes back.
  claim if @before.covers(@to) { @after.thickness_at(@to) < @before.thickness_at(@to) }
  claim @after.is_worn_from(@before)
  claim has_no_loose_ice(@after)
  // Away from the lick, the ice and its salt stay as they were, unless they've been cut off.
  claim every cell: Cell {
    if not is_near_lick(@to, cell) and (@after.covers(cell) or has_support(@after, cell)) {
      @after.is_same_at(@before, cell)
    }
  }

pub fn next_lick(before: Ice, from: Cell) -> Lick? {
  claim if result is some(lick) { lick.before == before and lick.from == from }
  claim (result is none) == every cell: Cell { before.salt_at(cell) == 0 }

  to = try aim(before, from)
  var after = before
  grains = if before.covers(to) { wear_hollow(edit after, to) } else { 0 }
  trickle = run_brine(edit after, to, grains / 4)
  fallen = drop_loose_ice(edit after)
  Lick { from, to, before, after, grains, trickle, fallen }
}

// Laps up the salt at `middle`, and returns how much that was. The more she tastes, the harder she
// licks.
fn wear_hollow(edit ice: Ice, middle: Cell) -> Grains {
  require ice.covers(middle)
  claim ice.is_worn_from(old ice) and ice.thickness_at(middle) < (old ice).thickness_at(middle)
  claim changes_only_near(middle, old ice, ice)

  var grains = ice.take_salt(middle, grains_in_a_pinch)
  for cell in cells_where(cell => 0 < distance_squared(middle, cell) <= 2) {
    grains += ice.take_salt(cell, grains_mopped)
  }

  hollow = cells_where(cell => distance_squared(middle, cell) < hollow_radius_squared)
  heaps = hollow.map(cell => (cell, ice.salt_at(cell)))
  depth = 8 + 8 * min(grains, 8)
  for at, cell in hollow {
    invariant ice.is_worn_from(old ice)
    invariant if hollow[..at].has(middle) {
      ice.thickness_at(middle) < (old ice).thickness_at(middle)
    }

    nearness = hollow_radius_squared - distance_squared(middle, cell)
    ice.wear(cell, depth * nearness / hollow_radius_squared)
  }

  // Where she licks right through, the salt that was there is pushed to the rim.
  rim = hollow.filter(cell => ice.covers(cell))
  for (cell, heap) in heaps {
    if ice.covers(cell) { continue }
    if rim.min_by(edge => distance_squared(cell, edge)) is some(edge) { ice.add_salt(edge, heap) }
  }

  grains
}

// Brine runs down by the thinnest ice, and cuts a groove. It leaves its salt where it stops, unless
// it drips off an edge first. Returns the cells that it ran over.
fn run_brine(edit ice: Ice, source: Cell, grains: Grains) -> List<Cell> {
  claim ice.is_worn_from(old ice)
  claim changes_only_near(source, old ice, ice)

  if grains == 0 { return [] }
  var trickle = List<Cell>(), at = source
  while trickle.size < trickle_length {
    invariant ice.is_worn_from(old ice)
    invariant changes_only_near(source, old ice, ice)
    invariant (column_of(at) - column_of(source)).abs() <= trickle.size <= trickle_length
    invariant row_of(at) == row_of(source) + trickle.size

    below = [0, -1, 1].filter_map(side => cell_at(column_of(at) + side, row_of(at) + 1))
    at = below.filter(cell => ice.covers(cell)).min_by(cell => ice.thickness_at(cell))
      else return trickle
    trickle.push(at)
    prove is_near_lick(source, at)
    ice.wear(at, trickle_depth)
  }

  ice.add_salt(at, grains)
  trickle
}
