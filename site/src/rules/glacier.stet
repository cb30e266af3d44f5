// Which ice is still joined to the glacier.
import graph
import ./grid { Cell, are_side_by_side, cells_where, column_of, columns, neighbors }
import ./ice { Ice, max_thickness }

part proofs/glacier

// Ice is joined if you can get from it to the glacier, from side to side, without leaving the ice.
pub spec fn is_joined(ice: Ice, cell: Cell) -> Bool {
  any steps: Size { is_joined_within(ice, cell, steps) }
}

pub spec fn is_joined_within(ice: Ice, cell: Cell, steps: Int) -> Bool {
  if not ice.covers(cell) { return false }
  if column_of(cell) == columns - 1 { return true }
  steps > 0 and any next: Cell {
    are_side_by_side(next, cell) and is_joined_within(ice, next, steps - 1)
  }
}

pub spec fn has_no_loose_ice(ice: Ice) -> Bool {
  every cell: Cell {
    if ice.covers(cell) { is_joined(ice, cell) }
  }
}

// Whether ice at `cell` would have something to hang on to.
pub spec fn has_support(ice: Ice, cell: Cell) -> Bool {
  column_of(cell) == columns - 1
    or any next: Cell { are_side_by_side(next, cell) and ice.covers(next) }
}

pub fn joined_cells(ice: Ice) -> Set<Cell> {
  claim every cell: Cell { result.has(cell) == is_joined(ice, cell) }
  claim every cell in result {
    every next: Cell {
      if are_side_by_side(cell, next) and ice.covers(next) { result.has(next) }
    }
  }

  joined = graph.reachable(roots(ice), cell => icy_neighbors(ice, cell))
  proof finds_only_joined_ice(ice, joined.keys())
  proof finds_all_joined_ice(ice, joined.keys())
  joined
}

fn roots(ice: Ice) -> List<Cell> {
  claim every cell: Cell { result.has(cell) == is_joined_within(ice, cell, 0) }

  cells_where(cell => column_of(cell) == columns - 1 and ice.covers(cell))
}

fn icy_neighbors(ice: Ice, cell: Cell) -> List<Cell> {
  claim every next: Cell {
    result.has(next) == (are_side_by_side(cell, next) and ice.covers(next))
  }

  neighbors(cell).filter(next => ice.covers(next))
}

// Takes away whatever has been cut off from the glacier, and returns those cells.
pub fn drop_loose_ice(edit ice: Ice) -> List<Cell> {
  claim every cell: Cell { ice.covers(cell) == is_joined(old ice, cell) }
  claim ice.is_worn_from(old ice) and ice.is_left_over_from(old ice)
  claim has_no_loose_ice(ice)
  claim every cell: Cell {
    if (old ice).covers(cell) and has_support(ice, cell) { ice.covers(cell) }
  }

  joined = joined_cells(ice)
  loose = cells_where(cell => ice.covers(cell) and not joined.has(cell))
  for at, cell in loose {
    invariant every other: Cell {
      ice.covers(other) == ((old ice).covers(other) and not loose[..at].has(other))
    }

    ice.wear(cell, max_thickness)
  }

  proof joined_ice_stays_joined(old ice, ice)
  loose
}
