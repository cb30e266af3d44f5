// A search that spreads out from the glacier finds exactly the ice that's joined to it.
part of glacier

// Each cell was found at the glacier, or beside one that was found earlier.
spec fn spreads_from_glacier(ice: Ice, found: [Cell]) -> Bool {
  every at, cell in found {
    roots(ice).has(cell) or any earlier in 0..at { icy_neighbors(ice, found[earlier]).has(cell) }
  }
}

spec fn can_spread_no_further(ice: Ice, found: [Cell]) -> Bool {
  (every cell in roots(ice) { found.has(cell) }) and every cell in found {
    every next in icy_neighbors(ice, cell) { found.has(next) }
  }
}

proof fn finds_only_joined_ice(ice: Ice, found: [Cell]) {
  require found.size <= 1 << 56 and spreads_from_glacier(ice, found)
  claim every cell in found { is_joined(ice, cell) }

  prove every at in 0..found.size { is_joined(ice, found[at]) } by {
    leads_back(ice, found, at, at)
  }
}

proof fn leads_back(ice: Ice, found: [Cell], at: Int, steps: Int) {
  require spreads_from_glacier(ice, found) and 0 <= at < found.size and at <= steps
  claim is_joined_within(ice, found[at], steps)

  prove every earlier in 0..at { is_joined_within(ice, found[earlier], steps - 1) } by {
    leads_back(ice, found, earlier, steps - 1)
  }
}

proof fn finds_all_joined_ice(ice: Ice, found: [Cell]) {
  require can_spread_no_further(ice, found)
  claim every cell: Cell {
    if is_joined(ice, cell) { found.has(cell) }
  }

  prove every steps: Size {
    every cell: Cell {
      if is_joined_within(ice, cell, steps) { found.has(cell) }
    }
  } by {
    finds_all_within(ice, found, steps)
  }
}

proof fn finds_all_within(ice: Ice, found: [Cell], steps: Int) {
  require can_spread_no_further(ice, found) and steps >= 0
  claim every cell: Cell {
    if is_joined_within(ice, cell, steps) { found.has(cell) }
  }

  if steps > 0 { finds_all_within(ice, found, steps - 1) }
}

// A chain to the glacier is made of joined ice, so it's still there once the loose ice has gone.
proof fn joined_ice_stays_joined(before: Ice, after: Ice) {
  require every cell: Cell { after.covers(cell) == is_joined(before, cell) }
  claim has_no_loose_ice(after)

  prove every steps: Size {
    every cell: Cell {
      if is_joined_within(before, cell, steps) { is_joined_within(after, cell, steps) }
    }
  } by {
    stays_joined_within(before, after, steps)
  }
}

proof fn stays_joined_within(before: Ice, after: Ice, steps: Size) {
  require every cell: Cell { after.covers(cell) == is_joined(before, cell) }
  claim every cell: Cell {
    if is_joined_within(before, cell, steps) { is_joined_within(after, cell, steps) }
  }

  if steps > 0 { stays_joined_within(before, after, steps - 1) }
}
