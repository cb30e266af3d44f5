// The block of ice, and the salt that lies on it.
import json { Json }
import ./grid { Cell, cell_count }

pub const max_thickness = 250

pub type Thickness = Int where 0 <= it <= max_thickness
pub type Grains = Int where it >= 0

pub type Ice { thickness: List<Thickness>, salt: List<Grains> }
  claim @thickness.size == cell_count and @salt.size == cell_count
  // Salt never hangs in the air.
  claim every cell in 0..cell_count { @thickness[cell] > 0 or @salt[cell] == 0 }

pub Ice is Json

pub fn Ice.new(thickness_at: pure fn(Cell) -> Thickness) -> Ice {
  claim every cell: Cell { result.thickness_at(cell) == thickness_at(cell) }

  var thickness = List<Thickness>()
  for cell in 0..cell_count { thickness.push(thickness_at(cell)) }
  Ice { thickness, salt: List.filled(cell_count, 0) }
}

pub fn Ice.thickness_at(self, cell: Cell) -> Thickness { @thickness[cell] }

pub fn Ice.covers(self, cell: Cell) -> Bool { @thickness[cell] > 0 }

pub fn Ice.has_shape_of(self, other: Ice) -> Bool { @thickness == other.thickness }

pub spec fn Ice.is_worn_from(self, earlier: Ice) -> Bool {
  every cell: Cell { @thickness_at(cell) <= earlier.thickness_at(cell) }
}

pub spec fn Ice.is_same_at(self, other: Ice, cell: Cell) -> Bool {
  @thickness_at(cell) == other.thickness_at(cell) and @salt_at(cell) == other.salt_at(cell)
}

// Each cell is either gone, or just as it was.
pub spec fn Ice.is_left_over_from(self, earlier: Ice) -> Bool {
  every cell: Cell {
    if @covers(cell) { @is_same_at(earlier, cell) }
  }
}

pub fn Ice.salt_at(self, cell: Cell) -> Grains {
  claim result == 0 or @covers(cell)

  @salt[cell]
}

// Salt that misses the ice is lost.
pub fn Ice.add_salt(edit self, cell: Cell, grains: Grains) {
  claim @thickness == old @thickness

  if @covers(cell) { @salt[cell] += grains }
}

// Returns how many grains there were to take.
pub fn Ice.take_salt(edit self, cell: Cell, at_most: Grains) -> Grains {
  claim @thickness == old @thickness

  taken = min(@salt[cell], at_most)
  @salt[cell] -= taken
  taken
}

pub fn Ice.wear(edit self, cell: Cell, depth: Int) {
  require depth >= 0
  claim @thickness_at(cell) == max(old @thickness_at(cell) - depth, 0)
  claim every other: Cell { other == cell or @is_same_at(old self, other) }

  // Salt stays where it lies for as long as there's ice under it.
  claim if @covers(cell) { @salt == old @salt }

  if depth >= @thickness[cell] { @salt[cell] = 0 }
  @thickness[cell] = max(@thickness[cell] - depth, 0)
}
