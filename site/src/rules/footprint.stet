// Where a sleeper lies in the block, and which cells each of its parts touches.
import ./anatomy { Disc, figure_of, frozen_pose }
import ./build { Build, Part, part_count }
import ./grid { Cell, cell_at }
import ./point { Point, block_height, block_width, cell_size, middle_at, xy }
import ./sleeper { Sleeper, full_size }

// A disc touches a cell if it comes this near to the cell's middle.
const touching_distance = cell_size / 2.0

// The corners of the room that a sleeper has.
const bed_low = xy(72.0, 72.0)
const bed_high = xy(block_width - 36.0, block_height - 4.0)

pub data Bed { origin: Point, scale: F64 }

// A sleeper is born inside the block, small enough that it can never grow into the glacier or the
// ground. It may well grow out into the sky.
pub fn bed_for(born: Build) -> Bed {
  low = figure_of(born, frozen_pose).bounds().low
  high = figure_of(Build(part => full_size(born, part)), frozen_pose).bounds().high
  fit = (bed_high - bed_low).over(high - low)
  scale = min(fit.x, fit.y)
  Bed { origin: (bed_low + bed_high - (low + high) * scale) / 2.0, scale }
}

// A cell of the grid, or one that it would have if it went on into the sky.
data Place { column: Int, row: Int }

// All of a part: its cells in the grid, and how many more it has beyond. There's just one list of
// cells, so those that wake a part are those that hold it.
type Extent { cells: List<Cell>, beyond: Size, shows_only_in_sky: Bool }
  claim if @shows_only_in_sky { @beyond > 0 }

pub type Footprint { extents: List<Extent> }
  claim @extents.size == part_count

pub fn Footprint.new(sleeper: Sleeper) -> Footprint {
  bed = bed_for(sleeper.born)
  var in_front = Map<Place, Part>(), touched = List.filled(part_count, Set<Place>())
  for limb in figure_of(sleeper.build, frozen_pose).limbs {
    for place in touched_by(limb.discs, bed) {
      in_front[place] = limb.part
      touched[Int(limb.part)].add(place)
    }
  }

  Footprint { extents: Part.all.map(part => extent_of(part, touched[Int(part)].keys(), in_front)) }
}

// Where parts overlap, a cell belongs to the one in front, since that's the one that a player sees.
// A part that shows nowhere in the grid keeps its hidden cells, so that ice can still hold it.
fn extent_of(part: Part, touched: [Place], in_front: Map<Place, Part>) -> Extent {
  seen = touched.filter(place => in_front.get(place) == part)
  own = if seen.is_empty() { touched } else { seen[..] }
  cells = cells_among(own)
  beyond = own.size - cells.size
  if cells.is_empty() and beyond > 0 {
    return Extent { cells: cells_among(touched), beyond, shows_only_in_sky: true }
  }

  Extent { cells, beyond, shows_only_in_sky: false }
}

fn cells_among(places: [Place]) -> List<Cell> {
  places.filter_map(place => cell_at(place.column, place.row))
}

pub fn Footprint.cells_of(self, part: Part) -> [Cell] { @extents[Int(part)].cells }

pub fn Footprint.count_beyond_grid(self, part: Part) -> Size { @extents[Int(part)].beyond }

// All the cells that such a part has in the grid are hidden behind other parts.
pub fn Footprint.shows_only_in_sky(self, part: Part) -> Bool {
  @extents[Int(part)].shows_only_in_sky
}

pub fn Footprint.parts_at(self, cell: Cell) -> List<Part> {
  claim every part: Part { result.has(part) == @cells_of(part).has(cell) }

  Part.all.filter(part => @cells_of(part).has(cell))
}

fn touched_by(discs: [Disc], bed: Bed) -> List<Place> {
  var places = Set<Place>()
  for disc in discs {
    middle = bed.origin + disc.middle * bed.scale
    radius = disc.radius * bed.scale + touching_distance
    for row in line_at(middle.y - radius)..=line_at(middle.y + radius) {
      for column in line_at(middle.x - radius)..=line_at(middle.x + radius) {
        if (middle_at(column, row) - middle).length() <= radius {
          places.add(Place { column, row })
        }
      }
    }
  }

  places.keys()
}

// The row or the column that a coordinate is in.
fn line_at(coordinate: F64) -> Int { (coordinate / cell_size).floor().to_int_clamped() }
