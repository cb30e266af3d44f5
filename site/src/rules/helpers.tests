import json
import ./build { Build, Part, Percent }
import ./grid { Cell, cell_at, cells_where, column_of }
import ./ice { Ice }
import ./sleeper { Sleeper, full_size }

pub fn at(column: Int, row: Int) -> Cell { cell_at(column, row) else panic("off the grid") }

// Sixteen pinches, spread evenly over what's left of one column of ice.
pub fn saw_line(ice: Ice) -> List<Cell> {
  left = cells_where(cell => column_of(cell) == 50 and ice.covers(cell))
  List.filled_by(16, pinch => left[(2 * pinch + 1) * left.size / 32])
}

// A sleeper on its second day, with all of its parts uncovered, and as near to `build` as it can
// grow.
pub fn grown_toward(born: Build, build: Build) -> Sleeper {
  grown = Build(part => build.size_of(part).clamp(born.size_of(part), full_size(born, part)))
  json.decode<Sleeper>(
    `{"born":`
      + json.encode(born)
      + `,"build":`
      + json.encode(grown)
      + `,"day":2,"days_uncovered":[1,1,1,1,1,1,1,1,1]}`
  )
}

fn large_in(parts: [Part], size: Percent) -> Build {
  Build(part => if parts.has(part) { size } else { 100 })
}

// Shapes that try the edges. The stout one shows one cell of its neck, and the neckless one none.
pub type Oddity = out_of_the_grid | stout | young_dragon | neckless | giant

pub fn Oddity.sleeper(self) -> Sleeper {
  ordinary = Build.ordinary()
  match self {
    :out_of_the_grid => grown_toward(ordinary, large_in([:ears, :horns, :neck, :snout], 300))
    :stout => grown_toward(ordinary, large_in([:belly, :head], 300))
    :young_dragon =>
      grown_toward(large_in([:wings, :tail, :neck], 300), large_in([:wings, :tail, :legs], 450))
    :neckless => grown_toward(large_in([:snout, :ears, :belly], 400), ordinary)
    :giant => grown_toward(Build(_ => 300), Build(_ => 500))
  }
}
