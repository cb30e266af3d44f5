import ./helpers { Oddity, at, grown_toward }

test "an ordinary sleeper has its parts where you'd look for them" {
  footprint = Footprint(Sleeper(Build.ordinary()))
  expect footprint.parts_at(at(25, 20)) == [:belly]
  expect footprint.parts_at(at(18, 25)) == [:legs] and footprint.parts_at(at(30, 25)) == [:legs]
  expect footprint.parts_at(at(33, 19)) == [:tail]
  expect footprint.parts_at(at(24, 26)).is_empty()
}

// Measures from the middle of every cell to every disc, with none of the real code's shortcuts.
fn plain_cells(sleeper: Sleeper) -> List<List<Cell>> {
  bed = bed_for(sleeper.born)
  limbs = figure_of(sleeper.build, frozen_pose).limbs
  var shown = List.filled(9, List<Cell>()), touched = List.filled(9, List<Cell>())
  for cell in 0..54 * 38 {
    middle = xy(F64(cell % 54 * 12 + 6), F64(cell / 54 * 12 + 6))
    here = limbs.filter(limb => limb.discs.any(disc => {
      (bed.origin + disc.middle * bed.scale - middle).length() <= disc.radius * bed.scale + 6.0
    }))

    if here.last() is some(front) { shown[Int(front.part)].push(cell) }
    for part in Set.of(here.map(limb => limb.part)) { touched[Int(part)].push(cell) }
  }

  List.filled_by(9, part => if shown[part].is_empty() { touched[part] } else { shown[part] })
}

fn agrees_with_plain_cells(sleeper: Sleeper) -> Bool {
  footprint = Footprint(sleeper)
  Part.all.map(part => footprint.cells_of(part).sorted()) == plain_cells(sleeper)
}

expect agrees_with_plain_cells(Sleeper(Build.ordinary()))

test "a part of any size has the cells where it's in front, each once" (born: Build, build: Build) {
  expect agrees_with_plain_cells(grown_toward(born, build))
}

test "so do the parts of the oddest shapes" (oddity: Oddity) {
  expect agrees_with_plain_cells(oddity.sleeper())
}

test "a sleeper never grows into the glacier or the ground" (born: Build, grown: List<Part>) {
  bed = bed_for(born)
  build = Build(part => if grown.has(part) { full_size(born, part) } else { born.size_of(part) })
  corner = bed.origin + figure_of(build, frozen_pose).bounds().high * bed.scale
  expect corner.x < block_width - cell_size and corner.y < block_height
}

test "nor does one whose parts are partly grown" (born: Build, build: Build) {
  bed = bed_for(born)
  figure = figure_of(grown_toward(born, build).build, frozen_pose)
  corner = bed.origin + figure.bounds().high * bed.scale
  expect corner.x < block_width - cell_size and corner.y < block_height
}

test "every part of any newborn touches some cell, and has none beyond the grid" (born: Build) {
  footprint = Footprint(Sleeper(born))
  expect Part.all.all(part => not footprint.cells_of(part).is_empty())
  expect Part.all.all(part => footprint.count_beyond_grid(part) == 0)
}
