import ./helpers { at }

test "an ordinary sleeper has its parts where you'd look for them" {
  footprint = Footprint(Sleeper(Build.ordinary()))
  expect footprint.parts_at(at(25, 20)) == [:belly]
  expect footprint.parts_at(at(18, 25)) == [:legs] and footprint.parts_at(at(30, 25)) == [:legs]
  expect footprint.parts_at(at(33, 19)) == [:tail]
  expect footprint.parts_at(at(24, 26)).is_empty()
}

test "a sleeper never grows into the glacier or the ground" (born: Build, grown: List<Part>) {
  bed = bed_for(born)
  build = Build(part => if grown.has(part) { full_size(born, part) } else { born.size_of(part) })
  corner = bed.origin + figure_of(build, frozen_pose).bounds().high * bed.scale
  expect corner.x < block_width - cell_size and corner.y < block_height
}

test "every part of any newborn touches some cell" (born: Build) {
  footprint = Footprint(Sleeper(born))
  expect Part.all.all(part => not footprint.cells_of(part).is_empty())
}
