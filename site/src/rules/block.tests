import ./build { Build }
import ./glacier { drop_loose_ice }
import ./hold { is_held }
import ./sleeper { Sleeper }

test "a fresh block is in one piece, and joined to the glacier" (born: Build, seed: u32) {
  footprint = Footprint(Sleeper(born))
  var ice = freeze(footprint, seed)
  expect drop_loose_ice(edit ice).is_empty()
  expect is_held(ice, footprint)
}
