import ./build { Build }
import ./glacier { drop_loose_ice }
import ./sleeper { Sleeper }

test "a fresh block is in one piece, and joined to the glacier" (born: Build, seed: u16) {
  var ice = freeze(Footprint(Sleeper(born)), seed)
  expect drop_loose_ice(edit ice).is_empty()
}
