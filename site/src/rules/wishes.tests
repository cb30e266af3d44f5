import ./footprint { Footprint }
import ./grid { distance_squared }
import ./helpers { saw_off }
import ./kin { Kin }
import ./world { World }

fn herd_of(builds: [Build]) -> List<Creature> {
  builds.map(build => Creature { kin: Kin { name: "Any", hue: 0 }, build })
}

fn foxlike(tail: Percent, legs: Percent) -> Build {
  Build(part => match part {
    :tail => tail
    :legs => legs
    else => 100
  })
}

test "a wish goes to the first creature that meets all of its needs, to the point" {
  herd = herd_of([foxlike(249, 130), foxlike(250, 131), foxlike(250, 130), foxlike(300, 100)])
  expect Wish.fox.granted_by(herd[..2]) is none
  expect Wish.fox.granted_by(herd) == 2
}

test "each wish's picture would grant it, and an ordinary creature wouldn't" (wish: Wish) {
  expect wish.granted_by(herd_of([Build.ordinary(), wish.likeness()])) == 1
}

// Bares the parts that have to be large, waits for them to grow, and then saws the block off.
fn raise_for(edit world: World, wish: Wish) {
  wanted = wish.needs().filter(need => not need.is_limit).map(need => need.part)
  for _ in 0..14 {
    footprint = Footprint(world.dig.sleeper)
    avoided =
      wish.needs().filter(need => need.is_limit).flat_map(need => footprint.cells_of(need.part))
    for part in wanted.filter(part => not world.dig.sleeper.is_uncovered(part)) {
      // As a player would, it keeps its salt away from the parts that have to stay small.
      safest = footprint.cells_of(part)
        .filter(cell => world.dig.ice.covers(cell))
        .sorted_by(cell => -(avoided.map(other => distance_squared(cell, other)).min() else 0))
      for cell in safest[..min(safest.size, 3)] { world.sprinkle(cell) }
    }

    _ = world.pass_night()
  }

  saw_off(edit world)
}

test "every wish can be granted by play, within two generations" {
  set_time_limit(120s)
  wish = Wish.all[each(0..Wish.all.size)]
  var world = World()
  raise_for(edit world, wish)
  if wish is :elephant | :dragon {
    expect wish.granted_by(world.herd) is none
    world.turn_to(:young(0), seed: 2)
    raise_for(edit world, wish)
  }

  expect wish.granted_by(world.herd) is not none
}
