import ./world { Kin }

fn herd_of(builds: [Build]) -> List<Creature> {
  builds.map(build => Creature { kin: Kin { name: "Any", hue: 0 }, build })
}

fn foxlike(tail: Percent, legs: Percent) -> Build {
  Build(part => match part {
    :tail => tail
    :legs => legs
    else => 100
  })
}

test "a wish goes to the first creature that meets all of its needs, to the point" {
  herd = herd_of([foxlike(249, 130), foxlike(250, 131), foxlike(250, 130), foxlike(300, 100)])
  expect Wish.fox.granted_by(herd[..2]) is none
  expect Wish.fox.granted_by(herd) == 2
}

test "each wish's picture would grant it, and an ordinary creature wouldn't" (wish: Wish) {
  expect wish.granted_by(herd_of([Build.ordinary(), wish.likeness()])) == 1
}
