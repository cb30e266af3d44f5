import ./helpers { at, saw_line }

test "a creature joins the herd once, and its young start with its ears" {
  var world = World()
  for _ in 0..5 { world.sprinkle(at(19, 8)) }
  for _ in 0..4 { _ = world.pass_night() }
  expect world.herd.is_empty()
  while not world.dig.is_free() {
    for cell in saw_line(world.dig.ice) { world.sprinkle(cell) }
    _ = world.pass_night()
  }

  expect world.pass_night() is none
  long_eared = Build(part => if part == :ears { 300 } else { 100 })
  expect world.herd == [Creature { kin: Kin { name: "Audla", hue: 24 }, build: long_eared }]

  world.turn_to_young(0, 20)
  expect world.kin == Kin { name: "Brimri", hue: 24, generation: 2, parent: "Audla" }
  _ = world.pass_night()
  expect world.dig.sleeper.build == long_eared and not world.dig.is_free()
}

test "there are no young without a parent" {
  var world = World()
  world.turn_to_young(each(-1, 0), 7)
  expect world == World()
}

test "a stranger is close to ordinary, and held fast" {
  var world = World()
  world.turn_to_stranger(each(0..10))
  expect Part.all.all(part => 90 <= world.dig.sleeper.build.size_of(part) <= 110)
  expect world.kin.parent is none and not world.dig.is_free()
}

expect Set.of(List.filled_by(143, number => name_for(number))).size == 143
