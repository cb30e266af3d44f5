fn sizes(sleeper: Sleeper) -> List<Percent> { Part.all.map(part => sleeper.build.size_of(part)) }

test "nothing grows under the ice" {
  expect Sleeper(Build.ordinary()).next_morning().next_morning().build == Build.ordinary()
}

test "an early ear has all the warmth, until it has to share" {
  var sleeper = Sleeper(Build.ordinary())
  sleeper.uncover(part => part == :ears)
  expect sleeper.build.size_of(:ears) == 100
  sleeper = sleeper.next_morning()
  expect sleeper.build.size_of(:ears) == 160

  sleeper.uncover(part => part is :ears | :legs | :tail)
  expect sizes(sleeper.next_morning()) == [180, 100, 100, 100, 100, 100, 100, 120, 120]
  expect sleeper.uncovered_on(:ears) == 1 and sleeper.uncovered_on(:tail) == 2
}

test "a part stops when it's full grown, and still takes its share" {
  var sleeper = Sleeper(Build(part => if part == :ears { 490 } else { 100 }))
  sleeper.uncover(part => part is :ears | :horns)
  sleeper = sleeper.next_morning().next_morning()
  expect sizes(sleeper)[..3] == [500, 160, 100]
  for _ in 0..20 { sleeper = sleeper.next_morning() }
  expect sizes(sleeper)[..3] == [500, 300, 100]
}
