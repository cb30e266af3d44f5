import ./build { Part }
import ./glacier { drop_loose_ice }
import ./sleeper { full_size }

test "there are a hundred riddles, each with its own sleeper, block and ranges" {
  expect riddles.size == 100
  expect Set.of(riddles.map(riddle => json.encode(riddle.born))).size == 100
  expect Set.of(riddles.map(riddle => json.encode(riddle.first_evening().ice))).size == 100
  expect Set.of(riddles.map(riddle => riddle.ranges)).size == 100
}

test "a riddle names two, three or four parts, and from 41 some part starts large" {
  number = each(1..=100)
  riddle = riddle_at(number)
  named = if number <= 10 { 2 } else if number <= 40 { 3 } else { 4 }
  expect riddle.ranges.size == named and Set.of(riddle.ranges.map(it => it.part)).size == named
  expect riddle.ranges.all(range => range.high() == range.low + 30 and range.high() <= 500)
  expect riddle.ranges.all(range => range.is_met_by(riddle.likeness()))
  expect number < 41 or Part.all.any(part => riddle.born.size_of(part) >= 200)
  expect riddle.answer.size <= 12 and riddle.limit() == riddle.answer.size + 2
}

// Parts that wake together get the same warmth ever after, and each grows until it's full.
test "two of a riddle's parts must grow, and no equal warmth puts both in range" {
  riddle = riddle_at(each(1..=100))
  born = riddle.born
  growing = riddle.ranges.filter(range => range.low > born.size_of(range.part))
  expect any one in growing {
    any other in growing {
      one.part != other.part and every warmth in 0..=500 {
        any range in [one, other] {
          size = min(born.size_of(range.part) + warmth, full_size(born, range.part))
          size < range.low or size > range.low + 30
        }
      }
    }
  }
}

test "each block is in one piece, and the raven's answer frees the creature that's wanted" {
  set_time_limit(120s)
  riddle = riddle_at(each(1..=100))
  var dig = riddle.first_evening(), ice = copy dig.ice
  expect drop_loose_ice(edit ice).is_empty()
  for pinches in riddle.answer {
    expect not dig.is_free()
    for cell in pinches { dig.sprinkle(cell) }
    expect dig.pinches == pinches
    _ = dig.pass_night()
  }

  expect dig.is_free() and riddle.ranges.all(range => range.is_met_by(dig.sleeper.build))
}
