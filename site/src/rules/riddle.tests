import json
import ./helpers { grown_toward }
import ./ice { Ice }

// Ears 170–200% and Tail 250–280%, in 9 nights.
fn supposed() -> Riddle {
  Riddle {
    born: Build.ordinary(),
    seed: 1,
    hue: 0,
    ranges: [Range { part: :ears, low: 170 }, Range { part: :tail, low: 250 }],
    answer: List.filled(7, []),
  }
}

fn shaped(ears: Percent, tail: Percent) -> Build {
  Build(part => match part {
    :ears => ears
    :tail => tail
    else => 100
  })
}

fn dig_with(ears: Percent, tail: Percent, is_free: Bool) -> Dig {
  ice = json.encode(Ice(_ => if is_free { 0 } else { 50 }))
  sleeper = json.encode(grown_toward(Build.ordinary(), shaped(ears, tail)))
  json.decode<Dig>(`{"ice":` + ice + `,"sleeper":` + sleeper + `,"tongue":0,"pinches":[]}`)
}

fn freed(ears: Percent, tail: Percent) -> Dig { dig_with(ears, tail, true) }

fn held(ears: Percent, tail: Percent) -> Dig { dig_with(ears, tail, false) }

test "both ends of a range count, and so does the last night" {
  expect supposed().judge(freed(each(170, 200), each(250, 280)), 9) == :solved(9)
}

test "a part that's one point short loses only as the creature walks free" {
  expect supposed().judge(held(169, 280), 8) == :open
  expect supposed().judge(freed(169, 280), each(8, 9)) == :too_small(:ears)
  expect supposed().judge(freed(170, 249), 9) == :too_small(:tail)
}

test "a part that's one point over loses at once, whatever else has happened" {
  expect supposed().judge(dig_with(201, each(100, 280), each(true, false)), each(3, 9))
    == :overgrown(:ears)
  expect supposed().judge(held(200, 281), 3) == :overgrown(:tail)
}

test "the nights run out as the last one ends, and a tenth solves nothing" {
  expect supposed().judge(held(170, 280), 8) == :open
  expect supposed().judge(held(170, 280), 9) == :out_of_nights
  expect supposed().judge(freed(170, 280), 10) == :out_of_nights
}

expect supposed().limit() == 9
expect supposed().earns_feather(7) and not supposed().earns_feather(8)
expect supposed().likeness() == shaped(185, 265)
