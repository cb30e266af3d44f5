import json
import test_tabs { css, wait }
import ./helpers { open_game, open_on, open_on_text, open_with_ice, pass_night, salt, text_of }
import ./rules/footprint { Footprint }
import ./rules/grid { column_of, row_of }
import ./rules/helpers as rule_helpers { at, ears_in_the_sky, on_the_ears, text_with }
import ./rules/ice { Ice }
import ./rules/sleeper { Sleeper }
import ./rules/world { World }

with test_tabs

test "the list follows the ears from frozen to full grown, and the tail that shares their warmth" {
  set_time_limit(120s)
  tab = open_game()
  expect tab.texts(css("li small")) == List.filled(9, "frozen")
  salt(tab, on_the_ears)
  pass_night(tab)
  expect text_of(tab, "#part-ears :is(.size, small)") == "160% | +60 next"
  expect tab.attribute(css("#part-ears .fill"), "style") == "width: 32%;"

  salt(tab, [at(35, 17), at(35, 17), at(34, 18), at(34, 18), at(33, 19)])
  pass_night(tab)
  expect text_of(tab, ".size") == "190% | 100% | 100% | 100% | 100% | 100% | 100% | 100% | 130%"
  expect text_of(tab, ".warm small") == "+30 next | +30 next"
  for _ in 0..4 { pass_night(tab) }
  expect text_of(tab, ".warm :is(.size, small)") == "300% | full grown | 250% | +30 next"
  expect text_of(tab, "#hour") == "Evening 7"
}

test "the page doesn't give away the morning while it's still night" {
  set_time_limit(120s)
  tab = open_game()
  salt(tab, on_the_ears)
  tab.click("Call the cow")
  expect text_of(tab, "#hour") == "Night 1"
  expect text_of(tab, "#part-ears :is(.size, small)") == "100% | frozen"
  expect test_tabs.becomes_true(8s, () => tab.is_visible("Her breath grows the ears to 160%."))
  expect text_of(tab, "#hour") == "Morning 2"
  wait(2s)
  expect text_of(tab, "#hour") == "Evening 2"
}

test "a part that's a quarter clear says so, and doesn't grow" {
  belly = Footprint(World().dig.sleeper).cells_of(:belly).sorted()
  tab = open_with_ice(Ice(cell => if belly[..belly.size.ceil_div(4)].has(cell) { 0 } else { 50 }))
  pass_night(tab)
  expect text_of(tab, "#part-belly :is(.size, small)") == "100% | 25% clear"
}

test "one cell of ice gives a part a snowflake, and no other part has one" {
  tab = open_with_ice(Ice(cell => if row_of(cell) == 17 and column_of(cell) >= 36 { 1 } else { 0 }))
  expect tab.count(css(".held")) == 1 and tab.count(css("#part-tail .held")) == 1
}

test "at dawn, ears that are clear have no snowflake for the ice that they're about to grow into" {
  ears = Footprint(World().dig.sleeper).cells_of(:ears).sorted()
  tab = open_with_ice(Ice(cell => if ears.has(cell) { 0 } else { 50 }))
  tab.click("Call the cow")
  expect text_of(tab, "#hour, #part-ears :is(.size, small)") == "Morning 2 | 100% | 100% clear"
  expect tab.count(css(".held")) == 8 and tab.count(css("#part-ears .held")) == 0
}

test "ears that are pushed into the sky wake once half of all of them is clear" {
  set_time_limit(120s)
  tab = open_on(ears_in_the_sky())
  ears = "#hour, #part-ears :is(.size, small)"
  expect text_of(tab, ears) == "Evening 7 | 90% | 42% clear"
  pass_night(tab)
  expect text_of(tab, ears) == "Evening 8 | 90% | +15 next"
  pass_night(tab)
  expect text_of(tab, "#hour, :is(#part-ears, #part-horns, #part-head) .size")
    == "Evening 9 | 105% | 185% | 275%"
}

test "ears that were saved asleep in the sky open asleep, and grow after the next night" {
  set_time_limit(120s)
  var world = ears_in_the_sky()
  _ = world.pass_night()
  asleep = `{"born":{"sizes":[90,110,90,110,110,90,100,90,100]},`
    + `"build":{"sizes":[90,170,90,260,310,90,100,90,100]},`
    + `"day":8,"days_uncovered":[null,5,null,2,1,null,null,null,null]}`
  tab = open_on_text(text_with(world, "dig.sleeper", json.decode<Sleeper>(asleep)))
  expect text_of(tab, "#hour, #part-ears:not(.warm) .size") == "Evening 8 | 90%"
  pass_night(tab)
  expect text_of(tab, "#hour, #part-ears .size") == "Evening 9 | 105%"
}
