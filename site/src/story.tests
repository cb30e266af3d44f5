import test_tabs { BrowserTab, TestColor, becomes_true, css, wait }
import ./helpers {
  open_game, open_on, open_with_ice, pass_night, salt, text_of, watch_first_riddle,
}
import ./rules/footprint { Footprint }
import ./rules/helpers as rule_helpers { on_the_ears, world_with_raven }
import ./rules/ice { Ice }
import ./rules/world { World }

with test_tabs

// Whether the picture has the words "Try five pinches on its ears", and the arrow below them.
fn hint_in(tab: BrowserTab) -> (Bool, Bool) {
  wait(300ms)
  cream = TestColor { r: 255, g: 243, b: 220, a: 255 }
  across_the_words = List.filled_by(40, step => 730.0 + F64(step))
  (
    across_the_words.any(x => tab.color_at(css("#stage"), x, 212.0) == cream),
    tab.color_at(css("#stage"), 648.0, 299.0) == cream,
  )
}

fn advice_begins(tab: BrowserTab, words: Str) -> Bool {
  text_of(tab, "#narration").starts_with(words)
}

test "the hint and the first advice go with the first night, and come back with it" {
  set_time_limit(120s)
  tab = open_game()
  expect hint_in(tab) == (true, true) and advice_begins(tab, "Tap or drag on the ice")
  pass_night(tab)
  expect text_of(tab, "#hour") == "Evening 2" and hint_in(tab) == (false, false)
  expect advice_begins(tab, "A part starts to grow once half of it is clear.")
  tab.click("Take back the night")
  expect hint_in(tab) == (true, true) and advice_begins(tab, "Tap or drag on the ice")
}

test "there's no hint on a first evening once the herd has a creature, nor on the raven's" {
  set_time_limit(120s)
  tab = open_on(world_with_raven())
  tab.click("Thaw a stranger")
  expect text_of(tab, "#hour") == "Evening 1" and hint_in(tab) == (false, false)
  watch_first_riddle(tab)
  expect text_of(tab, "#hour") == "Evening 1" and hint_in(tab) == (false, false)
}

test "once a part is uncovered, the advice says how to free the creature" {
  set_time_limit(120s)
  tab = open_game()
  pass_night(tab)
  salt(tab, on_the_ears)
  pass_night(tab)
  expect text_of(tab, "#hour, #salt-left, #part-ears .size") == "Evening 3 | 16 pinches | 160%"
  expect advice_begins(tab, "To free it, lick every part clear.")
}

test "the morning names three parts that grow, and only counts four" {
  set_time_limit(120s)
  (uncovered, words, sizes) = each<(List<Part>, Text, Text)>(
    (
      [:ears, :wings, :tail],
      "Her breath grows the ears to 120%, the wings to 120% and the tail to 120%.",
      "120% | 100% | 100% | 100% | 100% | 120% | 100% | 100% | 120%",
    ),
    (
      [:ears, :wings, :legs, :tail],
      "Her breath grows 4 parts a little, since they share its warmth.",
      "115% | 100% | 100% | 100% | 100% | 115% | 100% | 115% | 115%",
    ),
  )

  footprint = Footprint(World().dig.sleeper)
  clear = uncovered.flat_map(part => footprint.cells_of(part))
  tab = open_with_ice(Ice(cell => if clear.has(cell) { 0 } else { 50 }))
  tab.click("Call the cow")
  expect becomes_true(5s, () => tab.is_visible(words))
  expect text_of(tab, ".size") == sizes
}
