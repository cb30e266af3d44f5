import test_tabs { TestColor, becomes_true, css, wait }
import ./helpers {
  coat, color_of, open_game, open_with_ice, pass_night, pink, salt, text_of, x_of, y_of,
}
import ./rules/grid { column_of, row_of }
import ./rules/helpers as rule_helpers { at, on_the_ears }
import ./rules/ice { Ice }

with test_tabs

test "the first screen shows a warm-colored sleeper in blue ice" {
  tab = open_game()
  (belly, ice) = (color_of(tab, 25, 21), color_of(tab, 48, 21))
  expect belly.r > belly.b and belly != coat and ice.b > ice.r + 50
}

test "her tongue goes to the salt, and licks the ice there away" {
  set_time_limit(120s)
  tab = open_game()
  salt(tab, List.filled(8, at(25, 21)))
  tab.click("Call the cow")
  wait(1800ms)
  tongue = color_of(tab, 25, 21)
  expect tongue.r > 180 and tongue.b > tongue.g
  wait(6s)
  expect not tab.is_disabled("Call the cow")
  expect color_of(tab, 24, 20) == coat
}

test "ears that are uncovered early grow right out of the block" {
  set_time_limit(120s)
  tab = open_game()
  salt(tab, on_the_ears)
  expect color_of(tab, 23, 0).b > 130
  for _ in 0..4 { pass_night(tab) }

  // The far ear is hsl(24 52% 44%).
  expect color_of(tab, 23, 0) == TestColor { r: 171, g: 101, b: 54, a: 255 }
}

test "the pink mark is where her tongue last licked" {
  tab = open_game()
  expect color_of(tab, 9, 7) == pink

  // This is so low that its brine drips off, and doesn't lead her any further.
  salt(tab, [at(45, 36)])
  pass_night(tab)
  expect color_of(tab, 45, 36) == pink and color_of(tab, 9, 7) != pink
}

test "the last bridge to the glacier has a yellow ring" {
  tab = open_with_ice(Ice(cell => if column_of(cell) == 45 and row_of(cell) != 30 {
    0
  } else {
    50
  }))

  wait(300ms)
  yellow = TestColor { r: 255, g: 228, b: 92, a: 255 }
  expect [3.0, 4.0, 5.0].any(out => tab.color_at(css("#stage"), x_of(45) + out, y_of(30)) == yellow)
}

test "README.md's first evening goes just as it says" {
  set_time_limit(120s)
  tab = open_game()
  expect text_of(tab, "#hour, #salt-left, #sleeper h2") == "Evening 1 | 16 pinches | Audla"
  tab.press("tab")
  expect tab.is_focused(css("#stage"))
  for _ in 0..10 { tab.press("right") }
  tab.press("down")

  // The ring is two and a half cells from the hand.
  wait(300ms)
  expect tab.color_at(css("#stage"), x_of(19) + 30.0, y_of(8)).r > 245
  expect text_of(tab, "#under-hand") == "Ice over the ears"
  for _ in 0..5 { tab.press("space") }
  expect text_of(tab, "#salt-left") == "11 pinches"
  tab.press("c")
  expect text_of(tab, "#hour") == "Night 1"
  expect becomes_true(8s, () => tab.is_visible("Her breath grows the ears to 160%."))
  expect text_of(tab, "#hour") == "Morning 2"
  wait(2s)
  expect text_of(tab, "#hour, #salt-left, #part-ears :is(.size, small)")
    == "Evening 2 | 16 pinches | 160% | +60 next"
  expect tab.texts(css(".size"))[1..] == List.filled(8, "100%")
}
