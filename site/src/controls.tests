import test_tabs { css, wait }
import ./helpers { click_at, color_of, open_game, point_to, salt, text_of, white, x_of, y_of }
import ./rules/helpers as rule_helpers { at }

with test_tabs

test "a pinch lands under the pointer, and Undo takes it back" {
  tab = open_game()
  expect tab.is_disabled("Undo")
  salt(tab, [at(45, 20), at(45, 30)])
  expect text_of(tab, "#salt-left") == "14 pinches"
  tab.click("Undo")
  expect text_of(tab, "#salt-left") == "15 pinches"
  expect color_of(tab, 45, 20) == white and color_of(tab, 45, 30) != white
}

test "a drag leaves a pinch every two cells, until it's let go" {
  tab = open_game()
  point_to(tab, 40, 20)
  tab.pointer_down()
  for column in 41..=46 { point_to(tab, column, 20) }
  tab.pointer_up()
  point_to(tab, 50, 20)
  expect text_of(tab, "#salt-left") == "12 pinches"
}

test "a touch that's interrupted pours no more" {
  tab = open_game()
  tab.finger_down(css("#stage"), x_of(40), y_of(20))
  tab.cancel_touch()
  point_to(tab, 46, 20)
  expect text_of(tab, "#salt-left") == "15 pinches"
}

test "no salt is spent on the sky, on the cow or during the night" {
  tab = open_game()
  click_at(tab, 0, 0)
  click_at(tab, -10, -5)
  expect text_of(tab, "#salt-left") == "16 pinches"
  tab.click("Call the cow")
  expect tab.is_disabled("Call the cow")
  salt(tab, [at(45, 20)])
  wait(2s)
  expect text_of(tab, "#salt-left") == "16 pinches"
}

test "an evening can be played from the keyboard" {
  set_time_limit(120s)
  tab = open_game()
  tab.focus(css("#stage"))
  for _ in 0..10 { tab.press("right") }
  tab.press("down")
  expect text_of(tab, "#under-hand") == "Ice over the ears"
  for _ in 0..6 { tab.press("space") }
  tab.press("u")
  expect text_of(tab, "#salt-left") == "11 pinches"
  for key in ["c", "c", "s"] { tab.press(key) }
  expect text_of(tab, "#hour, #part-ears .size") == "Evening 2 | 160%"
  expect text_of(tab, "#under-hand") == "No ice"
  tab.press("?")
  expect text_of(tab, "dialog h2") == "How it goes"
}

test "on a phone, the ice and the button fit the screen, and a finger salts where it lands" {
  tab = open_game()
  tab.resize(380, 720)
  expect not tab.overflows_horizontally(css("html"))
  button = tab.bounding_box("Call the cow")
  expect button.y + button.height < 720.0

  // The scene is at about half size, and this is the middle of the cell at (45, 20).
  tab.finger_down(css("#stage"), 308.0, 262.0)
  tab.finger_up()
  wait(300ms)
  expect tab.color_at(css("#stage"), 308.0, 262.0).r > 220
}
