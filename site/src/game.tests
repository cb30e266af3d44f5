import test_tabs { becomes_true, css, wait }
import ./helpers { open_game, open_last_evening, salt, saved_world, store_world, text_of }
import ./rules/helpers as rule_helpers { at, on_the_ears, saw_off, text_with }

with test_tabs

test "salt outlasts a reload, and a reload in the night neither loses it nor repeats it" {
  tab = open_game()
  salt(tab, on_the_ears)
  tab.reload()
  expect text_of(tab, "#salt-left") == "11 pinches"
  tab.click("Call the cow")
  tab.reload()
  expect text_of(tab, "#hour, #salt-left, #part-ears .size") == "Evening 2 | 16 pinches | 160%"
}

test "two tabs share one evening's salt, and one stops its replay when the other moves on" {
  set_time_limit(120s)
  (first, second) = (open_game(), open_game())
  salt(first, [at(45, 10)])
  salt(second, [at(45, 20)])
  expect text_of(first, "#salt-left") == "14 pinches"

  first.click("Call the cow")
  expect text_of(first, "#hour") == "Night 1" and text_of(second, "#hour") == "Evening 2"
  salt(second, [at(45, 30)])
  wait(1s)
  expect text_of(first, "#hour, #salt-left") == "Evening 2 | 15 pinches"
}

test "a save in which a frozen part has grown is refused, and the world starts afresh" {
  tab = open_game()
  salt(tab, [at(45, 10)])
  tab.store(:local, "world", text_with(saved_world(tab), "dig.sleeper.build.sizes.0", 200))
  tab.reload()
  expect text_of(tab, "#salt-left, #part-ears .size") == "16 pinches | 100%"
}

test "the player is told when the saved world can't be read, and its text is kept" {
  set_time_limit(120s)
  tab = open_game()
  salt(tab, [at(45, 10)])
  expect tab.count(css("#unreadable")) == 0
  text = tab.stored(:local, "world") else panic("nothing was saved")
  tab.store(:local, "world", text[..text.size / 2])
  tab.reload()
  expect tab.is_visible(css("#unreadable"))
  salt(tab, [at(45, 10)])
  expect tab.stored(:local, "world.unread") == text[..text.size / 2]
}

test "the page stands up to random clicks, keys and reloads" {
  set_time_limit(180s)
  open_last_evening().run_random_steps(40)
}

test "a night plays to its end in a tab that hadn't yet heard of another tab's evening" {
  set_time_limit(120s)
  tab = open_game()
  var newer = World()
  _ = newer.pass_night()
  newer.sprinkle(at(9, 7))
  store_world(tab, newer, is_heard: false)
  tab.click("Call the cow")
  at_first = text_of(tab, "#hour")
  wait(5s)
  expect (at_first, text_of(tab, "#hour")) == ("Night 2", "Evening 3")
}

test "whatever a tab has missed, its next move leaves it showing the saved world" {
  set_time_limit(120s)
  var newer = World()
  match each("salt", "stranger", "freed") {
    "salt" => newer.sprinkle(at(45, 10))
    "stranger" => newer.turn_to(:stranger, seed: 3)
    else => saw_off(edit newer)
  }

  tab = open_game()
  store_world(tab, newer, is_heard: false)
  tab.focus(css("#stage"))
  tab.press(each("space", "u", "c"))
  expect becomes_true(10s, () => not tab.is_visible("Skip"))
  shown = text_of(tab, "aside")
  tab.reload()
  expect shown == text_of(tab, "aside")
}
