// Taking back the night, as the page offers it. rules/world.tests has the rule itself.
import test_tabs { BrowserTab, becomes_true, css, wait }
import ./helpers {
  color_of, has_raven, open_game, open_last_evening, open_on, open_on_text, pass_night, pink, salt,
  saved_world, store_world, text_of, watch_first_riddle, white,
}
import ./rules/book { riddle_at }
import ./rules/helpers as rule_helpers {
  at, on_the_ears, play, saved_before_taking_back, world_with_raven,
}
import ./rules/world { World }

with test_tabs

const take_back = "Take back the night"

fn evening_in(tab: BrowserTab) -> Text {
  text_of(tab, "#hour, #salt-left, #part-ears :is(.size, small)")
}

// A young was given five pinches on its second evening, and is now on its third.
fn evening_after_salting() -> World {
  var world = world_with_raven()
  world.turn_to(:young(0), seed: 7)
  play(edit world, [[], on_the_ears])
  world
}

test "the first night is taken back with its pinches laid, to be called again or changed" {
  set_time_limit(180s)
  tab = open_game()
  tab.press("b")
  expect tab.is_disabled(take_back) and tab.stored(:local, "world") is none
  salt(tab, on_the_ears)
  evening = saved_world(tab)
  pass_night(tab)
  morning = saved_world(tab)
  expect evening_in(tab) == "Evening 2 | 16 pinches | 160% | +60 next"
  expect color_of(tab, 9, 7) != pink and color_of(tab, 21, 9) != white

  tab.click(take_back)
  expect evening_in(tab) == "Evening 1 | 11 pinches | 100% | frozen"
  expect color_of(tab, 9, 7) == pink and color_of(tab, 21, 9) == white
  expect saved_world(tab) == evening and evening.dig.ice == World().dig.ice

  for key in ["c", "s"] { tab.press(key) }
  expect evening_in(tab) == "Evening 2 | 16 pinches | 160% | +60 next"
    and saved_world(tab) == morning
  tab.press("b")
  for _ in 0..5 { tab.click("Undo") }
  pass_night(tab)
  expect evening_in(tab) == "Evening 2 | 16 pinches | 100% | frozen"
}

test "only the latest night is taken back, and the pinches laid since are dropped" {
  set_time_limit(120s)
  tab = open_game()
  salt(tab, on_the_ears)
  for _ in 0..3 { pass_night(tab) }
  tab.press("u")
  expect evening_in(tab) == "Evening 4 | 16 pinches | 280% | +20 next" and tab.is_disabled("Undo")
  salt(tab, [at(45, 10), at(45, 20), at(45, 30)])
  for _ in 0..2 {
    tab.press("b")
    expect evening_in(tab) == "Evening 3 | 16 pinches | 220% | +60 next"
      and tab.is_disabled(take_back)
  }
}

test "a night isn't offered until it has been shown, and nor is the one before it" {
  set_time_limit(120s)
  tab = open_on(evening_after_salting())
  tab.click("Call the cow")
  tab.press("b")
  expect tab.is_disabled(take_back) and saved_world(tab).dig.sleeper.day == 4
  expect becomes_true(10s, () => not tab.is_disabled(take_back))
  expect text_of(tab, "#hour") == "Evening 4"
}

test "taking back the night that lost a try opens it again" {
  set_time_limit(120s)
  tab = open_on(world_with_raven())
  tab.click("Riddles")
  tab.click("Start riddle 1")
  salt(tab, riddle_at(1).answer[0])
  for _ in 0..4 { pass_night(tab) }
  shown = "#hour, #standing, #part-ears .size"
  expect text_of(tab, shown) == "Evening 5 | Riddle 1: lost | 310%" and tab.is_visible("Try again")
  tab.click(take_back)
  expect text_of(tab, shown) == "Evening 4 | Riddle 1: 4 nights left | 290%"
  expect not tab.is_visible("Try again")
}

test "taking back the night that solved a riddle opens the try, and keeps the record" {
  set_time_limit(120s)
  var world = world_with_raven()
  world.turn_to(:riddle(1))
  play(edit world, riddle_at(1).answer)
  tab = open_on(world)
  tab.click(take_back)
  expect text_of(tab, "#hour, #standing") == "Evening 5 | Riddle 1: 3 nights left"
  expect tab.is_visible("Pasture (1)")
  tab.click("Riddles")
  expect text_of(tab, "dialog h3, .feather, .record")
    == "Riddle 1 | Feather | Record: 5 nights | Riddle 2 | Riddle 3 | Riddle 4"
}

test "a creature goes back into the ice, and its young, its wish and the raven go with it" {
  set_time_limit(180s)
  tab = open_last_evening()
  (evening, panel) = (saved_world(tab), text_of(tab, "aside"))
  pass_night(tab)
  expect text_of(tab, "aside footer button") == "Pasture (1) | Wishes (1/8) | Riddles"
  (moon, young) = (color_of(tab, 45, -16), color_of(tab, 58, 29))
  expect moon.r > 200 and young.r > young.b and has_raven(tab)

  tab.click(take_back)
  expect text_of(tab, "aside footer button") == "Pasture (0) | Wishes (0/8)"
  expect text_of(tab, "aside") == panel and saved_world(tab).dig == evening.dig

  // The morning's light takes a moment to fade.
  wait(1s)
  (sky, glacier) = (color_of(tab, 45, -16), color_of(tab, 58, 29))
  expect sky.r < 100 and glacier.b > glacier.r and not has_raven(tab)

  pass_night(tab)
  tab.click("Pasture (1)")
  expect text_of(tab, "dialog li :is(h3, p)") == "Audla | Ears 300%"
  tab.click("Thaw its young: Audla")
  tab.press("b")
  expect tab.is_disabled(take_back) and text_of(tab, "#hour, #sleeper h2") == "Evening 1 | Brimri"
}

test "a wish that an earlier creature had granted stays" {
  set_time_limit(120s)
  var world = world_with_raven()
  for _ in 0..2 {
    world.turn_to(:riddle(1))
    play(edit world, riddle_at(1).answer)
  }

  tab = open_on(world)
  tab.click(take_back)
  expect text_of(tab, "aside footer button") == "Pasture (2) | Wishes (1/8) | Riddles"
}

test "the offer outlasts a reload, and two tabs share it" {
  set_time_limit(120s)
  tab = open_on(evening_after_salting())
  tab.reload()
  other = open_game()
  expect not tab.is_disabled(take_back) and not other.is_disabled(take_back)
  other.click(take_back)
  for each_tab in [tab, other] {
    expect evening_in(each_tab) == "Evening 2 | 11 pinches | 100% | frozen"
    expect each_tab.is_disabled(take_back)
  }
}

test "a tab that's still showing a night stops when another takes it back" {
  set_time_limit(120s)
  (tab, other) = (open_last_evening(), open_game())
  panel = text_of(tab, "aside")
  tab.click("Call the cow")
  other.click(take_back)
  wait(1s)
  expect text_of(tab, "aside") == panel
}

test "a tab that hasn't heard that the offer has ended takes nothing back" {
  set_time_limit(120s)
  var world = world_with_raven()
  tab = open_on(world)
  if each(true, false) { world.take_back_night() } else { world.turn_to(:young(0), seed: 7) }
  world.sprinkle(at(52, 20))
  store_world(tab, world, is_heard: false)
  tab.click(take_back)
  expect saved_world(tab) == world and tab.is_disabled(take_back)
}

test "a world that was saved before a night could be taken back offers none, until the cow is called" {
  set_time_limit(120s)
  var world = evening_after_salting()
  world.sprinkle(at(45, 20))
  tab = open_on_text(saved_before_taking_back(world))
  expect text_of(tab, "#hour, #salt-left") == "Evening 3 | 15 pinches"
  expect tab.is_visible("Pasture (1)") and tab.is_disabled(take_back)
  pass_night(tab)
  tab.click(take_back)
  expect text_of(tab, "#hour, #salt-left") == "Evening 3 | 15 pinches"
  expect saved_world(tab).dig == world.dig
}

test "B does nothing while the raven is watched, and the offer is there afterward" {
  set_time_limit(120s)
  tab = open_on(evening_after_salting())
  watch_first_riddle(tab)
  for key in ["b", "c", "s", "b"] { tab.press(key) }
  expect text_of(tab, "#hour") == "Evening 2" and not tab.is_visible(take_back)
  tab.press("escape")
  expect saved_world(tab) == evening_after_salting() and not tab.is_disabled(take_back)
}

test "on a phone, the button is on the first screen and takes a tap" {
  set_time_limit(120s)
  (world, hour) = each((evening_after_salting(), "Evening 2"), (world_with_raven(), "Evening 3"))
  tab = open_on(world)
  tab.resize(380, 720)
  button = tab.bounding_box(take_back)
  expect button.y + button.height < 720.0 and not tab.overflows_horizontally(css("html"))
  tab.tap(take_back)
  expect text_of(tab, "#hour") == hour
}

test "the help explains taking back the night, and gives its key" {
  tab = open_game()
  tab.click("How it goes")
  expect tab.texts(css("dialog p b"))[4] == "Taking back the night."
  expect tab.has_text(css("dialog dl"), take_back)
}
