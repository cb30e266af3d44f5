import test_tabs { css }
import ./helpers {
  has_raven, open_game, open_last_evening, open_on, open_on_text, pass_night, salt, saved_world,
  store_world, text_of,
}
import ./rules/helpers as rule_helpers {
  at, ninth_evening, on_the_ears, play, saved_before_riddles, saw_off, solve, world_at,
  world_with_raven, world_with_records,
}

with test_tabs

test "the raven comes with three riddles, once the first creature is seen to walk free" {
  set_time_limit(120s)
  tab = open_last_evening()
  tab.click("Call the cow")
  expect not has_raven(tab) and not tab.is_visible("Riddles")
  tab.click("Skip")
  expect has_raven(tab)
  tab.click("Riddles")
  expect text_of(tab, "dialog h3") == "Riddle 1 | Riddle 2 | Riddle 3"
  expect text_of(tab, "#riddle-1 small")
    == "Ears 270–300% | Horns 140–170% | Limit: 7 nights | Unsolved"
  expect tab.count(css("dialog canvas")) == 3
}

test "solving riddle 2 lists a fourth, and the try and its record outlast a reload and reach another tab" {
  set_time_limit(360s)
  tab = open_on(world_with_raven())
  tab.click("Riddles")
  tab.click("Start riddle 2")
  answer = riddle_at(2).answer
  for pinches in answer[..4] {
    salt(tab, pinches)
    pass_night(tab)
  }

  tab.reload()
  salt(tab, answer[4])
  other = open_game()
  other.click("Riddles")
  pass_night(tab)
  tab.reload()
  tab.click("Riddles")
  for each_tab in [tab, other] {
    expect text_of(each_tab, "dialog h3") == "Riddle 1 | Riddle 2 | Riddle 3 | Riddle 4"
    expect text_of(each_tab, "#solved-count, .feather, .record")
      == "You’ve solved 1 of 100. | Feather | Record: 5 nights"
  }
}

test "the list closes when another tab takes back the night that brought the raven" {
  set_time_limit(120s)
  (tab, other) = (open_on(world_with_raven()), open_game())
  tab.click("Riddles")
  expect tab.count(css("dialog")) == 1
  other.click("Take back the night")
  expect tab.count(css("dialog, #riddles")) == 0
  pass_night(other)
  expect tab.count(css("dialog")) == 0 and tab.is_visible("Riddles")
}

test "a feather is for no more nights than the raven's" {
  tab = open_on(world_with_records([(1, 6), (2, 5), (3, 3)]))
  tab.click("Riddles")
  expect text_of(tab, ".feather, .record")
    == "Record: 6 nights | Feather | Record: 5 nights | Feather | Record: 3 nights"
  expect tab.is_focused("Start riddle 4")
}

test "starting a riddle asks before it replaces a dig that has begun" {
  set_time_limit(120s)
  tab = open_on(world_with_raven())
  tab.click("Thaw a stranger")
  salt(tab, [at(45, 20)])
  before = saved_world(tab)
  tab.click("Riddles")
  tab.click("Start riddle 3")
  expect tab.is_visible("Leave Brimri in the ice?")
  tab.click("Cancel")
  expect saved_world(tab) == before
  tab.click("Start riddle 3")
  tab.click("Leave it")
  expect saved_world(tab).dig == riddle_at(3).first_evening() and tab.count(css("dialog")) == 0
}

test "the longest list opens at the riddle that's left" {
  set_time_limit(120s)
  tab = open_on(world_at(100))
  tab.click("Riddles")
  expect tab.count(css("dialog li")) == 100 and tab.is_focused("Start riddle 100")
}

test "the panel has room for the button, on a wide screen and a phone, and a long list can be closed" {
  set_time_limit(120s)
  tab = open_on(world_at(12))
  expect not tab.overflows_horizontally(css("aside"))
  tab.resize(320, 640)
  expect not tab.overflows_horizontally(css("html"))
  tab.click("Riddles")
  expect 0.0 < tab.bounding_box("Close").y < 100.0 and not tab.overflows_horizontally(css("dialog"))
}

test "the line under the list's heading can be read whole, on a wide screen and a phone" {
  set_time_limit(120s)
  tab = open_on(world_with_raven())
  (width, height) = each((1400, 900), (380, 720), (320, 480), (740, 360))
  tab.resize(width, height)
  tab.click("Riddles")
  expect text_of(tab, "dialog header p")
    == "Grow this very shape, in so many nights. You’ve solved 0 of 100."

  // Nothing is drawn over the header, so the line only has to be inside it and clear of the rest.
  (header, line) =
    (tab.bounding_box(css("dialog header")), tab.bounding_box(css("dialog header p")))
  (close, start) = (tab.bounding_box("Close"), tab.bounding_box("Start riddle 1"))
  expect tab.bounding_box(css("dialog")).y <= header.y and close.y + close.height <= line.y
  expect line.y + line.height <= header.y + header.height <= start.y
  expect not tab.overflows_horizontally(css("dialog"))
}

test "the help explains the riddles, and watching the raven" {
  tab = open_game()
  tab.click("How it goes")
  expect tab.texts(css("dialog p b"))[5..] == ["Riddles.", "Watching the raven."]
  expect tab.has_text(css("dialog dl"), "Stop watching the raven")
}

test "a world that was saved before there were riddles opens as it was, and lists three" {
  set_time_limit(120s)
  var world = world_with_raven()
  world.turn_to(:young(0), seed: 7)
  saw_off(edit world)
  world.turn_to(:young(1), seed: 7)
  play(edit world, [on_the_ears])
  tab = open_on_text(saved_before_riddles(world))
  expect text_of(tab, "#hour, #sleeper h2, #part-ears .size") == "Evening 2 | Hulka | 160%"
  expect tab.is_visible("Pasture (2)") and tab.count(css("#unreadable, #standing")) == 0
  tab.click("Riddles")
  expect text_of(tab, "dialog :is(h3, small:last-child)")
    == "Riddle 1 | Unsolved | Riddle 2 | Unsolved | Riddle 3 | Unsolved"
}

test "a tab that hasn't heard of a record doesn't lose it, whatever its next move" {
  set_time_limit(120s)
  var world = world_with_raven()
  world.turn_to(:riddle(1))
  tab = open_on(world)
  solve(edit world, 1)
  store_world(tab, world, is_heard: false)
  if each(true, false) {
    tab.click("Call the cow")
  } else {
    tab.click("Riddles")
    tab.click("Start riddle 2")
  }

  expect saved_world(tab).riddling.record_of(1) == 5 and saved_world(tab).herd.size == 2
}

test "the riddles stand up to random clicks, keys and reloads, and keep their records" {
  set_time_limit(180s)
  tab = open_on(ninth_evening(150, :licked_free))
  tab.click("Riddles")
  if each(true, false) { tab.click("Watch the raven: riddle 25") }
  tab.run_random_steps(30)
  riddling = saved_world(tab).riddling
  expect every number in 1..25 { riddling.record_of(number) is not none }
}
