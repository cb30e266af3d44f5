import test_tabs { BrowserTab, becomes_true, css, wait }
import ./helpers { open_on, pass_night, saved_world, store_world, text_of }
import ./rules/helpers as rule_helpers {
  Ending, fifth_evening, in_nine_nights, ninth_evening, play, saw_off, world_with_raven,
}
import ./rules/world { World }

with test_tabs

fn world_on_first_riddle() -> World {
  var world = world_with_raven()
  world.turn_to(:riddle(1))
  world
}

test "the gauges show a riddle's ranges in place of the wish, and tick those that are met" {
  set_time_limit(120s)
  var world = world_on_first_riddle()
  play(edit world, riddle_at(1).answer[..3])
  tab = open_on(world)
  expect text_of(tab, "#hour, #standing") == "Evening 4 | Riddle 1: 4 nights left"
  expect text_of(tab, "#part-ears :is(.size, .wanted)") == "260% | wants 270–300%"
  expect text_of(tab, "#part-horns :is(.size, .wanted)") == "130% | wants 140–170%"
  expect tab.attribute(css("#part-ears .range"), "style") == "left: 54%; width: 6%;"
  expect (tab.count(css(".range")), tab.count(css(".met, .goal, .needs"))) == (2, 0)
  pass_night(tab)
  expect tab.count(css(".met")) == 2
}

test "the nights run out with the last call, and the creature that's sawn off later has a plain young" {
  set_time_limit(120s)
  tab = open_on(world_on_first_riddle())
  for _ in 0..6 { pass_night(tab) }
  expect text_of(tab, "#standing") == "Riddle 1: 1 night left" and not tab.is_visible("Try again")
  pass_night(tab)
  expect text_of(tab, "#standing, #outcome") == "Riddle 1: lost | Lost: the nights ran out."
  expect tab.is_visible("Try again") and tab.count(css(".needs")) == 1

  var world = saved_world(tab)
  saw_off(edit world)
  store_world(tab, world)
  tab.click("Thaw Brimri’s young")
  expect tab.is_visible("Pasture (2)")
    and tab.count(css("#standing, #outcome, .range, .wanted")) == 0
  tab.click("Riddles")
  expect tab.has_text(css("#riddle-1"), "Unsolved")
}

test "Try again asks first if the creature is still held, and starts the riddle afresh" {
  set_time_limit(120s)
  ending = each(Ending.held, Ending.licked_free)
  tab = open_on(ninth_evening(149, ending))
  pass_night(tab)
  tab.click("Try again")
  if ending == :held {
    tab.click("Cancel")
    expect text_of(tab, "#hour") == "Evening 10"
    tab.click("Try again")
    tab.click("Leave it")
  }

  expect text_of(tab, "#hour, #standing") == "Evening 1 | Riddle 25: 9 nights left"
  expect saved_world(tab).dig == riddle_at(in_nine_nights).first_evening()
  expect tab.is_focused(css("#stage"))
}

// What the panel says is happening, at the first moment when it shows the try to be over.
fn hour_of_verdict(tab: BrowserTab) -> Text {
  expect becomes_true(
    10s,
    () => not tab.has_text(css("#standing"), "left") or tab.count(css(".over")) > 0,
  )
  text_of(tab, "#hour, #part-neck .size") + " | " + text_of(tab, "#outcome")
}

test "each way of ending shows just as the replay reaches it" {
  set_time_limit(120s)
  (neck, ending, shown) = each(
    (
      150,
      Ending.licked_free,
      "Free on day 9 | 150% | Solved in 9 nights! The raven takes 7 nights.",
    ),
    (
      144,
      Ending.grown_free,
      "Free on day 10 | 150% | Solved in 9 nights! The raven takes 7 nights.",
    ),
    (
      143,
      Ending.grown_free,
      "Free on day 10 | 149% | Lost: it walked free with the neck too small.",
    ),
    (175, Ending.grown_free, "Morning 10 | 181% | Lost: the neck grew too large."),
    (174, Ending.held, "Evening 10 | 180% | Lost: the nights ran out."),
  )

  tab = open_on(ninth_evening(neck, ending))
  tab.click("Call the cow")
  expect hour_of_verdict(tab) == shown
}

test "the list doesn't give away a win, its feather or the next riddle" {
  set_time_limit(120s)
  tab = open_on(fifth_evening())
  tab.click("Call the cow")
  tab.click("Riddles")
  wait(1s)
  expect saved_world(tab).riddling.record_of(1) == 5
  shown = "#solved-count, dialog h3, .feather, .record"
  expect text_of(tab, shown) == "You’ve solved 0 of 100. | Riddle 1 | Riddle 2 | Riddle 3"
  expect becomes_true(20s, () => tab.has_text(css("#hour"), "Free"))
  expect text_of(tab, shown)
    == "You’ve solved 1 of 100. | Riddle 1 | Feather | Record: 5 nights | Riddle 2 | Riddle 3 | Riddle 4"
  expect text_of(tab, "#outcome") == "Solved in 5 nights! That earns a feather."

  // Its ears are long enough for the first wish.
  expect tab.has_text(css(".news"), "The first hare!")
}
