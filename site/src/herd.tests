import test_tabs { BoundingBox, BrowserTab, TestColor, becomes_true, css, wait }
import ./helpers {
  coat, color_of, open_game, open_last_evening, open_on, pass_night, salt, saved_world, store_world,
  text_of, watch_first_riddle,
}
import ./rules/build { Build }
import ./rules/helpers as rule_helpers { at, fifth_evening, ninth_evening, with_field }
import ./rules/kin { Creature, Kin }
import ./rules/world { World }

with test_tabs

fn has_in_pasture(tab: BrowserTab, color: TestColor) -> Bool {
  wait(300ms)
  List
    .filled_by(43, step => 25.0 * F64(step))
    .any(x => tab.color_at(css("#stage"), x, 848.0) == color)
}

test "a freed creature leaves the ice for the pasture, once it's seen to come free" {
  set_time_limit(120s)
  tab = open_last_evening()
  tab.click("Call the cow")
  expect tab.is_visible("Pasture (0)") and not has_in_pasture(tab, coat)
  expect tab.count(css(".held")) == 8 and tab.count(css("#part-ears .held")) == 0
  tab.click("Skip")
  expect tab.is_visible("Pasture (1)") and has_in_pasture(tab, coat)
  expect text_of(tab, "#hour") == "Free on day 7" and tab.count(css(".held")) == 0
  expect color_of(tab, 24, 20) != coat

  tab.click("Pasture (1)")
  expect text_of(tab, "dialog li :is(h3, small, p)") == "Audla | Born of the glacier | Ears 300%"
}

test "its young start with its ears, frozen" {
  tab = open_last_evening()
  pass_night(tab)
  tab.click("Thaw Audla’s young")
  expect text_of(tab, "#hour, #sleeper > *") == "Evening 1 | Brimri | Young of Audla, generation 2"
  expect text_of(tab, "#part-ears :is(.size, small)") == "300% | frozen"
}

test "a dig that has begun is only given up after a question" {
  tab = open_last_evening()
  pass_night(tab)
  tab.click("Thaw a stranger")
  salt(tab, [at(45, 20)])
  tab.click("Pasture (1)")
  tab.click("Thaw its young: Audla")
  tab.click("Cancel")
  expect text_of(tab, "#salt-left, #sleeper small") == "15 pinches | Born of the glacier"
  tab.click("Thaw its young: Audla")
  tab.click("Leave it")
  expect text_of(tab, "#salt-left, #part-ears .size") == "16 pinches | 300%"
  expect tab.count(css("dialog")) == 0
}

test "an empty pasture says how to fill it" {
  tab = open_game()
  tab.click("Pasture (0)")
  expect tab.is_visible("Nobody grazes here yet. Free Audla from the ice to begin the herd.")
}

test "in a herd of two, each button thaws the young of the creature that it names" {
  tab = open_last_evening()
  elder = Creature { kin: Kin { name: "Elder", hue: 0 }, build: Build(_ => 150) }
  store_world(tab, with_field(saved_world(tab), "herd", [elder]))
  pass_night(tab)
  tab.click("Thaw Audla’s young")
  expect text_of(tab, "#part-ears .size") == "300%"
  tab.click("Pasture (2)")
  tab.click("Thaw its young: Elder")
  expect text_of(tab, "#part-ears .size") == "150%"
}

// The oldest is blue, and the rest have Audla's coat.
fn world_with_herd(size: Size) -> World {
  herd = List.filled_by(size, number => Creature {
    kin: Kin { name: "Any", hue: if number == 0 { 240 } else { 24 } },
    build: Build.ordinary(),
  })

  with_field(World(), "herd", herd)
}

test "of 13 creatures, the newest 12 are on the grass, and five have young in sight" {
  set_time_limit(180s)
  blue = TestColor { r: 80, g: 80, b: 226, a: 255 }
  tab = open_on(world_with_herd(12))
  expect has_in_pasture(tab, blue)
  store_world(tab, world_with_herd(13))
  expect has_in_pasture(tab, coat) and not has_in_pasture(tab, blue)

  // The bubbles are eight rows apart, from the foot of the glacier up.
  bubbles = List.filled_by(6, place => color_of(tab, 58, 29 - 8 * place))
  expect bubbles.map(color => color.r > color.b) == [true, true, true, true, true, false]

  tab.click("Pasture (13)")
  expect tab.count(css("dialog li")) == 13
  tab.click("Find a stranger in the glacier")
  expect text_of(tab, "#sleeper h2") == "Audka"
}

test "a yes to leaving one sleeper doesn't give up the next, which another tab has begun" {
  set_time_limit(120s)
  (tab, other) = (open_last_evening(), open_game())
  tab.click("Pasture (0)")
  tab.click("Find a stranger in the glacier")
  expect tab.is_visible("Leave Audla in the ice?")
  pass_night(other)
  other.click("Thaw Audla’s young")
  pass_night(other)
  tab.click("Leave it")
  expect text_of(other, "#hour, #sleeper small") == "Evening 2 | Young of Audla, generation 2"

  expect tab.is_visible("Leave Brimri in the ice?")
  wait(1s)
  tab.click("Leave it")
  expect text_of(other, "#hour, #sleeper small") == "Evening 1 | Born of the glacier"
}

test "a tab that hasn't heard of the next dig doesn't thaw another over it" {
  set_time_limit(120s)
  tab = open_last_evening()
  pass_night(tab)
  var world = saved_world(tab)
  world.turn_to(:young(0), seed: 7)
  _ = world.pass_night()
  store_world(tab, world, is_heard: false)
  tab.click(each("Thaw a stranger", "Thaw Audla’s young"))
  expect text_of(tab, "#hour, #sleeper small") == "Evening 2 | Young of Audla, generation 2"
}

test "a creature that's already free isn't said to be left in the ice" {
  tab = open_last_evening()
  tab.click("Call the cow")
  tab.click("Pasture (0)")
  tab.click("Find a stranger in the glacier")
  expect not tab.is_visible("Leave Audla in the ice?")
  expect text_of(tab, "#hour, #sleeper h2") == "Evening 1 | Brimri"
    and tab.is_visible("Pasture (1)")
}

// Clicks or taps whatever is at this place in the window.
fn press_at(tab: BrowserTab, x: F64, y: F64, by_finger: Bool) {
  page = tab.bounding_box(css("main"))
  if by_finger {
    tab.finger_down(css("main"), x - page.x, y - page.y)
    tab.finger_up()
  } else {
    tab.point_at(css("main"), x - page.x, y - page.y)
    tab.pointer_down()
    tab.pointer_up()
  }
}

test "a click or a tap where Skip was, just after the winning night has ended, thaws nobody" {
  set_time_limit(180s)
  (width, height, by_finger) = each((1400, 900, false), (390, 800, true))
  tab = open_on(fifth_evening())
  tab.resize(width, height)
  tab.click("Call the cow")
  skip = tab.bounding_box("Skip")
  expect becomes_true(20s, () => not tab.is_visible("Skip"))
  press_at(tab, skip.x + skip.width / 2.0, skip.y + skip.height / 2.0, by_finger)
  expect text_of(tab, "#outcome") == "Solved in 5 nights! That earns a feather."
  expect tab.is_visible("Pasture (2)") and not tab.is_disabled("Take back the night")
}

test "Enter twice and Space on Skip only skip, and then Tab and Enter thaw the young" {
  set_time_limit(120s)
  tab = open_on(fifth_evening())
  tab.click("Call the cow")
  freed = saved_world(tab)
  tab.focus("Skip")
  for key in ["enter", "enter", "space"] { tab.press(key) }
  expect text_of(tab, "#hour") == "Free on day 5" and saved_world(tab) == freed
  tab.press("tab")
  expect tab.is_focused("Thaw Brimri’s young")
  tab.press("enter")
  expect text_of(tab, "#hour, #sleeper small") == "Evening 1 | Young of Brimri, generation 2"
  expect tab.count(css("dialog")) == 0
}

// Calls the cow, and waits for the night to end. Skip can move as the words above it change.
fn places_of_skip(tab: BrowserTab) -> List<BoundingBox> {
  var places = List<BoundingBox>()
  tab.click("Call the cow")
  while tab.is_visible("Skip") {
    place = tab.bounding_box("Skip")
    if not places.has(place) { places.push(place) }
    wait(800ms)
  }

  places
}

// The first has a morning, with the longest heading. The second is lost, and offers Try again.
test "after a freeing night, no press on any place where Skip has been changes the world" {
  set_time_limit(240s)
  tab = open_on(each(ninth_evening(144, :grown_free), ninth_evening(149, :licked_free)))
  tab.set_frame_rate(1)

  // In the last two, Skip is at the foot of the window, so moving the focus can scroll the page.
  for (width, height) in [(280, 653), (390, 800), (568, 320), (1000, 700), (320, 575), (568, 250)] {
    tab.resize(width, height)
    places = places_of_skip(tab)
    freed = saved_world(tab)
    expect freed.dig.is_free() and not places.is_empty()
    for place in places {
      for x in [place.x + 1.0, place.x + place.width - 1.0] {
        for y in [place.y + 1.0, place.y + place.height - 1.0] {
          press_at(tab, x, y, width < 600)
          expect (width, saved_world(tab) == freed) == (width, true)
        }
      }
    }

    wait(1s)
    tab.click("Take back the night")
    wait(1s)
  }
}

test "nor do Enter and Space, however the player came to the end of that night" {
  set_time_limit(240s)
  tab = open_on(ninth_evening(149, :licked_free))
  tab.set_frame_rate(1)
  tab.resize(568, 320)

  pass_night(tab)
  freed = saved_world(tab)
  wait(1s)

  // The focus is left on a button that the night will bring back to life.
  tab.click("Take back the night")
  tab.press("c")
  way = each("wait", "s", "skip", "reload", "raven")
  match way {
    "wait" => wait(10s)
    "s" => tab.press("s")
    "skip" => tab.press_in("Skip", "space")
    "reload" => tab.reload()
    else => {
      watch_first_riddle(tab)
      for _ in 0..11 { tab.press("enter") }
    }
  }

  hour = tab.bounding_box(css("#hour"))
  for key in ["enter", "space", "enter"] {
    tab.press(key)
    wait(2s)
    expect text_of(tab, "#hour") == "Free on day 9" and saved_world(tab) == freed
  }

  // Space mustn't scroll another button to where Skip was. One who went to the raven has scrolled.
  expect way == "raven" or tab.bounding_box(css("#hour")) == hour
}
