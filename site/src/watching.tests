import random
import test_tabs { BoundingBox, BrowserTab, css, wait }
import ./helpers {
  color_of, open_game, open_on, salt, saved_world, text_of, watch_first_riddle, white,
}
import ./paint/camera { Camera }
import ./rules/book { riddle_at }
import ./rules/grid { column_of, row_of }
import ./rules/helpers as rule_helpers { at, on_the_ears, play, world_with_records }
import ./rules/point { block_height, block_width, xy }
import ./rules/world { World }

with test_tabs

// A young is on its third evening, with five pinches laid. Riddle 2 is solved.
fn dig_under_way() -> World {
  var world = world_with_records([(2, 6)])
  world.turn_to(:young(0), seed: 7)
  play(edit world, [on_the_ears, []])
  for row in 10..15 { world.sprinkle(at(45, row)) }
  world
}

test "the raven's pinches stay until the player steps on, and its answer plays to its end" {
  set_time_limit(120s)
  tab = open_on(dig_under_way())
  watch_first_riddle(tab)
  expect text_of(tab, "#watching") == "You’re watching the raven. This isn’t your dig."
  expect text_of(tab, "aside button") == "Show the night"
  wait(3s)
  expect color_of(tab, 45, 12) != white
  for cell in riddle_at(1).answer[0] {
    expect color_of(tab, column_of(cell), row_of(cell)) == white
  }

  var told = List<Text>()
  for _ in 0..5 {
    told.push(text_of(tab, "#hour, #narration"))
    tab.click("Show the night")
    tab.click("Skip")
  }

  expect told == [
    "Evening 1 | The raven lays 6 pinches over the ears.",
    "Evening 2 | The raven lays no salt this evening, and lets it grow.",
    "Evening 3 | The raven lays 16 pinches over the horns and in a line, to saw it off the glacier.",
    "Evening 4 | The raven lays 16 pinches in a line, to saw it off the glacier.",
    "Evening 5 | The raven lays 16 pinches in a line, to saw it off the glacier.",
  ]

  expect text_of(tab, "#narration")
    == "That’s the raven’s answer, in 5 nights. Your own dig is as you left it."
  expect text_of(tab, "#part-ears .size, #part-horns .size") == "290% | 160%"

  // Those ears would have granted the first wish, and put the moon in the sky.
  expect tab.count(css(".news, #outcome")) == 0 and color_of(tab, 45, -16).r < 200
}

test "however the watching ends, the player's world is just as it was" {
  set_time_limit(120s)
  tab = open_on(dig_under_way())
  (panel, stored) = (text_of(tab, "aside"), tab.stored(:local, "world"))
  watch_first_riddle(tab)

  // None of these is a move in the player's dig.
  salt(tab, [at(45, 20)])
  tab.focus(css("#stage"))
  for key in ["space", "u", "c"] { tab.press(key) }
  expect text_of(tab, "#hour") == "Night 1"
  match each("end", "stop", "escape", "reload") {
    "end" => {
      for key in ["s", "c", "s", "c", "s", "c", "s", "c", "s", "c"] { tab.press(key) }
      expect text_of(tab, "#standing") == "Riddle 1: solved"
      tab.double_click("Back to my dig")
    }
    "stop" => tab.click("Back to my dig")
    "escape" => tab.press("escape")
    else => tab.reload()
  }

  wait(1s)
  expect text_of(tab, "#hour, #salt-left") == "Evening 3 | 11 pinches"
  expect (text_of(tab, "aside"), tab.stored(:local, "world")) == (panel, stored)
  expect color_of(tab, 45, 12) == white and tab.count(css("#watching")) == 0
  tab.click("Riddles")
  expect text_of(tab, "#solved-count, .record") == "You’ve solved 1 of 100. | Record: 6 nights"
}

test "another tab's move doesn't cut the raven's night short, and is there afterward" {
  set_time_limit(120s)
  (tab, other) = (open_on(dig_under_way()), open_game())
  watch_first_riddle(tab)
  tab.click("Show the night")
  expect text_of(other, "#hour, #salt-left") == "Evening 3 | 11 pinches"
  other.click("Undo")
  expect text_of(tab, "#hour") == "Night 1"
  tab.click("Back to my dig")
  expect text_of(tab, "#hour, #salt-left") == "Evening 3 | 12 pinches"
}

test "watching that begins in the player's own night leaves them on the evening after it" {
  set_time_limit(120s)
  var world = world_with_records([])
  world.turn_to(:riddle(2))
  tab = open_on(world)
  tab.click("Call the cow")
  watch_first_riddle(tab)
  expect text_of(tab, "#hour, #standing") == "Evening 1 | Riddle 1: 7 nights left"
  tab.click("Back to my dig")
  expect text_of(tab, "#hour, #standing") == "Evening 2 | Riddle 2: 6 nights left"
}

test "the raven can be watched with nothing but Tab and Enter" {
  set_time_limit(120s)
  tab = open_on(dig_under_way())
  tab.focus("Riddles")
  for key in ["enter", "tab", "enter"] { tab.press(key) }
  expect tab.is_focused("Show the night")
  for _ in 0..10 { tab.press("enter") }
  expect tab.is_focused("Back to my dig")
  for _ in 0..3 { tab.press("enter") }
  expect tab.is_visible("Call the cow") and saved_world(tab) == dig_under_way()
}

test "on a phone, the ice and the buttons come into view for a riddle, and for the raven's answer" {
  set_time_limit(120s)
  tab = open_on(world_with_records([]))
  tab.resize(380, 720)
  tab.click("Riddles")
  (choice, next) =
    each(("Start riddle 3", "Call the cow"), ("Watch the raven: riddle 3", "Show the night"))
  tab.click(choice)
  wait(1s)
  (stage, button) = (tab.bounding_box(css("#stage")), tab.bounding_box(next))
  expect stage.y >= 0.0 and button.y + button.height < 720.0
  expect not tab.overflows_horizontally(css("html"))
}

// Where the 54 columns and 38 rows are in the window.
fn block_in(tab: BrowserTab) -> BoundingBox {
  stage = tab.bounding_box(css("#stage"))
  camera = Camera(stage.width.round(), stage.height.round())
  scale = xy(stage.width, stage.height).over(camera.high - camera.low)
  BoundingBox {
    x: stage.x - camera.low.x * scale.x,
    y: stage.y - camera.low.y * scale.y,
    width: block_width * scale.x,
    height: block_height * scale.y,
  }
}

fn is_in_window(box: BoundingBox, width: Int, height: Int) -> Bool {
  box.x >= 0.0
    and box.y >= 0.0
    and box.x + box.width <= F64(width)
    and box.y + box.height <= F64(height)
}

test "on a small phone, the banner leaves all of the block in sight, and leads back to the dig" {
  set_time_limit(120s)
  (width, height) = each((568, 320), (667, 320), (667, 375), (320, 568))
  tab = open_on(dig_under_way())
  tab.resize(width, height)
  watch_first_riddle(tab)
  wait(1s)
  (block, banner) = (block_in(tab), tab.bounding_box(css(".banner")))
  expect block.y + block.height <= banner.y
  expect is_in_window(block, width, height) and is_in_window(banner, width, height)
  expect tab.is_visible("You’re watching the raven.")
  tab.tap("Back to my dig")
  expect text_of(tab, "#hour, #salt-left") == "Evening 3 | 11 pinches"
}

test "at any size, nothing lies over the raven's block, and the way back can be seen" {
  set_time_limit(240s)
  tab = open_on(dig_under_way())
  tab.set_frame_rate(1)
  watch_first_riddle(tab)
  var dice = random.new(1)
  var sizes: List<(Int, Int)> = [(480, 320), (568, 260), (280, 653), (320, 480)]
  for _ in 0..12 {
    sizes.push((520 + dice.below(500), 260 + dice.below(240)))
    sizes.push((280 + dice.below(200), 480 + dice.below(400)))
  }

  // These are the canvas, the boxes that hold it, and a frame that's clear inside.
  others = css("main :not(.scene, #stage, .frame, .sr-only)")
  for (width, height) in sizes {
    tab.resize(width, height)
    tab.focus(css("#stage"))
    block = block_in(tab)
    (words, way_back) = (tab.bounding_box(css("#watching")), tab.bounding_box("Back to my dig"))
    over = tab.bounding_boxes(others).filter(box => box.overlaps(block))
    cut_off = [block, words, way_back].filter(box => not is_in_window(box, width, height))
    expect (width, height, over, cut_off) == (width, height, [], [])
    expect not words.overlaps(way_back) and not tab.overflows_horizontally(css(".banner"))
  }
}
