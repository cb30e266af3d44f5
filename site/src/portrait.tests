import random
import test_tabs { BrowserTab, TestColor, css }
import ./helpers { open_game, open_on, store_world, text_of }
import ./rules/build { Build, Part }
import ./rules/helpers as rule_helpers { solve, with_field, world_with_raven }
import ./rules/kin { Creature, Kin }
import ./rules/world { World }

with test_tabs

// The colors at 20 places across the middle of a card's picture.
fn picture_on(tab: BrowserTab, card: Str) -> List<TestColor> {
  canvas = css("{card} canvas")
  box = tab.bounding_box(canvas)
  List.filled_by(20, at => {
    tab.color_at(canvas, box.width * F64(3 + at % 5) / 10.0, box.height * F64(1 + at / 5) / 5.0)
  })
}

// A tab that's frozen, or comes back by Back, hears of all that it has missed at once.
test "a pasture that missed one creature going and another coming shows the new one" {
  set_time_limit(120s)
  var world = world_with_raven()
  solve(edit world, 1)
  tab = open_on(world)
  tab.click("Pasture (2)")
  last = "dialog li:last-child"
  long_eared = picture_on(tab, last)

  world.take_back_night()
  solve(edit world, 2)
  store_world(tab, world)
  other = open_game()
  other.click("Pasture (2)")
  expect text_of(tab, "{last} p") == "Tail 250%, Snout 180%"
  expect picture_on(tab, last) == picture_on(other, last) and picture_on(other, last) != long_eared
}

test "however the herd changes under an open gallery, a card looks as it does when opened afresh" {
  set_time_limit(180s)
  (gallery, card) = each(("Pasture (1)", "dialog li"), ("Wishes (1/8)", "#wish-hare"))
  (tab, new_world) = (open_game(), World())
  var dice = random.new(1), hue = 0, build = Build(part => if part == :ears { 300 } else { 100 })
  var earlier = List<TestColor>()
  for round in 0..4 {
    // The coat changes, then the shape, and then both. It's always a hare, and never renamed.
    if round % 2 == 1 { hue = (hue + 60 + dice.below(240)) % 360 }
    if round >= 2 {
      sizes = Part.all.map(part => dice.below(120) + if part == :ears { 220 } else { 50 })
      build = Build(part => sizes[Int(part)])
    }

    elder = Creature { kin: Kin { name: "Elder", hue }, build }
    store_world(tab, with_field(new_world, "herd", [elder]))
    if round == 0 { tab.click(gallery) }
    left_open = picture_on(tab, card)
    tab.press("escape")
    tab.click(gallery)
    expect left_open == picture_on(tab, card) and left_open != earlier
    earlier = left_open
  }
}
