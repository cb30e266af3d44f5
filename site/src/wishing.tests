import test_tabs { css }
import ./helpers { color_of, open_game, open_last_evening, open_on, pass_night, text_of }
import ./rules/helpers as rule_helpers { with_field }
import ./rules/kin { Creature, Kin }
import ./rules/world { World }

with test_tabs

test "long ears grant the first wish once they walk free, and the next wish takes its place" {
  tab = open_last_evening()
  expect text_of(tab, ".needs .success") == "Ears ≥ 220%" and tab.is_visible("Wishes (0/8)")
  pass_night(tab)
  expect text_of(tab, ".news") == "The first hare! Audla listens so hard that the moon comes out."
  tab.click("Thaw Audla’s young")
  expect text_of(tab, ".needs .badge") == "Tail ≥ 250% | Legs ≤ 130%"
  expect text_of(tab, ".needs .success") == "Legs ≤ 130%"
  tab.click("Wishes (1/8)")
  expect text_of(tab, "#wish-hare p") == "Audla listens so hard that the moon comes out."

  // An elk has small ears, and this young one was born with large ones.
  expect tab.count(css("#outgrown")) == 0
  tab.click("Aim for elk")
  expect tab.count(css("#outgrown")) == 1
}

test "a chosen aim is marked on the gauges, and outlasts a reload" {
  tab = open_game()
  tab.click("Wishes (0/8)")
  tab.click("Aim for owl")
  tab.reload()
  expect text_of(tab, ".needs .badge") == "Head ≥ 250% | Wings ≥ 220% | Snout ≤ 130%"
  expect tab.count(css(".goal")) == 3
  expect tab.attribute(css("#part-head .goal"), "style") == "left: 50%;"
}

test "the hare leaves a moon in the sky, and its young in the glacier" {
  tab = open_last_evening()
  (sky, glacier) = (color_of(tab, 45, -16), color_of(tab, 58, 29))
  expect sky.r < 100 and glacier.b > glacier.r
  pass_night(tab)
  (moon, young) = (color_of(tab, 45, -16), color_of(tab, 58, 29))
  expect moon.r > 200 and young.r > young.b
}

test "once all eight wishes are granted, the world is whole, and no gauge has a mark" {
  herd = Wish.all.map(wish => Creature { kin: Kin { name: "Any", hue: 0 }, build: wish.likeness() })
  tab = open_on(with_field(World(), "herd", herd))
  expect text_of(tab, ".news")
    == "The world is whole. The glacier is still full, so make what you like."
  expect tab.is_visible("Wishes (8/8)") and tab.count(css(".goal")) == 0
}
