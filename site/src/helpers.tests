import json
import test_tabs { BrowserTab, TestColor, css, open_blank_tab, wait }
import ./rules/grid { Cell, column_of, row_of }
import ./rules/helpers { no_salt, on_the_ears, play, saw_line, with_field }
import ./rules/ice { Ice }
import ./rules/world { World }

// The first sleeper's coat is hsl(24 72% 60%).
pub const coat = TestColor { r: 226, g: 138, b: 80, a: 255 }

// Salt is white, and the mark where her tongue starts is pink.
pub const white = TestColor { r: 255, g: 255, b: 255, a: 255 }
pub const pink = TestColor { r: 240, g: 96, b: 138, a: 255 }

// At this size, the canvas has one pixel for each unit of the scene.
pub fn open_game() -> BrowserTab {
  tab = open_blank_tab()
  tab.resize(1400, 900)
  tab.set_frame_rate(4)
  tab.visit("/")
  tab
}

pub fn x_of(column: Int) -> F64 { F64(330 + 12 * column + 6) }

pub fn y_of(row: Int) -> F64 { F64(280 + 12 * row + 6) }

pub fn point_to(tab: BrowserTab, column: Int, row: Int) {
  tab.point_at(css("#stage"), x_of(column), y_of(row))
}

// The place may be beyond the grid.
pub fn click_at(tab: BrowserTab, column: Int, row: Int) {
  point_to(tab, column, row)
  tab.pointer_down()
  tab.pointer_up()
}

pub fn salt(tab: BrowserTab, pinches: [Cell]) {
  for cell in pinches { click_at(tab, column_of(cell), row_of(cell)) }
}

pub fn pass_night(tab: BrowserTab) {
  tab.click("Call the cow")
  tab.click("Skip")
}

// This waits for a frame first.
pub fn color_of(tab: BrowserTab, column: Int, row: Int) -> TestColor {
  wait(300ms)
  tab.color_at(css("#stage"), x_of(column), y_of(row))
}

pub fn has_raven(tab: BrowserTab) -> Bool {
  wait(300ms)
  tab.color_at(css("#stage"), 946.0, 216.0) == TestColor { r: 23, g: 21, b: 38, a: 255 }
}

pub fn text_of(tab: BrowserTab, selector: Str) -> Text { tab.texts(css(selector)).join(" | ") }

// Opens the page on the evening before the first sleeper comes free, with the salt already laid.
// Its ears are at 300%, and the rest of it is ordinary.
pub fn open_last_evening() -> BrowserTab {
  var world = World()
  play(edit world, [on_the_ears] + no_salt(3))
  loop {
    for cell in saw_line(world.dig.ice) { world.sprinkle(cell) }
    evening = copy world
    _ = world.pass_night()
    if world.dig.is_free() { return open_on(evening) }
  }
}

// Opens the page on the first sleeper, in other ice.
pub fn open_with_ice(ice: Ice) -> BrowserTab { open_on(with_field(World(), "dig.ice", ice)) }

pub fn open_on(world: World) -> BrowserTab {
  tab = open_game()
  store_world(tab, world)
  tab
}

// Loads the page on a save that today's page didn't write.
pub fn open_on_text(text: Str) -> BrowserTab {
  tab = open_game()
  tab.store(:local, "world", text)
  tab.reload()
  tab
}

// Saves a world as another tab would.
pub fn store_world(tab: BrowserTab, world: World, is_heard: Bool = true) {
  tab.store(:local, "world", json.encode(world), is_heard: is_heard)
}

pub fn saved_world(tab: BrowserTab) -> World {
  json.decode<World>(tab.stored(:local, "world") else panic("nothing was saved"))
}

pub fn watch_first_riddle(tab: BrowserTab) {
  tab.click("Riddles")
  tab.click("Watch the raven: riddle 1")
}
