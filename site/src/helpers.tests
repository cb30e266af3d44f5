import test_tabs { BrowserTab, TestColor, css, open_blank_tab, wait }

// At this size, the canvas has one pixel for each unit of the scene.
pub fn open_game() -> BrowserTab {
  tab = open_blank_tab()
  tab.resize(1400, 900)
  tab.set_frame_rate(4)
  tab.visit("/")
  tab
}

pub fn x_of(column: Int) -> F64 { F64(330 + 12 * column + 6) }

pub fn y_of(row: Int) -> F64 { F64(280 + 12 * row + 6) }

pub fn point_to(tab: BrowserTab, column: Int, row: Int) {
  tab.point_at(css("#stage"), x_of(column), y_of(row))
}

pub fn salt(tab: BrowserTab, cells: [(Int, Int)]) {
  for (column, row) in cells {
    point_to(tab, column, row)
    tab.pointer_down()
    tab.pointer_up()
  }
}

pub fn pass_night(tab: BrowserTab) {
  tab.click("Call the cow")
  tab.click("Skip")
}

// This waits for a frame first.
pub fn color_of(tab: BrowserTab, column: Int, row: Int) -> TestColor {
  wait(300ms)
  tab.color_at(css("#stage"), x_of(column), y_of(row))
}

pub fn text_of(tab: BrowserTab, selector: Str) -> Text { tab.texts(css(selector)).join(" | ") }

// These uncover the first sleeper's ears, and nothing else.
pub const on_the_ears = [(19, 7), (21, 7), (21, 9), (19, 9), (20, 8)]
