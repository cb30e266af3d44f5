import test_tabs { css, open_tab, wait }

test "the first screen shows a warm-colored sleeper in blue ice" with test_tabs {
  tab = open_tab("/")

  // At this size, the canvas has one pixel for each unit of the scene.
  tab.resize(1400, 900)
  wait(100ms)
  belly = tab.color_at(css("#stage"), 330.0 + 300.0, 280.0 + 262.0)
  ice = tab.color_at(css("#stage"), 330.0 + 580.0, 280.0 + 262.0)
  expect belly.r > belly.b and ice.b > ice.r + 50
}
