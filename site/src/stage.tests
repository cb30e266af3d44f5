// The cells that hold a sleeper have to be the cells where the player sees it.
import test_tabs { BrowserTab, TestColor, css, wait }
import ./helpers { open_on, x_of, y_of }
import ./rules/footprint { Footprint }
import ./rules/grid { cell_count, cells_where, columns, neighbors, rows }
import ./rules/helpers as rule_helpers { Oddity, with_field }
import ./rules/ice { Ice }
import ./rules/point { heading }
import ./rules/world { World }

with test_tabs

const far_corner = cell_count - 1

// Lays the sleeper in a thin, even sheet of ice, with the tongue's pink ring out of the way.
fn open_with(oddity: Oddity) -> BrowserTab {
  in_a_sheet = with_field(with_field(World(), "dig.ice", Ice(_ => 1)), "dig.tongue", far_corner)
  open_on(with_field(in_a_sheet, "dig.sleeper", oddity.sleeper()))
}

// The sheet has a white rim, and the ring is in its far corner.
fn is_plain_sheet(cell: Cell) -> Bool {
  0 < column_of(cell) < columns - 2
    and 0 < row_of(cell) < rows - 1
    and distance_squared(cell, far_corner) > 64
}

fn color_near(tab: BrowserTab, cell: Cell, degrees: F64, distance: F64) -> TestColor {
  offset = heading(degrees) * distance
  tab.color_at(css("#stage"), x_of(column_of(cell)) + offset.x, y_of(row_of(cell)) + offset.y)
}

fn is_ice(color: TestColor) -> Bool { color.b > 190 and Int(color.b) - Int(color.r) > 80 }

// Whether the creature is at the cell's middle, or half a cell from it.
fn shows_creature(tab: BrowserTab, cell: Cell) -> Bool {
  if not is_ice(color_near(tab, cell, 0.0, 0.0)) { return true }
  for step in 0..12 {
    if not is_ice(color_near(tab, cell, 30.0 * F64(step), 6.0)) { return true }
  }

  false
}

fn expect_drawn_on_its_cells(tab: BrowserTab, oddity: Oddity) {
  wait(300ms)
  footprint = Footprint(oddity.sleeper())
  var unseen = List<Cell>(), stray = List<Cell>(), hidden = List<Cell>()
  for cell in cells_where(is_plain_sheet) {
    if footprint.parts_at(cell).is_empty() {
      if not is_ice(color_near(tab, cell, 0.0, 0.0)) { stray.push(cell) }
    } else if not shows_creature(tab, cell) {
      unseen.push(cell)
    }

    // The far legs are dark, and would show here if the limbs were painted in another order.
    is_mid_belly = (neighbors(cell) + [cell]).all(near => footprint.parts_at(near) == [:belly])
    if is_mid_belly and color_near(tab, cell, 0.0, 0.0).r < 165 { hidden.push(cell) }
  }

  expect (unseen, stray, hidden) == ([], [], [])
}

test "a grown sleeper is drawn on the cells that hold it, and on no others" {
  set_time_limit(180s)
  oddity = each(Oddity.out_of_the_grid, Oddity.stout)
  expect_drawn_on_its_cells(open_with(oddity), oddity)
}

test "so is one that was born large, when the page turns to it" {
  set_time_limit(180s)
  oddity = each(Oddity.young_dragon, Oddity.neckless)
  expect_drawn_on_its_cells(open_with(oddity), oddity)
}

test "and so is the largest of all, when the page opens on it" {
  set_time_limit(180s)
  tab = open_with(:giant)
  tab.reload()
  expect_drawn_on_its_cells(tab, :giant)
}
