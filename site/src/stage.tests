// Where the grid has got to is read from the junction that a click then chooses.
import test_tabs { css, open_tab }
import ./looking { Screen }

with test_tabs

// As when a menu opens at the press, and keeps the release from the page.
fn press_with_no_release(screen: Screen) { screen.tab.fire_event(css("canvas"), "pointerdown") }

// Clicks where this column and row were when the page opened.
fn chosen_at(screen: Screen, column: Int, row: Int) -> List<Text> {
  screen.tap(F64(column) - 0.5, F64(row) - 0.5)
  screen.tab.texts(css(".scope"))
}

test "the grid stays put after a press whose release never comes" {
  screen = Screen { tab: open_tab("/") }
  screen.point_at(5.5, 5.5)
  press_with_no_release(screen)
  expect chosen_at(screen, 11, 11) == ["at column 11, row 11"]
}
