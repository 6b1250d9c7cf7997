// Where the grid has got to is read from the junction that a click then chooses.
import test_tabs { css, open_tab }
import ./looking { Screen }

with test_tabs

// As when a menu opens at the press, and keeps the release from the page.
fn press_with_no_release(screen: Screen) { screen.tab.fire_event(css("canvas"), "pointerdown") }

// Clicks where this column and row were when the page opened.
fn chosen_at(screen: Screen, column: Int, row: Int) -> List<Text> {
  screen.tap_junction(column, row)
  screen.tab.texts(css(".scope"))
}

test "the grid stays put after a press whose release never comes" {
  screen = Screen { tab: open_tab("/") }
  screen.point_at(5.5, 5.5)
  press_with_no_release(screen)
  expect chosen_at(screen, 11, 11) == ["at column 11, row 11"]
}

type Gesture = hover | lost_release | drag | swipe

// Any that moves goes 3 columns east and 2 rows south.
fn make(screen: Screen, gesture: Gesture) {
  (tab, canvas) = (screen.tab, css("canvas"))
  (from, to) = (screen.pixel_of_junction(6, 6), screen.pixel_of_junction(9, 8))
  match gesture {
    :lost_release => press_with_no_release(screen)
    :hover | :drag => {
      tab.point_at(canvas, from.0, from.1)
      if gesture == :drag { tab.pointer_down() }
      tab.point_at(canvas, to.0, to.1)
      if gesture == :drag { tab.pointer_up() }
    }
    :swipe => {
      tab.finger_down(canvas, from.0, from.1)
      tab.finger_move(canvas, to.0, to.1)
      tab.finger_up()
    }
  }
}

test "the grid moves just as far as the mouse has with a button down, and a finger has" {
  set_time_limit(2m)
  screen = Screen { tab: open_tab("/") }
  gestures = [each(Gesture.all), each(Gesture.all)]
  for gesture in gestures { make(screen, gesture) }
  moves = gestures.count(gesture => gesture is :drag | :swipe)
  expect chosen_at(screen, 11, 11) == ["at column {11 - 3 * moves}, row {11 - 2 * moves}"]
}

// The fingers end up three times as far apart, on either side of the same junction.
test "a pinch zooms about its middle" {
  screen = Screen { tab: open_tab("/") }
  for finger, way in [-1, 1] {
    (x, y) = screen.pixel_of_junction(12 + way, 8)
    screen.tab.finger_down(css("canvas"), x, y, finger: finger + 1)
  }

  for finger, way in [-1, 1] {
    (x, y) = screen.pixel_of_junction(12 + 3 * way, 8)
    screen.tab.finger_move(css("canvas"), x, y, finger: finger + 1)
  }

  for finger in [1, 2] { screen.tab.finger_up(finger: finger) }
  expect chosen_at(screen, 18, 11) == ["at column 14, row 9"]
}
