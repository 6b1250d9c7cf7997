// Where the grid has got to is read from the junction that a click then chooses.
import test_tabs { css, open_tab }
import ./looking { Screen }

with test_tabs

// As when a menu opens at the press, and keeps the release from the page.
fn press_with_no_release(screen: Screen) { screen.tab.fire_event(css("canvas"), "pointerdown") }

// Clicks where this column and row were when the page opened.
fn chosen_at(screen: Screen, column: Int, row: Int) -> List<Text> {
  screen.tap(F64(column) - 0.5, F64(row) - 0.5)
  screen.tab.texts(css(".scope"))
}

test "the grid stays put after a press whose release never comes" {
  screen = Screen { tab: open_tab("/") }
  screen.point_at(5.5, 5.5)
  press_with_no_release(screen)
  expect chosen_at(screen, 11, 11) == ["at column 11, row 11"]
}

// These are well inside the canvas, and clear of what lies over it.
type Column = Int where 3 <= it <= 22
type Row = Int where 4 <= it <= 13

type Gesture =
  | hover(Column, Row)
  | lost_release
  | drag(from: (Column, Row), to: (Column, Row))
  | swipe(from: (Column, Row), to: (Column, Row))

type Gestures = List<Gesture> where it.size <= 6

fn point_at(screen: Screen, place: (Column, Row)) {
  screen.point_at(F64(place.0) - 0.5, F64(place.1) - 0.5)
}

fn pixel_of(screen: Screen, place: (Column, Row)) -> (F64, F64) {
  screen.pixel_of(F64(place.0) - 0.5, F64(place.1) - 0.5)
}

test "the grid moves just as far as the mouse has with a button down, and a finger has" (
  gestures: Gestures,
) {
  set_time_limit(2m)
  screen = Screen { tab: open_tab("/") }
  var east = 0, south = 0
  for gesture in gestures {
    match gesture {
      :hover(column, row) => point_at(screen, (column, row))
      :lost_release => press_with_no_release(screen)
      :drag(from, to) | :swipe(from, to) => {
        if from == to { continue }
        if gesture is :drag(..) { drag(screen, from, to) } else { swipe(screen, from, to) }
        (east, south) = (east + to.0 - from.0, south + to.1 - from.1)
      }
    }
  }

  (column, row) = ((10 - east).floor_mod(24) + 1, (10 - south).floor_mod(16) + 1)
  expect chosen_at(screen, 11, 11) == ["at column {column}, row {row}"]
}

fn drag(screen: Screen, from: (Column, Row), to: (Column, Row)) {
  point_at(screen, from)
  screen.tab.pointer_down()
  point_at(screen, to)
  screen.tab.pointer_up()
}

fn swipe(screen: Screen, from: (Column, Row), to: (Column, Row)) {
  (start, end) = (pixel_of(screen, from), pixel_of(screen, to))
  screen.tab.finger_down(css("canvas"), start.0, start.1)
  screen.tab.finger_move(css("canvas"), end.0, end.1)
  screen.tab.finger_up()
}

// The fingers end up three times as far apart, on either side of the same junction.
test "a pinch zooms about its middle" {
  screen = Screen { tab: open_tab("/") }
  for finger, way in [-1, 1] {
    (x, y) = pixel_of(screen, (12 + way, 8))
    screen.tab.finger_down(css("canvas"), x, y, finger: finger + 1)
  }

  for finger, way in [-1, 1] {
    (x, y) = pixel_of(screen, (12 + 3 * way, 8))
    screen.tab.finger_move(css("canvas"), x, y, finger: finger + 1)
  }

  for finger in [1, 2] { screen.tab.finger_up(finger: finger) }
  expect chosen_at(screen, 18, 11) == ["at column 14, row 9"]
}
