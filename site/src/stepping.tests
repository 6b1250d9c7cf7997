// These step the paused opening page, and expect exact figures. Those depend on every worm's route,
// so they also pin the choice among equally short ones.
import test_tabs { css, wait }
import ./clicking { click_all }
import ./looking { Screen }
import ./opening { figures }

with test_tabs

fn pass_a_frame() { wait(20ms) }

// The opening page, paused before its first tick.
fn first_pause() -> Screen {
  screen = looking.open()
  change(screen, "Pause")
  expect counts(screen) == ["84", "15", "0"]
  screen
}

fn change(screen: Screen, label: Str) {
  screen.tab.click(label)
  pass_a_frame()
}

fn cut(screen: Screen, x: F64, y: F64) {
  screen.tap(x, y)
  pass_a_frame()
}

fn press(screen: Screen, key: Str) {
  screen.tab.press(key)
  pass_a_frame()
}

fn take_steps(screen: Screen, count: Int) {
  for _ in 0..count { press(screen, ".") }
}

// The worms, those delivered, the knots tied, and the messages that gave up if any has.
fn counts(screen: Screen) -> List<Text> { figures(screen)[..2] + figures(screen)[3..] }

fn alarm(screen: Screen) -> List<Text> { screen.tab.texts(css(".alarm")) }

// The cut is between columns 8 and 9, in row 10.
test "the traffic goes on through a cut, a scheme and second lanes" {
  set_time_limit(5m)
  screen = first_pause()
  cut(screen, 8.0, 9.5)
  take_steps(screen, 10)
  expect counts(screen)[..2] == ["83", "48"]

  change(screen, "West first")
  expect counts(screen)[0] == "63"

  take_steps(screen, 10)
  change(screen, "Second lanes at the side seam")
  expect counts(screen)[..2] == ["80", "71"]

  take_steps(screen, 80)
  expect counts(screen)[..3] == ["83", "409", "0"]
}

// The cuts are the west, north and south links of column 13, row 9.
test "a crowd goes round three cuts at the hot spot, or dissolves, and later messages give up" {
  set_time_limit(5m)
  screen = first_pause()
  change(screen, "West first")
  click_all(screen.tab, ["Traffic", "Hot spot"])
  screen.tab.type("Crowding", "80")
  screen.tab.type("Length", "2")
  take_steps(screen, 100)
  expect counts(screen) == ["609", "526", "2"]

  for (x, y, worms) in [(12.0, 8.5, "607"), (12.5, 8.0, "603"), (12.5, 9.0, "553")] {
    cut(screen, x, y)
    expect counts(screen)[0] == worms
  }

  take_steps(screen, 50)
  expect counts(screen) == ["499", "601", "4", "81"]
}

test "a knot that may not snap stops the whole grid, and goes in the first step that it may" {
  set_time_limit(5m)
  screen = first_pause()
  screen.tab.click("Traffic")
  snap_switch = css("label", showing: "Old knots snap")
  change(screen, snap_switch)
  for steps in [200, 20] {
    take_steps(screen, steps)
    expect counts(screen) == ["88", "263", "1"]
    expect alarm(screen) == ["5 worms are knotted, with 83 stuck behind."]
  }

  change(screen, snap_switch)
  take_steps(screen, 1)
  expect counts(screen)[..2] == ["9", "263"] and alarm(screen).is_empty()
}

test "the keys pause, tie a knot that's tight after three steps, and play" {
  set_time_limit(5m)
  screen = looking.open()
  press(screen, "p")
  expect screen.tab.is_visible("Play") and counts(screen)[0] == "84"
  press(screen, "t")
  expect counts(screen)[0] == "85"

  take_steps(screen, 2)
  expect counts(screen)[2] == "0" and alarm(screen).is_empty()
  take_steps(screen, 1)
  expect counts(screen)[2] == "1" and alarm(screen) == ["4 worms are knotted."]

  paused = counts(screen)
  press(screen, "p")
  wait(1s)
  expect screen.tab.is_visible("Pause") and counts(screen) != paused
}
