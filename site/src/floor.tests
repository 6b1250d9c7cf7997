// These look at the layout itself, on a small grid from which the worms have gone.
import test_tabs { css, wait }
import ./clicking { click_all, wall_in }
import ./looking { Screen, brightness, is_mint, is_pink, is_red, open_empty }
import ./rules/grid { Lane }
import ./rules/samples { large, small }

with test_tabs

// The middle of the rail that turns from east to north, at the junction in column 2 and row 1.
fn rail_color(screen: Screen) -> test_tabs.TestColor { screen.color_at(2.5 - 0.017, 1.5 - 0.017) }

test "a turn's rail goes when it's banned everywhere, and is red where it alone is banned" {
  set_time_limit(5m)
  screen = open_empty(small)
  click_all(screen.tab, ["Ban north to west", "Ban west to south", "Ban south to east"])
  screen.draw()
  allowed = brightness(rail_color(screen))

  screen.tab.click("Ban east to north")
  screen.draw()
  expect brightness(rail_color(screen)) < allowed - 15

  screen.tab.click("Ban east to north")
  screen.tap(2.5, 1.5)
  screen.tab.click("Ban east to north")
  screen.draw()
  expect is_red(rail_color(screen))
}

test "a cut link has a no-entry sign, alone or along a seam, and no other link has" {
  set_time_limit(5m)
  screen = open_empty(small)
  screen.tap(2.5, 2.0)
  screen.tab.click("Cut the side seam")
  screen.draw()
  expect screen.has_sign_at(2.5, 2.0) and not screen.has_sign_at(2.0, 2.5)
  expect [0.5, 3.5, 7.5].all(y => screen.has_sign_at(0.03, y)) and not screen.has_sign_at(3.5, 0.03)
}

test "on the large grid, the marks are on the two ends of the link that strands trips" {
  set_time_limit(5m)
  screen = open_empty(large)
  wall_in(screen.tab, large)
  wait(100ms)
  screen.tap(10.0, 1.5)
  wait(8s)
  screen.draw()
  expect is_pink(screen.color_at(9.5, 1.8)) and is_pink(screen.color_at(10.5, 1.8))

  screen.tab.click("Undo")
  screen.draw()
  expect not is_pink(screen.color_at(9.5, 1.8))
}

test "the ends of a trip that has no route are marked in pink" {
  set_time_limit(5m)
  screen = open_empty(small)
  for (x, y) in [(6.0, 3.5), (7.0, 3.5), (6.5, 3.0), (6.5, 4.0)] { screen.tap(x, y) }
  screen.draw()

  // The sender is the middle junction, and its ring doesn't reach as far out as a square's corner.
  expect is_pink(screen.color_at(6.5 + 0.21, 4.5 + 0.21))
    and not is_pink(screen.color_at(6.5 + 0.3, 4.5 + 0.26))
  expect is_pink(screen.color_at(6.5 + 0.3, 3.5 + 0.26))
}

test "the alarm for a knot with no queue doesn't mention one" {
  set_time_limit(5m)
  screen = open_empty(small)
  screen.tab.click("Tie it")
  wait(2s)
  expect screen.tab.texts(css(".alarm")) == ["4 worms are knotted."]
}

// Under these rules the highest lane has 18 moves below it, counting itself. `high` has 14 and
// `low` has 2, so the tide reaches them 4 and 16 eighteenths of the way through its five seconds.
test "the tide runs when a layout becomes knot-free, from the high lanes to the low" {
  set_time_limit(5m)
  screen = open_empty(small)
  click_all(screen.tab, ["Across first", "Cut the side seam", "Cut the top seam"])
  (high, low) =
    (Lane { from: 3 * 12 + 1, heading: :east }, Lane { from: 5 * 12 + 3, heading: :south })
  wait(1300ms)
  screen.draw()
  expect is_mint(screen.color_of(high)) and not is_mint(screen.color_of(low))

  wait(10s)
  screen.tab.click("Show why")
  wait(4700ms)
  screen.draw()
  expect is_mint(screen.color_of(low)) and not is_mint(screen.color_of(high))
}
