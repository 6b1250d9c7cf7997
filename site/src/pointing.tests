// These look at what the pointer and the keys pick out.
import test_tabs { css, wait }
import ./clicking { click_all }
import ./looking { brightness, is_pale, is_red }
import ./opening { expect_to_run_on, has_far_to_go, opening_network, point_at_worm }
import ./rules/network { Network }
import ./rules/samples { layout_of, medium }
import ./rules/worm { Worm }

with test_tabs

test "a drag brings the seam into the middle" {
  set_time_limit(5m)
  screen = looking.open()
  screen.draw()
  expect brightness(screen.color_at(12.0, 3.0)) < 50

  screen.point_at(6.0, 8.0)
  screen.tab.pointer_down()
  screen.point_at(18.0, 8.0)
  screen.tab.pointer_up()
  screen.draw()
  expect brightness(screen.color_at(12.0, 3.0)) > 90
}

test "pointing at a link outlines it, a click cuts it, and another mends it" {
  set_time_limit(5m)
  screen = looking.open()
  screen.tap(20.0, 3.5)
  wait(2s)
  screen.draw()
  expect screen.has_sign_at(20.0, 3.5)
  expect is_pale(screen.color_at(20.0, 3.2))

  screen.tap(20.0, 3.5)
  screen.point_at(2.0, 2.0)
  screen.draw()
  expect not is_red(screen.color_at(20.0, 3.35)) and not is_pale(screen.color_at(20.0, 3.2))
}

test "an arrow key brings a link to the middle, and outlines it until the focus leaves" {
  set_time_limit(5m)
  screen = looking.open()
  screen.tab.press_in(css("canvas"), "down")
  screen.draw()
  expect is_pale(screen.color_at(12.0, 8.3))

  screen.tab.press("tab")
  screen.draw()
  expect not is_pale(screen.color_at(12.0, 8.3))
}

test "a chosen junction is ringed" {
  set_time_limit(5m)
  screen = looking.open()
  screen.tap(12.5, 8.5)
  screen.point_at(2.0, 2.0)
  screen.draw()
  expect is_pale(screen.color_at(12.5 + 0.255, 8.5 - 0.255))
}

test "a first click hides the hint, and a junction is let go by a click on it or on a gap" {
  set_time_limit(5m)
  screen = looking.open()
  tab = screen.tab
  (here, everywhere) = ("at column 6, row 6", "click one to ban it everywhere")
  tab.click("Pause")
  expect tab.count(css(".hint")) == 1

  screen.tap_junction(6, 6)
  expect tab.count(css(".hint")) == 0 and tab.texts(css(".scope")) == [here]
  screen.tap_junction(6, 6)
  expect tab.texts(css(".scope")) == [everywhere]
  screen.tap_junction(6, 6)
  expect tab.texts(css(".scope")) == [here]

  // This is the gap between columns 6 and 7, and rows 6 and 7.
  screen.tap(6.0, 6.0)
  expect tab.texts(css(".scope")) == [everywhere] and tab.is_disabled("Undo")
}

test "while it's paused, pointing at a worm shows the rest of its route" {
  set_time_limit(5m)
  screen = looking.open()
  screen.tab.click("Pause")
  worm = opening_network().traffic.worms
      .values()
      .first_where(it => it.nose() >= 3 and it.route.size - it.nose() >= 4)
    else panic("one has far to go")
  ahead = worm.route[worm.nose()..]
  screen.draw()
  expect not ahead.any(lane => is_pale(screen.color_of(lane)))

  (x, y) = screen.beside(worm.route[worm.nose() - 1], 0.45, 0.125)
  screen.point_at(x, y)
  screen.draw()
  expect ahead.all(lane => is_pale(screen.color_of(lane)))
}

test "a paused worm's route shows when it's pointed at in a junction" {
  set_time_limit(5m)
  screen = looking.open()
  screen.tab.click("Pause")
  worm = opening_network().traffic.worms.values().first_where(has_far_to_go) else panic("one has")
  point_at_worm(screen, worm, worm.nose() - 2, 0.35)
  expect worm.route[worm.nose()..].all(lane => is_pale(screen.color_of(lane)))
}

fn far_to_go_in(network: Network, is_second: Bool) -> Worm? {
  network.traffic.worms.values()
    .first_where(it => has_far_to_go(it) and it.route[it.nose() - 3].is_second == is_second)
}

test "a paused worm's route shows from all along its body, in either set of lanes" {
  set_time_limit(5m)
  screen = looking.open()
  click_all(screen.tab, ["Pause", "Second lanes at the side seam"])
  var network = opening_network()
  layout = layout_of(medium, [:double(:side)])
  while far_to_go_in(network, true) is none {
    expect_to_run_on(screen, edit network, layout, "Can knot")
  }

  for is_second in [true, false] {
    worm = far_to_go_in(network, is_second) else panic("each set of lanes has one")
    ahead = worm.route[worm.nose() + 2]
    screen.tab.hover("Play")
    screen.draw()
    expect not is_pale(screen.color_of(ahead))
    for (behind, share) in [(2, F32(0.85)), (2, 0.35), (3, 0.6), (3, 0.1)] {
      point_at_worm(screen, worm, worm.nose() - behind, share)
      expect is_pale(screen.color_of(ahead))
    }
  }
}
