import test_tabs { css, open_tab, wait }
import ./looking { brightness, is_gold, is_pale, is_red, is_violet, is_worm }
import ./rules/grid { Grid, Lane }
import ./rules/layout { Layout }
import ./rules/network { Network, Settings }

with test_tabs

// The network that the page opens with, as it is during the first tick.
fn opening_network() -> Network {
  var network = Network(Layout(Grid { width: 24, height: 16 }), 1)
  for _ in 0..16 { network.tick(Settings {}) }
  network
}

test "worms are drawn in the lanes that they hold, and free lanes are dark" {
  set_time_limit(2m)
  screen = looking.open()
  screen.draw()
  traffic = opening_network().traffic
  stretched = traffic.worms.values().filter(worm => worm.nose() - worm.tail() >= 5)
  for worm in stretched[..8] { expect is_worm(screen.color_of(worm.route[worm.nose() - 3])) }

  on_a_route = Set.of(traffic.worms.values().flat_map(worm => worm.route))
  free = List
    .filled_by(20, k => Lane { from: 100 + 7 * k, heading: :west })
    .filter(lane => not on_a_route.has(lane))
  expect free.size > 5 and free.all(lane => brightness(screen.color_of(lane)) < 90)
}

test "the world repeats, dimly, beyond the seams" {
  set_time_limit(2m)
  screen = looking.open()
  screen.draw()
  on_the_left = opening_network().traffic.worms
      .values()
      .filter(worm => worm.nose() - worm.tail() >= 5)
      .flat_map(worm => worm.route[worm.tail() + 1..worm.nose() - 2])
      .first_where(lane => lane.from % 24 == 0 and lane.heading == :east)
    else panic("a worm is there")
  y = F64(on_the_left.from / 24) + 0.625
  expect 60 < brightness(screen.color_at(25.0, y)) < brightness(screen.color_at(1.0, y)) * 2 / 3
}

test "a drag brings the seam into the middle" {
  set_time_limit(2m)
  screen = looking.open()
  screen.draw()
  expect brightness(screen.color_at(12.0, 3.0)) < 50

  screen.point_at(6.0, 8.0)
  screen.tab.pointer_down()
  screen.point_at(18.0, 8.0)
  screen.tab.pointer_up()
  screen.draw()
  expect brightness(screen.color_at(12.0, 3.0)) > 90
}

test "pointing at a link outlines it, a click cuts it, and another mends it" {
  set_time_limit(2m)
  screen = looking.open()
  screen.tap(20.0, 3.5)
  wait(500ms)
  screen.draw()
  expect is_pale(screen.color_at(19.88, 3.5)) and is_pale(screen.color_at(20.12, 3.5))
  expect is_pale(screen.color_at(20.0, 3.2))

  screen.tap(20.0, 3.5)
  screen.point_at(2.0, 2.0)
  screen.draw()
  expect not is_pale(screen.color_at(19.88, 3.5)) and not is_pale(screen.color_at(20.0, 3.2))
}

test "a chosen junction is ringed" {
  set_time_limit(2m)
  screen = looking.open()
  screen.tap(12.5, 8.5)
  screen.point_at(2.0, 2.0)
  screen.draw()
  expect is_pale(screen.color_at(12.5 + 0.255, 8.5 - 0.255))
}

test "second lanes are drawn beside the first, and their seam turns violet" {
  set_time_limit(2m)
  screen = looking.open()
  screen.draw()
  beside_links =
    List.filled_by(12, k => Lane { from: 50 + 25 * k, heading: :east, is_second: true })
  expect not is_violet(screen.color_at(0.0, 3.0))
  expect beside_links.count(lane => brightness(screen.color_of(lane)) < 45) > 8

  screen.tab.click("Second lanes at the side seam")
  screen.draw()
  expect is_violet(screen.color_at(0.0, 3.0)) and not is_violet(screen.color_at(3.0, 0.0))
  expect beside_links.all(lane => brightness(screen.color_of(lane)) >= 45)
}

// One lane from each side of the circle that's shown at first, which is a square of three links by
// three. When it's tied, these lanes have the middles of the four worms.
const middle_square = [
  Lane { from: 7 * 24 + 12, heading: :east },
  Lane { from: 8 * 24 + 14, heading: :south },
  Lane { from: 10 * 24 + 13, heading: :west },
  Lane { from: 9 * 24 + 11, heading: :north },
]

test "a possible circle is drawn in gold, and moves when the rules change" {
  set_time_limit(2m)
  screen = looking.open()
  screen.draw()
  expect middle_square.all(lane => is_gold(screen.color_of(lane)))

  screen.tab.click("Across first")
  screen.draw()
  expect not is_gold(screen.color_of(middle_square[0]))
  expect [0, 5, 15].all(row => is_gold(screen.color_of(Lane {
    from: row * 24 + 12,
    heading: :south,
  })))
}

test "tying the circle makes a red knot there, which a ban undoes" {
  set_time_limit(2m)
  screen = looking.open()
  screen.tab.click("Tie it")
  wait(2s)
  screen.draw()
  expect middle_square.all(lane => is_red(screen.color_of(lane)))

  screen.tab.click("Across first")
  wait(3s)
  screen.draw()
  expect not middle_square.any(lane => is_red(screen.color_of(lane)))
}

test "without a GPU, the page says what it needs" {
  tab = open_tab("/")
  wait(100ms)
  expect tab.is_visible("This page needs WebGPU.")
}
