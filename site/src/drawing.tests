// These look at how the worms, their lanes and the marks on the grid are drawn.
import test_tabs { wait }
import ./clicking { click_all }
import ./looking { Screen, brightness, is_orange, is_violet, is_worm }
import ./opening { figures, opening_network, run_until }
import ./rules/grid { Lane }
import ./rules/samples { layout_of, medium, vast }
import ./rules/settings { Settings }
import ./rules/worm { Worm }

with test_tabs

test "worms are drawn in the lanes that they hold, and free lanes are dark" {
  set_time_limit(5m)
  screen = looking.open()
  screen.draw()
  traffic = opening_network().traffic
  stretched = traffic.worms.values().filter(worm => worm.nose() - worm.tail() >= 5)
  for worm in stretched[..8] { expect is_worm(screen.color_of(worm.route[worm.nose() - 3])) }

  on_a_route = Set.of(traffic.worms.values().flat_map(worm => worm.route))
  free = List
    .filled_by(20, k => Lane { from: 100 + 7 * k, heading: :west })
    .filter(lane => not on_a_route.has(lane))
  expect free.size > 5 and free.all(lane => brightness(screen.color_of(lane)) < 90)
}

test "between ticks, a moving worm's head glides into its new lane" {
  set_time_limit(5m)
  screen = looking.open()
  screen.tab.click("Traffic")
  screen.tab.type("Speed", "1")
  moving = opening_network().traffic.worms
    .values()
    .filter(worm => worm.waited == 0 and 3 <= worm.progress < worm.route.size)
  entered = moving[..5].map(worm => worm.route[worm.progress - 1])
  screen.draw()
  expect not entered.any(lane => is_worm(screen.color_of(lane, along: 0.42)))

  wait(850ms)
  screen.draw()
  expect entered.all(lane => brightness(screen.color_of(lane, along: 0.42)) > 110)
}

test "a worm that's coming out has a black burrow with a bright rim" {
  set_time_limit(5m)
  screen = looking.open()
  screen.draw()
  worms = opening_network().traffic.worms.values()

  // Another worm that's passing the junction would cover the burrow.
  emerging = worms.filter(
    worm => 2 <= worm.progress < worm.length - 1
      and worms.count(other => passes(other, worm.route[0].from)) == 1
  )
  expect not emerging.is_empty()
  for worm in emerging {
    colors = screen.colors_between(
      screen.beside(worm.route[0], -0.06, 0.125),
      screen.beside(worm.route[0], -0.22, 0.125),
      6,
    )
    expect brightness(colors[0]) < 30 and colors.any(color => brightness(color) > 80)
  }
}

fn passes(worm: Worm, junction: Int) -> Bool {
  worm.route[max(worm.tail() - 1, 0)..worm.nose()].any(
    lane => lane.from == junction or medium.end_of(lane) == junction
  )
}

test "a ripple spreads from where a message arrives" {
  set_time_limit(5m)
  screen = looking.open()
  var network = opening_network()
  _ = network.take_events()
  network.tick(Settings {})
  some(:delivered(worm)) = network.take_events().first() else panic("one arrives in this tick")
  last = worm.route[worm.route.size - 1]
  screen.tab.press(".")

  // By the time that it's looked at, the ring is about 0.4 of a link from the burrow.
  expect screen.flashes_at(
    List.filled_by(10, k => screen.beside(last, 1.25 + F64(k) * 0.03, 0.125))
  )
}

test "second lanes are drawn beside the first, and their seam turns violet" {
  set_time_limit(5m)
  screen = looking.open()
  screen.draw()
  beside_links =
    List.filled_by(12, k => Lane { from: 50 + 25 * k, heading: :east, is_second: true })
  expect not is_violet(screen.color_at(0.0, 3.0))
  expect beside_links.count(lane => brightness(screen.color_of(lane)) < 45) > 8

  screen.tab.click("Second lanes at the side seam")
  screen.draw()
  expect is_violet(screen.color_at(0.0, 3.0)) and not is_violet(screen.color_at(3.0, 0.0))
  expect beside_links.all(lane => brightness(screen.color_of(lane)) >= 45)
}

test "a worm that has crossed a doubled seam is drawn in the second lane" {
  set_time_limit(5m)
  screen = looking.open()
  screen.tab.click("Second lanes at the side seam")
  var network = opening_network()
  network.lay_out(layout_of(medium, [:double(:side)]))
  run_until(screen, edit network, it => it.tally.delivered > 70)
  necks = network.traffic.worms.filter_map((_, worm) => if worm.nose() - worm.tail() >= 5 {
    worm.route[worm.nose() - 3]
  } else {
    none
  })

  in_second = necks.filter(lane => lane.is_second)
  expect in_second.size >= 3 and in_second.all(lane => brightness(screen.color_of(lane)) > 80)
}

test "the world repeats, dimly, beyond the seams" {
  set_time_limit(5m)
  screen = looking.open()
  screen.draw()
  on_the_left = opening_network().traffic.worms
      .values()
      .filter(worm => worm.nose() - worm.tail() >= 5)
      .flat_map(worm => worm.route[worm.tail() + 1..worm.nose() - 2])
      .first_where(lane => lane.from % 24 == 0 and lane.heading == :east)
    else panic("a worm is there")
  y = F64(on_the_left.from / 24) + 0.625
  expect 60 < brightness(screen.color_at(25.0, y)) < brightness(screen.color_at(1.0, y)) * 2 / 3
}

test "the hot spot is marked at column 13, row 9, just while that's the pattern" {
  set_time_limit(5m)
  screen = looking.open()
  click_all(screen.tab, ["Pause", "Across first", "Traffic", "Hot spot"])
  ring = [(0.47, 0.47), (-0.47, 0.47), (0.47, -0.47), (-0.47, -0.47)]
  screen.draw()
  expect ring.all(((x, y)) => is_orange(screen.color_at(12.5 + x, 8.5 + y)))

  screen.tab.click("Nearby")
  screen.draw()
  expect not ring.any(((x, y)) => is_orange(screen.color_at(12.5 + x, 8.5 + y)))
}

test "the vast grid has thousands of worms" {
  set_time_limit(5m)
  screen = Screen { ..looking.open(), grid: vast }
  click_all(screen.tab, ["Traffic", "Vast"])
  wait(100ms)
  screen.draw()
  expect figures(screen)[0].replace(",", "").to_int() is some(count) and count > 2000
  expect screen.colors_between((100.0, 70.3), (128.0, 79.0), 30)
      .count(color => brightness(color) > 90)
    > 5
}
