// Helpers for tests that follow the opening page with a network of their own.
import test_tabs { css, wait }
import ./look/track { Track }
import ./looking { Screen }
import ./rules/layout { Layout }
import ./rules/network { Network }
import ./rules/samples { medium }
import ./rules/settings { Settings }
import ./rules/worm { Worm }

// The network that the page opens with, as it is during the first tick.
pub fn opening_network() -> Network {
  var network = Network(Layout(medium), 1)
  for _ in 0..16 { network.tick(Settings {}) }
  network
}

pub fn figures(screen: Screen) -> List<Text> { screen.tab.texts(css(".gauges dd")) }

// Runs the network on until it's ready, and the page on to the middle of that tick. The page moves
// five ticks a second, and this and a draw take a whole number of them, to keep the two in step.
pub fn run_until(screen: Screen, edit network: Network, is_ready: fn(Network) -> Bool) {
  var ticks = 0
  while not is_ready(network) {
    _ = network.take_events()
    network.tick(Settings {})
    ticks += 1
  }

  wait(200ms * ticks + 80ms)
  screen.draw()
  wait(80ms)
  network.tick(Settings {})
}

// The figures depend on every worm's route, so they'd soon differ on any other layout.
pub fn expect_to_run_on(
  screen: Screen,
  edit network: Network,
  layout: Layout,
  verdict: Str,
  settings: Settings = Settings {},
) {
  expect screen.tab.texts(css(".verdict h2")) == [verdict]
  network.lay_out(layout)
  for _ in 0..6 {
    screen.tab.press(".")
    wait(40ms)
    network.tick(settings)
    expect figures(screen)[..2] == ["{network.traffic.worms.size}", "{network.tally.delivered}"]
  }
}

pub fn has_far_to_go(worm: Worm) -> Bool { worm.nose() >= 3 and worm.route.size - worm.nose() >= 4 }

// A step of a route goes through a junction and then along a lane, as `share` goes from 0 to 1.
pub fn point_at_worm(screen: Screen, worm: Worm, step: Size, share: F32) {
  track = Track.along(screen.grid, worm.route, step)
  point = track.junction + track.point_at(share).0
  screen.point_at(F64(point.x), F64(point.y))
  screen.draw()
}
