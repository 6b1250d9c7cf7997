import ./grid { Grid, Heading, Seam }
import ./samples { Change, Sample }
import ./schemes { Scheme }
import ./survey { Survey }
import ./turns { Turn }
import ./verdict { is_circle }

const rush_hour = Settings { crowding: 70, length: 6, knots_snap: false }

fn run(edit network: Network, settings: Settings, ticks: Int) {
  for _ in 0..ticks { network.tick(settings) }
}

fn open_network() -> Network { Network(Layout(Grid { width: 12, height: 8 }), 1) }

test "with no rules, heavy traffic knots and everything stops" {
  var network = open_network()
  run(edit network, rush_hour, 400)
  delivered = network.tally.delivered
  run(edit network, rush_hour, 50)
  expect network.tally.delivered == delivered
  expect network.stuck.size == network.traffic.worms.size
  expect network.tally.knots == network.knots.size > 0
}

test "the same traffic flows for good on a knot-free layout, and no message is lost" {
  var layout = Layout(Grid { width: 12, height: 8 })
  each(Scheme.across_first, Scheme.odd_even).apply(edit layout)
  for seam in Seam.all { layout.double(seam, true) }
  var network = Network(layout, 1)
  run(edit network, rush_hour, 400)
  expect network.tally.delivered > 300 and network.tally.knots == 0 and network.tally.lost == 0

  run(edit network, Settings { ..rush_hour, crowding: 0 }, 200)
  expect network.traffic.worms.is_empty()
}

test "a knot snaps after 40 ticks, if knots may" {
  var network = open_network()
  network.spring_trap(samples.walk(network.traffic.layout.grid, 0, [:east, :south, :west, :north]))
  run(edit network, Settings { crowding: 0 }, 41)
  expect network.traffic.worms.size == 4 and network.tally.knots == 1

  network.tick(Settings { crowding: 0 })
  expect network.traffic.worms.is_empty() and network.knots.is_empty()
  expect network.take_events().count(event => event is :snapped(_)) == 4
}

test "a snap takes the whole jam with it" {
  var network = open_network()
  run(edit network, rush_hour, 400)
  network.tick(Settings { crowding: 0 })
  expect network.traffic.worms.is_empty()
}

test "a message with no route is counted as lost" {
  var layout = Layout(Grid { width: 12, height: 8 })
  for turn in Turn.all { layout.ban_everywhere(turn, true) }
  var network = Network(layout, 1)
  run(edit network, Settings {}, 20)
  expect network.tally.lost == network.take_events().count(event => event is :no_route(_)) > 20
}

test "a large grid keeps its crowd when its seams are cut" {
  var layout = Layout(Grid { width: 100, height: 60 })
  Scheme.across_first.apply(edit layout)
  for seam in Seam.all { layout.cut_seam(seam, true) }
  var network = Network(layout, 1)
  run(edit network, Settings {}, 16)
  expect network.traffic.worms.size > 1200 and network.tally.lost == 0
}

test "a tick gives up on sending once it has searched for long enough" {
  var layout = Layout(Grid { width: 100, height: 60 })
  for junction in 0..6000 by 2 {
    for heading in Heading.all {
      if junction % 200 < 100 { layout.cut(layout.grid.link(junction, heading), true) }
    }
  }

  var network = Network(layout, 1)
  network.tick(Settings {})
  expect 8000 < network.router.visit_count < 16_000
}

test "any circle that's shown can be made a real knot, even in traffic" (sample: Sample, seed: u8) {
  layout = sample.layout()
  :circle(lanes) = Survey.of(layout).verdict else return
  var network = Network(layout, seed)
  run(edit network, rush_hour, 10)
  network.spring_trap(lanes)
  run(edit network, rush_hour, 8)
  expect network.knots.any(knot => knot.is_tight and Set.of(knot.lanes) == Set.of(lanes))
}

// The slow way to learn which worms are stuck is to send no more, and see who never arrives.
test "knots are found whenever some worms can never arrive, as the layout changes" (
  changes: List<Change>,
  seed: u8,
) {
  var layout = Layout(Grid { width: 5, height: 4 }), network = Network(layout, seed)
  for change in changes {
    run(edit network, rush_hour, 6)
    expect network.knots.all(knot => is_circle(layout, knot.lanes))
    samples.apply(edit layout, change)
    network.lay_out(layout)
  }

  run(edit network, rush_hour, 30)
  stuck_early = network.stuck
  run(edit network, Settings { ..rush_hour, crowding: 0 }, 200)
  expect network.stuck == Set.of(network.traffic.worms.keys())
  expect network.knots.all(knot => knot.is_tight)
  for id in stuck_early { expect network.stuck.has(id) }
}
