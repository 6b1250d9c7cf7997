import ./grid { Grid, Heading }
import ./models { fewest_links_left, is_open_to }
import ./patterns { Pattern }
import ./samples {
  Change, Sample, banning, both_cut, both_doubled, changed, junction_in, layout_of, medium, no_more,
  small, tiny, vast,
}
import ./schemes { Scheme }
import ./survey { Survey }
import ./turns { Turn }
import ./verdict { is_circle }

const rush_hour = Settings { crowding: 70, length: 6, knots_snap: false }

fn run(edit network: Network, settings: Settings, ticks: Int) {
  for _ in 0..ticks { network.tick(settings) }
}

fn open_network() -> Network { Network(Layout(small), 1) }

// The first knot comes by chance, after about 200 ticks on average, and then the jam spreads.
fn jammed_network() -> Network {
  var network = open_network()
  for _ in 0..2000 {
    if network.stuck.is_empty() { network.tick(rush_hour) }
  }

  run(edit network, rush_hour, 250)
  network
}

test "with no rules, heavy traffic knots and everything stops" {
  var network = jammed_network()
  delivered = network.tally.delivered
  run(edit network, rush_hour, 50)
  expect network.tally.delivered == delivered
  expect network.stuck.size == network.traffic.worms.size
  expect network.tally.knots == network.knots.size > 0
}

test "heavy traffic flows for good on a knot-free layout, and no message gives up" {
  scheme = each(Scheme.across_first, Scheme.odd_even)
  var network = Network(layout_of(small, both_doubled, scheme: scheme), 1)
  run(edit network, rush_hour, 400)
  expect network.tally.delivered > 300 and network.tally.knots == 0 and network.tally.gave_up == 0

  run(edit network, Settings { ..rush_hour, crowding: 0 }, 200)
  expect network.traffic.worms.is_empty()
}

test "a knot snaps after 40 ticks, if knots may" {
  var network = open_network()
  network.tie_knot(samples.walk(network.traffic.layout.grid, 0, [:east, :south, :west, :north]))
  run(edit network, no_more, 41)
  expect network.traffic.worms.size == 4 and network.tally.knots == 1

  network.tick(no_more)
  expect network.traffic.worms.is_empty() and network.knots.is_empty()
  expect network.take_events().count(event => event is :snapped(_)) == 4
}

test "a snap takes the whole jam with it" {
  var network = jammed_network()
  network.tick(no_more)
  expect network.traffic.worms.is_empty()
}

test "a snap leaves a younger knot alone" {
  var network = open_network()
  for corner in [0, 40] {
    network.tie_knot(samples.walk(network.traffic.layout.grid, corner, [
      :east, :south, :west, :north,
    ]))
    run(edit network, no_more, 25)
  }

  expect network.traffic.worms.keys() == [4, 5, 6, 7] and network.tally.knots == 2
}

test "a message with no route is counted as giving up" {
  var network = Network(layout_of(small, banning(Turn.all)), 1)
  run(edit network, Settings {}, 20)
  expect network.tally.gave_up == network.take_events().count(event => event is :gave_up(_)) > 20
}

test "a large grid keeps its crowd when its seams are cut" {
  layout = layout_of(Grid { width: 100, height: 60 }, both_cut, scheme: :across_first)
  var network = Network(layout, 1)
  run(edit network, Settings {}, 16)
  expect network.traffic.worms.size > 1200 and network.tally.gave_up == 0
}

test "no message gives up on the vast grid, with Across first and second lanes at both seams" {
  set_time_limit(5m)
  var network = Network(layout_of(vast, both_doubled, scheme: :across_first), 1)
  for _ in 0..1000 {
    network.tick(Settings {})
    _ = network.take_events()
  }

  expect network.tally.gave_up == 0 and network.traffic.worms.size > 2000
}

test "a vast grid that's cut in two keeps its crowd, and just the trips between halves give up" {
  set_time_limit(5m)
  scheme = each(Scheme.across_first, Scheme.anything_goes)
  var network = Network(layout_of(vast, samples.down_the_middle(80), scheme: scheme), 1)
  run(edit network, Settings {}, 300)
  expect network.traffic.worms.size > 2000 and network.tally.gave_up > 1000
  for event in network.take_events() {
    :gave_up(trip) = event else continue
    expect (vast.column_number(trip.from) <= 64) != (vast.column_number(trip.to) <= 64)
  }
}

// The way between the halves is through the last row, so a search for it covers most of one.
test "a tick stops sending once it has searched for long enough" {
  var network = Network(layout_of(vast, samples.down_the_middle(79)), 1)
  network.tick(Settings {})
  expect 8000 < network.senders.router.visit_count < 10_000 and network.tally.gave_up == 0
}

test "any circle that's shown can be made a real knot, even in traffic" (sample: Sample, seed: u8) {
  layout = sample.layout()
  :circle(lanes) = Survey.of(layout).verdict else return
  var network = Network(layout, seed)
  run(edit network, rush_hour, 10)
  network.tie_knot(lanes)
  run(edit network, rush_hour, 8)
  expect network.knots.any(knot => knot.is_tight and Set.of(knot.lanes) == Set.of(lanes))
}

// Who waits for whom, worked out from where the worms lie, and not from the traffic's own records.
fn waits_in(traffic: Traffic) -> Map<WormId, WormId> {
  var lying_in = Map<Lane, WormId>(), waits = Map<WormId, WormId>()
  for id, worm in traffic.worms {
    for lane in worm.route[worm.tail()..worm.nose()] { lying_in[lane] = id }
  }

  for id, worm in traffic.worms {
    if worm.wanted() is some(lane) and lying_in.get(lane) is some(other) { waits[id] = other }
  }

  waits
}

// A worm is stuck if its chain of waiting never ends, and a ring is a chain that comes back to its
// start. Each ring is given from its oldest worm.
fn plain_jams_in(traffic: Traffic) -> (List<List<WormId>>, Set<WormId>) {
  waits = waits_in(traffic)
  var rings = List<List<WormId>>(), stuck = Set<WormId>()
  for start, _ in waits {
    var chain: List<WormId> = [start]
    while waits.get(chain[chain.size - 1]) is some(next) {
      if chain.has(next) {
        stuck.add(start)
        if next == start and start == chain.min() { rings.push(chain) }
        break
      }

      chain.push(next)
    }
  }

  (rings, stuck)
}

fn tight_rings(network: Network) -> List<List<WormId>> {
  network.knots.filter(knot => knot.is_tight).map(knot => knot.worms).sorted()
}

fn expect_plain_jams(network: Network) {
  (rings, stuck) = plain_jams_in(network.traffic)
  expect tight_rings(network) == rings.sorted() and network.stuck == stuck
  expect network.knots.all(knot => is_circle(network.traffic.layout, knot.lanes))
}

// At each tick, the knots have to be the plain search's, and each new one has to be counted.
fn run_watched(edit network: Network, settings: Settings, ticks: Int) {
  for _ in 0..ticks {
    (earlier, count) = (tight_rings(network), network.tally.knots)
    network.tick(settings)
    expect_plain_jams(network)
    expect network.tally.knots == count + tight_rings(network).count(ring => not earlier.has(ring))
  }
}

test "knots that tie themselves are found and counted in the tick that they close" {
  var network = Network(Layout(small), each(1..=6))
  run_watched(edit network, Settings { ..rush_hour, knots_snap: true }, 600)
  expect network.tally.knots > 0
}

test "a ring of 14 worms round the vast grid is found, and so is one of 22 round the largest" {
  (height, count) = each((80, 14), (128, 22))
  layout = layout_of(Grid { width: 128, height }, [], scheme: :across_first)
  var network = Network(layout, 1)
  network.tie_knot(Survey.of(layout).circle())
  run_watched(edit network, no_more, 6)
  expect network.knots is [knot] and knot.is_tight and knot.lanes.size == height
  expect network.stuck.size == count and network.tally.knots == 1
}

// Traffic on a small grid seldom knots by itself, so this ties one wherever it can.
fn tie_if_possible(edit network: Network) {
  survey = Survey.of(network.traffic.layout)
  if not survey.is_knot_free() { network.tie_knot(survey.circle()) }
  expect_plain_jams(network)
  run_watched(edit network, rush_hour, 6)
  expect network.stuck.is_empty() == survey.is_knot_free()
}

// The slow way to learn which worms are stuck is to send no more, and see who never arrives.
test "knots are found whenever some worms can never arrive, as the layout changes" (
  changes: List<Change>,
  seed: u8,
  is_roomy: Bool,
) {
  set_time_limit(2m)
  grid = if is_roomy { Grid { width: 9, height: 7 } } else { tiny }
  var layout = Layout(grid), network = Network(layout, seed)
  for change in changes {
    tie_if_possible(edit network)
    layout = changed(layout, [change])
    network.lay_out(layout)
    expect_plain_jams(network)
  }

  tie_if_possible(edit network)
  run_watched(edit network, rush_hour, 30)
  stuck_early = network.stuck
  run(edit network, Settings { ..rush_hour, crowding: 0 }, 200)
  expect network.stuck == Set.of(network.traffic.worms.keys())
  expect network.knots.all(knot => knot.is_tight)
  for id in stuck_early { expect network.stuck.has(id) }
}

// ## Detours

// One worm of 3 segments on Medium, which has made so many moves. Each leg of its route is a
// heading and a number of links. It's here because only this file may put a worm into a Network by
// hand.
pub fn lone_worm(column: Int, row: Int, legs: [(Heading, Size)], moves: Int) -> Network {
  headings = legs.flat_map(((heading, links)) => List.filled(links, heading))
  route = samples.walk(medium, junction_in(medium, column, row), headings)
  var network = Network(Layout(medium), 1)
  _ = network.traffic.send(Worm(route, 3))
  run(edit network, no_more, moves)
  network
}

// Makes a change, and returns what came of it.
fn change(edit network: Network, change: Change) -> List<Event> {
  network.lay_out(changed(network.traffic.layout, [change]))
  network.take_events()
}

fn links_left(network: Network) -> Size? { network.traffic.worms.get(0)?.links_left() }

test "a worm goes round a link that's cut ahead of it, and is delivered" {
  var network = lone_worm(2, 4, [(:east, 8)], 3)
  expect links_left(network) == 5
  expect change(edit network, :cut(7, 4, :east)) == [Event.detoured(0)]
  expect links_left(network) == 7

  run(edit network, no_more, 9)
  expect network.tally.delivered == 0
  network.tick(no_more)
  expect network.tally.delivered == 1
  expect network.take_events() is [:delivered(worm)]
    and worm.receiver(medium) == junction_in(medium, 10, 4)
}

test "a worm keeps its detour when the old way opens again" {
  var network = lone_worm(2, 4, [(:east, 8)], 3)
  _ = change(edit network, :cut(7, 4, :east))
  detour = network.traffic.worms[0]
  network.lay_out(Layout(medium))
  expect network.traffic.worms[0] == detour and links_left(network) == 7
  expect network.take_events().is_empty()
}

test "a ban at one junction sends a worm by another route that's as short" {
  var network = lone_worm(2, 4, [(:east, 6), (:south, 3)], 2)
  route = network.traffic.worms[0].route
  expect links_left(network) == 7
  expect change(edit network, :ban_at(8, 4, :east_south)) == [Event.detoured(0)]
  expect links_left(network) == 7 and network.traffic.worms[0].route != route
}

test "a detour may be 8 links longer than what was left, and no more" {
  var network = lone_worm(20, 1, [(:south, 3), (:east, 8)], 2)
  expect links_left(network) == 9
  expect change(edit network, :cut_seam(:side)) == [Event.detoured(0)] and links_left(network) == 17

  network = lone_worm(20, 1, [(:south, 3), (:east, 7)], 2)
  expect links_left(network) == 8
  expect change(edit network, :cut_seam(:side)) is [:dissolved(_)] and links_left(network) is none
}

// In the end it has 10 links more than it began with.
test "each change may add 8 links to what was left just before it" {
  var network = lone_worm(20, 1, [(:south, 3), (:east, 8)], 2)
  _ = change(edit network, :cut_seam(:side))
  for heading in [Heading.east, :north] { _ = change(edit network, :cut(4, 4, heading)) }
  expect links_left(network) == 19
}

test "a worm takes one detour after another, until its receiver is cut off" {
  var network = lone_worm(2, 4, [(:east, 8)], 3)
  for (heading, links) in [(Heading.west, 7), (:north, 7), (:south, 9)] {
    _ = change(edit network, :cut(10, 4, heading))
    expect links_left(network) == links
  }

  expect change(edit network, :cut(10, 4, :east)) is [:dissolved(_)]
  run(edit network, no_more, 20)
  expect network.traffic.worms.is_empty() and network.tally == Tally {}
}

test "a cut behind a worm or beside its way leaves it as it was" {
  var network = lone_worm(2, 4, [(:east, 8)], 5)
  worm = network.traffic.worms[0]
  for cut in [Change.cut(2, 4, :east), :cut(8, 5, :east)] {
    expect change(edit network, cut).is_empty() and network.traffic.worms[0] == worm
  }
}

test "second lanes at a seam move the way beyond it over to them, and their going moves it back" {
  var network = lone_worm(22, 4, [(:east, 6)], each(0, 3))
  worm = network.traffic.worms[0]
  expect change(edit network, :double(:side)) == [Event.detoured(0)]
  expect network.traffic.worms[0].route.map(lane => lane.is_second)
    == [false, false, false, true, true, true]

  network.lay_out(Layout(medium))
  expect network.traffic.worms[0] == worm
}

test "a detour takes no notice of the lanes that other worms hold" {
  var network = lone_worm(2, 4, [(:east, 8)], 0)
  for row in [3, 5] {
    _ = network.traffic.send(
      Worm(samples.walk(medium, junction_in(medium, 5, row), List.filled(9, Heading.east)), 9)
    )
  }

  run(edit network, no_more, 4)
  expect change(edit network, :cut(7, 4, :east)) == [Event.detoured(0)]
  expect links_left(network) == 6
}

// Three worms wait along three sides of a square, for a fourth that lies on its last side. That one
// is waiting to go straight on, behind a worm that's queued at an older knot.
fn all_but_knotted() -> Network {
  var network = open_network()
  corner = junction_in(small, 2, 3)
  network.tie_knot(samples.walk(small, junction_in(small, 2, 1), [:east, :south, :west, :north]))
  _ = network.traffic.send(Worm(samples.walk(small, corner, [:north, :north]), 3))
  for worm in samples.chasing_round_a_square(small, corner, 1, 3)[..3] {
    _ = network.traffic.send(worm)
  }

  fourth = samples.walk(small, junction_in(small, 2, 4), [:north, :north, :east, :east])
  _ = network.traffic.send(Worm(fourth, 3))
  run(edit network, no_more, 30)
  network
}

test "a knot that a detour closes is counted once, and has 40 ticks from then" {
  var network = all_but_knotted()
  expect network.tally.knots == 1 and network.stuck.size == 9

  expect change(edit network, :ban_at(2, 2, :north_east)) == [Event.detoured(8)]
  expect network.tally.knots == 2 and network.knots.map(knot => network.age_of(knot)) == [29, 0]

  run(edit network, no_more, 40)
  expect tight_rings(network) == [[5, 6, 7, 8]] and network.tally.knots == 2
  network.tick(no_more)
  expect network.traffic.worms.is_empty()
}

test "a knot keeps its age and isn't counted again, if its worms' detours only change further on" {
  var network = open_network()
  for corner, heading in Heading.all {
    (column, row) = [(2, 3), (3, 3), (3, 4), (2, 4)][corner]
    from = junction_in(small, column, row)
    turned = Heading.all[(corner + 1) % 4]
    _ = network.traffic.send(Worm(samples.walk(small, from, [heading, turned, turned, turned]), 3))
  }

  run(edit network, no_more, 30)
  expect change(edit network, :cut(3, 5, :south)) == [Event.detoured(0)]
    and network.tally.knots == 1
  expect network.knots.map(knot => network.age_of(knot)) == [29]
}

// A nearby receiver that's over the side seam is at least 116 columns away once that's cut, so
// under Nearby no detour is short enough.
test "on Vast, cutting the side seam gives some long trips detours, and West first gives many" {
  set_time_limit(2m)
  pattern = each(Pattern.nearby, Pattern.transpose)
  var network = Network(Layout(vast), 1)
  while network.traffic.worms.size <= 2000 { network.tick(Settings { pattern }) }
  _ = network.take_events()
  events = change(edit network, :cut_seam(:side))
  expect events.any(event => event is :dissolved(_))
  expect events.any(event => event is :detoured(_)) == (pattern == :transpose)

  network.lay_out(layout_of(vast, [:cut_seam(:side)], scheme: :west_first))
  expect network.take_events().count(event => event is :detoured(_)) > 50
}

test "in traffic, each worm is left alone, or takes the slow model's detour, or dissolves" (
  layouts: [List<Change>; 3],
  seed: u8,
) {
  set_time_limit(2m)
  var network = Network(Layout(tiny), seed)
  for changes in layouts {
    run(edit network, Settings { crowding: 70, length: 4 }, 5)
    _ = network.take_events()
    before = network.traffic.worms
    layout = layout_of(tiny, changes)
    (earlier, count) = (tight_rings(network), network.tally.knots)
    network.lay_out(layout)
    expect_plain_jams(network)
    expect network.tally.knots == count + tight_rings(network).count(ring => not earlier.has(ring))

    (events, after) = (network.take_events(), network.traffic.worms)
    expect after.keys() == before.keys().filter(id => after.has(id))
    expect events.size == before.count((_, worm) => not is_open_to(layout, worm))
    for id, worm in before {
      if is_open_to(layout, worm) {
        expect after.get(id) == worm
      } else {
        expect after.get(id)?.links_left() == fewest_links_left(layout, worm)
        expect events.has(if after.has(id) { :detoured(id) } else { :dissolved(worm) })
      }
    }
  }
}
