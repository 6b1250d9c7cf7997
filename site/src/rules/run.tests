import ./grid { Lane }
import ./layout { Layout }
import ./patterns { Pattern }
import ./reach { Reach }
import ./samples {
  Sample, both_cut, both_doubled, changed, junction_in, layout_of, medium, small, tiny,
}
import ./schemes { Scheme }
import ./settings { TypicalLength }

fn run_through(layout: Layout, workload: Workload, load: Load) -> Run {
  var run = Run(Survey.of(layout), workload, load)
  while not run.is_over() { run.tick() }
  run
}

// A slow model of a load, which moves each segment. A message has a place for each, which is a step
// of its route. That's -1 in the sender, and the route's size in the receiver.
data Message { made_at: Int, route: List<Lane>, places: List<Int> }

fn Message.next_lane(self) -> Lane? { @route.get(@places[0] + 1) }

fn holder_of(messages: [Message], lane: Lane?) -> Size? {
  wanted = try lane
  messages.find_where(it => it.places.any(place => it.route.get(place) == wanted))
}

fn waits_for_ever(messages: [Message], first: Size) -> Bool {
  var at = first
  for _ in messages {
    at = holder_of(messages, messages[at].next_lane()) else return false
  }

  true
}

fn model_of(layout: Layout, workload: Workload, load: Load) -> (Point, List<Int>) {
  grid = layout.grid
  var router = Router(layout), rng = random.new(route_seed), messages = List<Message>(), tick = 0
  var point = Point { load }, crossings = List.filled(grid.junction_count() * 2, 0)
  while not point.is_knotted and (tick < 1000 or not messages.is_empty()) {
    for trip in workload.trips_at(load, tick) {
      route = router.plan(trip.from, trip.to, edit rng) else panic("every trip has a route")
      point.made += 1
      point.total_alone += route.size + workload.length
      messages.push(Message { made_at: tick, route, places: List.filled(workload.length, -1) })
    }

    tick += 1
    var asked_for = Set<Lane>()
    for k in 0..messages.size {
      if messages[k].next_lane() is some(lane) {
        if not asked_for.add(lane) or holder_of(messages, lane) is not none { continue }
      }

      edit message = messages[k]
      for place in message.places {
        lane = message.route.get(place) else continue
        crossings[grid.link(lane.from, lane.heading).index()] += 1
      }

      message.places.insert(0, min(message.places[0] + 1, message.route.size))
      _ = message.places.pop()
    }

    for message in messages {
      if message.places.last() != message.route.size { continue }
      point.delivered += 1
      point.total_delay += tick - message.made_at
    }

    messages.retain(message => message.places.last() != message.route.size)
    for k in 0..messages.size {
      point.is_knotted = point.is_knotted or waits_for_ever(messages, k)
    }
  }

  point.left = messages.size
  point.total_delay += messages.sum(message => tick - message.made_at)
  (point, crossings)
}

fn expect_the_model(layout: Layout, workload: Workload, load: Load) -> Point {
  run = run_through(layout, workload, load)
  expect (run.point, run.crossings()) == model_of(layout, workload, load)
  run.point
}

type LightLoad = Int where 1 <= it <= 15

test "a load comes to the same as in a slow model" (
  sample: Sample,
  pattern: Pattern,
  length: TypicalLength,
  load: LightLoad,
) {
  set_time_limit(2m)

  // A trial can't be run while trips are stranded, so the changes that would do that are left out.
  var layout = Layout(sample.grid())
  for change in sample.changes {
    next = changed(layout, [change])
    if Reach.of(next).stranded is none { layout = next }
  }

  _ = expect_the_model(layout, Workload { grid: layout.grid, pattern, length }, load)
}

test "a load that queues at its senders still delivers every message, as in the model" {
  set_time_limit(2m)
  layout = layout_of(tiny, both_cut, scheme: :west_first)
  point =
    expect_the_model(layout, Workload { grid: layout.grid, pattern: :hot_spot, length: 24 }, 50)
  expect point.delivered == point.made and point.total_delay > 3 * point.total_alone
}

test "a load ends in the tick that a knot is tight, as in the model, and has no delay" {
  set_time_limit(2m)
  point =
    expect_the_model(Layout(medium), Workload { grid: medium, pattern: :nearby, length: 7 }, 8)
  expect point.is_knotted and point.left > 0 and point.mean_delay() is none
}

// At this load the messages are too few to meet.
test "alone, a message takes a tick for each link and each segment" {
  layout = layout_of(Grid { width: 3, height: 3 }, both_cut, scheme: :across_first)
  workload = Workload { grid: layout.grid, pattern: :transpose, length: 7 }
  trips = List.filled_by(1000, tick => workload.trips_at(1, tick)).flat_map(it => it)
  links = trips.sum(trip => 2 * (layout.grid.column(trip.from) - layout.grid.row(trip.from)).abs())
  run = run_through(layout, workload, 1)
  expect trips.size > 3 and run.point.total_delay == run.point.total_alone == links + 7 * trips.size
  expect run.point.mean_delay() == F64(links + 7 * trips.size) / F64(trips.size)
  expect run.crossings().sum() == links * 7
}

test "on Small, column 3, row 7 sends to column 7, row 3, which takes 15 ticks alone" {
  survey = Survey.of(layout_of(small, both_cut, scheme: :across_first))
  workload = Workload { grid: small, pattern: :transpose, length: 7 }
  trip = Trip { from: junction_in(small, 3, 7), to: junction_in(small, 7, 3) }
  var took = List<Int>()
  for load in 1..=5 {
    var run = Run(survey, workload, load), made_at = Map<WormId, Int>()
    while not run.is_over() {
      if workload.trips_at(load, run.ticks).find(trip) is some(k) {
        made_at[run.point.made + k] = run.ticks
      }

      run.tick()
      took.extend(made_at.filter_map((id, at) => if run.traffic.worms.has(id) {
        none
      } else {
        run.ticks - at
      }))

      made_at.retain((id, _) => run.traffic.worms.has(id))
    }
  }

  expect took.min() == 15
}

test "each layout is given the workload's messages, in order and at their ticks" {
  var layout = layout_of(small, both_cut, scheme: each(Scheme.across_first, Scheme.odd_even))
  if each(true, false) {
    layout = layout_of(small, both_doubled, scheme: :across_first)
  }

  workload = Workload { grid: small, pattern: :hot_spot, length: 5 }
  var run = Run(Survey.of(layout), workload, 15)
  while not run.is_over() {
    (trips, first) = (workload.trips_at(15, run.ticks), run.point.made)
    run.tick()
    for k, trip in trips {
      worm = run.traffic.worms[first + k]
      last = worm.route[worm.route.size - 1]
      expect Trip { from: worm.route[0].from, to: small.end_of(last) } == trip and worm.length == 5
    }
  }
}
