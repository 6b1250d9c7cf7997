// One load of a trial, run on a grid of its own until its messages have arrived or knotted.
import random { Rng }
import ./grid { Grid }
import ./guarantee
import ./knots { is_knot }
import ./router { Router }
import ./routes { Trip }
import ./survey { Survey }
import ./traffic { Traffic, WormId }
import ./workload { Load, Workload, sending_ticks }
import ./worm { Worm }

// Chance chooses among equally short routes, and has to choose alike each time.
const route_seed = 1

// What a load came to. `total_delay` adds up the ticks that its messages have been on their way,
// and `total_alone` those that each would take on an empty grid.
pub data Point {
  load: Load,
  made: Int = 0,
  delivered: Int = 0,
  left: Int = 0,
  total_delay: Int = 0,
  total_alone: Int = 0,
  is_knotted: Bool = false,
}

// A load that knotted has no delay, since some of its messages never arrive.
pub fn Point.mean_delay(self) -> F64? {
  if @is_knotted or @made == 0 { none } else { F64(@total_delay) / F64(@made) }
}

// `finished` has the segments of delivered worms that crossed each link.
pub type Run {
  pub readonly survey: Survey,
  pub readonly workload: Workload,
  pub readonly traffic: Traffic,
  pub readonly point: Point,
  pub readonly ticks: Size = 0,
  router: Router,
  rng: Rng,
  finished: List<Int>,
}
  claim identical(@survey.layout, @traffic.layout)
  // Each message is counted once, and none is dropped.
  claim @point.made == @point.delivered + @point.left and @point.left == @traffic.worms.size
  // Whatever the layout, it has made just as many messages as the workload has had so far.
  claim @point.made == @workload.made_within(@point.load, @ticks)
  // It's called knotted just when some worms can never move again.
  claim @point.is_knotted == any ids: List<WormId> { is_knot(@traffic, ids) }
  claim if @survey.is_knot_free() { not @point.is_knotted }

pub fn Run.new(survey: Survey, workload: Workload, load: Load) -> Run {
  require survey.layout.grid == workload.grid

  layout = survey.layout
  Run {
    survey,
    workload,
    traffic: Traffic(layout),
    point: Point { load },
    router: Router(layout),
    rng: random.new(route_seed),
    finished: List.filled(layout.grid.link_count(), 0),
  }
}

pub fn Run.is_over(self) -> Bool {
  @point.is_knotted or (@ticks >= sending_ticks and @traffic.worms.is_empty())
}

pub fn Run.tick(edit self) {
  claim identical(@survey, old @survey) and @workload == old @workload
  claim @point.load == old @point.load and @ticks == old @ticks + 1

  // A message is a worm at once, which waits at its sender as it would anywhere else.
  for trip in @workload.trips_at(@point.load, @ticks) {
    route = @router.plan(trip.from, trip.to, edit @rng) else panic("no trip is stranded in a trial")
    @point.made += 1
    @point.total_alone += route.size + @workload.length
    _ = @traffic.send(Worm(route, @workload.length)) else panic("a planned route is permitted")
  }

  @ticks += 1

  // Every message that hasn't arrived is delayed by this tick, even if it's still at its sender.
  @point.total_delay += @traffic.worms.size
  for worm in @traffic.tick() {
    @point.delivered += 1
    add_crossings(edit @finished, @workload.grid, worm)
  }

  @point.left = @traffic.worms.size
  @point.is_knotted = has_knot(@survey, @traffic)
}

// The search takes longer than the rest of a tick, so it's left out where it could find nothing.
fn has_knot(survey: Survey, traffic: Traffic) -> Bool {
  proved require identical(survey.layout, traffic.layout)
  claim result == any ids: List<WormId> { is_knot(traffic, ids) }

  if survey.verdict is :knot_free(heights) {
    prove every ids: List<WormId> { not is_knot(traffic, ids) } by {
      guarantee.knot_free_layouts_never_knot(traffic, heights, ids)
    }

    return false
  }

  knots.find(traffic).any(knot => knot.is_tight)
}

// How many segments have crossed each link, either way. It's indexed as the links are.
pub fn Run.crossings(self) -> List<Int> {
  var crossings = @finished
  for _, worm in @traffic.worms { add_crossings(edit crossings, @workload.grid, worm) }
  crossings
}

fn add_crossings(edit crossings: List<Int>, grid: Grid, worm: Worm) {
  for step, lane in worm.route {
    crossings[grid.link(lane.from, lane.heading).index()] += worm.segments_past(step)
  }
}
