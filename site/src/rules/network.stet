// The running network. It sends messages between random junctions, moves them a tick at a time, and
// watches for knots.
import random { Rng }
import ./grid { Junction, Lane, Seam }
import ./knots { Knot }
import ./layout { Layout }
import ./router { Router }
import ./traffic { Traffic, WormId }
import ./worm { Length, Worm }

// A message goes at most this many columns and this many rows from its sender.
const farthest_trip = 12

// Finding that there's no route is slow, so on a poor layout fewer messages are sent, and the
// picture doesn't stutter.
const most_visits_per_tick = 8000

pub const ticks_until_snap = 40

// `crowding` is the share of the first lanes that the worms would fill, in percent, if each were
// stretched out in full. Their lengths vary around `length`.
pub data Settings { crowding: Crowding = 40, length: TypicalLength = 7, knots_snap: Bool = true }

pub type Crowding = Int where 0 <= it <= 80
pub type TypicalLength = Int where 2 <= it <= 24

// What has happened since the network was made. `lost` counts the messages that had no route.
pub data Tally { delivered: Int = 0, lost: Int = 0, knots: Int = 0 }

pub type Event = delivered(Worm) | no_route(Junction) | recalled(Worm) | snapped(Worm)

// `stuck` has the worms that are in a tight knot or behind one. Nothing is sent for `quiet_ticks`.
pub type Network {
  pub readonly traffic: Traffic,
  pub readonly knots: List<Knot> = [],
  pub readonly stuck: Set<WormId> = Set(),
  pub readonly tally: Tally = Tally {},
  router: Router,
  rng: Rng,
  events: List<Event> = [],
  quiet_ticks: Int = 0,
}

pub fn Network.new(take layout: Layout, seed: Int) -> Network {
  Network { router: Router(layout.grid), traffic: Traffic(layout), rng: random.new(seed) }
}

// Returns what has happened since this was last called.
pub fn Network.take_events(edit self) -> List<Event> { replace(edit @events, []) }

pub fn Network.tick(edit self, settings: Settings) {
  if settings.knots_snap { @snap_old_knots() }
  if @quiet_ticks > 0 { @quiet_ticks -= 1 } else { @send_messages(settings) }
  for worm in take @traffic.tick() {
    @tally.delivered += 1
    @events.push(:delivered(worm))
  }

  @look_for_knots()
  @tally.knots += @knots.count(knot => knot.is_tight and @age_of(knot) == 0)
}

// The ticks since any worm in this knot last moved.
pub fn Network.age_of(self, knot: Knot) -> Size {
  knot.worms.map(id => @traffic.worms[id].waited).min() else 0
}

pub fn Network.lay_out(edit self, take layout: Layout) {
  for worm in take @traffic.lay_out(layout) { @events.push(:recalled(worm)) }
  @look_for_knots()
}

fn Network.look_for_knots(edit self) {
  @knots = knots.find(@traffic)
  @stuck = knots.stuck_behind(@traffic, @knots)
}

// A real router gives up on the messages in a deadlock after a timeout, and so does this one. The
// queues go too, or they'd knot again at once.
fn Network.snap_old_knots(edit self) {
  doomed = @knots.filter(knot => knot.is_tight and @age_of(knot) >= ticks_until_snap)
  if doomed.is_empty() { return }
  for worm in take @traffic.recall(knots.stuck_behind(@traffic, doomed)) {
    @events.push(:snapped(worm))
  }
}

// The crowd is made up a little at a time, so that worms don't all set out and arrive together.
fn Network.send_messages(edit self, settings: Settings) {
  first_lanes = @traffic.layout.grid.junction_count() * 4
  crowd = (first_lanes * settings.crowding).ceil_div(100 * settings.length)
  walls = Seam.all.filter(seam => @traffic.layout.is_seam_cut(seam))
  last_visit = @router.visit_count + most_visits_per_tick
  for _ in 0..min(crowd - @traffic.worms.size, crowd.ceil_div(10)) {
    if @router.visit_count > last_visit { return }
    @send_message(settings.length, walls)
  }
}

fn Network.send_message(edit self, typical_length: TypicalLength, walls: [Seam]) {
  grid = @traffic.layout.grid
  from = @rng.below(grid.junction_count())
  to = grid.junction_at(
    @somewhere_near(grid.column(from), grid.width, walls.has(:side)),
    @somewhere_near(grid.row(from), grid.height, walls.has(:top)),
  )
  if to == from { return }

  route = @router.plan(@traffic.layout, from, to, edit @rng) else {
    @tally.lost += 1
    return @events.push(:no_route(from))
  }

  // A sender whose way out is taken tries again some other time.
  if @traffic.holder(route[0]) is not none { return }
  spread = typical_length / 3
  _ = @traffic.send(Worm(route, typical_length - spread + @rng.below(2 * spread + 1)))
}

// Picks a column or a row. On a large grid, those beyond a seam that's been cut aren't near any
// more.
fn Network.somewhere_near(edit self, here: Int, side: Int, has_wall: Bool) -> Int {
  choices = min(side, 2 * farthest_trip + 1)
  offset = @rng.below(choices) - choices / 2
  is_out_of_reach = has_wall and choices < side and not 0 <= here + offset < side
  if is_out_of_reach { here - offset } else { here + offset }
}

// Turns a circle of permitted moves into a real knot. It clears the circle, and sends a few worms
// round it at even spaces, each of which will run into the next one's tail.
pub fn Network.spring_trap(edit self, circle: [Lane]) {
  @clear(Set.of(circle))
  count = min(circle.size, max(4, circle.size.ceil_div(6)))
  two_laps = circle + circle
  for k in 0..count {
    (from, to) = (k * circle.size / count, (k + 1) * circle.size / count)
    _ = @traffic.send(Worm(two_laps[from..to + 1], to - from + 2))
  }

  @quiet_ticks = circle.size.ceil_div(count)
  @look_for_knots()
}

// Recalls every worm that's in one of these lanes, or on its way to one.
fn Network.clear(edit self, lanes: Set<Lane>) {
  in_the_way = @traffic.worms.filter_map(
    (id, worm) => if worm.route[worm.tail()..].any(lane => lanes.has(lane)) { id } else { none }
  )
  for worm in take @traffic.recall(Set.of(in_the_way)) { @events.push(:recalled(worm)) }
}
