// The running network. It sends messages between random junctions, moves them a tick at a time, and
// watches for knots.
import ./grid { Lane }
import ./knots { Knot, are_all_found, are_all_stuck }
import ./layout { Layout }
import ./routes { Trip, is_stranded }
import ./senders { Senders }
import ./settings { Settings }
import ./traffic {
  Traffic, Upset, WormId, has_moved, is_at_most_a_move_on, only_adds_worms, only_closed_ways_change,
  reuses_no_id, takes_its_turn,
}
import ./worm { Worm }

part proofs/network

pub const ticks_until_snap = 40

// “Tie it” shares a circle out among a few worms. With four, a square has one on each side.
const fewest_tying_worms = 4

// A longer circle gets more worms, so that they're of an ordinary length and it closes quickly.
const most_lanes_per_tying_worm = 6

// These stay in the burrow. They hide the tail's thin end, so that the circle looks full.
const spare_segments = 2

// What has happened since the network was made. A message gives up if its trip has no route.
pub data Tally { delivered: Int = 0, gave_up: Int = 0, knots: Int = 0 }

pub type Event =
  | delivered(Worm)
  | gave_up(Trip)
  | detoured(WormId)
  | dissolved(Worm)
  | snapped(Worm)

// `stuck` has the worms that are in a tight knot or behind one. Nothing is sent for `quiet_ticks`.
pub type Network {
  pub readonly traffic: Traffic,
  pub readonly knots: List<Knot> = [],
  pub readonly stuck: Set<WormId> = Set(),
  pub readonly tally: Tally = Tally {},
  senders: Senders,
  events: List<Event> = [],
  quiet_ticks: Int = 0,
}
  // Whatever has just happened to the traffic, the knots and the stuck worms are up to date.
  claim are_all_found(@traffic, @knots)
  claim are_all_stuck(@traffic, @stuck)
  // Routes are planned on the layout that the worms are on.
  claim identical(@senders.router.moves.layout, @traffic.layout)

pub fn Network.new(take layout: Layout, seed: Int) -> Network {
  claim identical(result.traffic.layout, old layout) and result.traffic.worms.is_empty()

  Network { senders: Senders(layout, seed), traffic: Traffic(layout) }
}

// Returns what has happened since this was last called.
pub fn Network.take_events(edit self) -> List<Event> {
  claim identical(@traffic, old @traffic)

  replace(edit @events, [])
}

pub fn Network.tick(edit self, settings: Settings) {
  claim identical(@traffic.layout, old @traffic.layout)

  // Only a worm that's stuck can be taken off before it arrives, and only if knots may snap.
  claim every id, before in old @traffic.worms {
    if @traffic.worms.get(id) is some(after) {
      is_at_most_a_move_on(before, after)
    } else {
      before.progress + 1 >= before.route.size + before.length
        or (settings.knots_snap and (old @stuck).has(id))
    }
  }

  // If there are worms and none is stuck, one of them moves. A new worm doesn't count.
  claim if (old @stuck).is_empty() and not (old @traffic.worms).is_empty() {
    any id, _ in old @traffic.worms { has_moved(old @traffic, @traffic, id) }
  }

  // A worm that's called stuck really is. Unless knots may snap, it stays put and stays stuck.
  claim if not settings.knots_snap {
    every id in old @stuck { @stuck.has(id) and not has_moved(old @traffic, @traffic, id) }
  }

  // Where nothing snaps, every worm takes its turn, and the new ones get in no older one's way.
  claim if (old @stuck).is_empty() or not settings.knots_snap {
    every id, _ in old @traffic.worms { takes_its_turn(old @traffic, @traffic, id) }
  }

  // A message only gives up if its trip has no route.
  claim only_stranded_give_up(@traffic.layout, old @events, @events)

  if settings.knots_snap { @snap_old_knots() }
  if @quiet_ticks > 0 {
    @quiet_ticks -= 1
  } else {
    for trip in @senders.send(edit @traffic, settings) {
      @tally.gave_up += 1
      @events.push(:gave_up(trip))
    }
  }

  spec ready = @traffic
  prove every id, worm in old @traffic.worms {
    ready.worms.get(id) == worm
      or (settings.knots_snap and (old @stuck).has(id) and not ready.worms.has(id))
  }

  for worm in take @traffic.tick() {
    @tally.delivered += 1
    @events.push(:delivered(worm))
  }

  @tally.knots += update_jams(@traffic, edit @knots, edit @stuck)
  prove if (old @stuck).is_empty() and not (old @traffic.worms).is_empty() {
    any id, _ in old @traffic.worms { has_moved(old @traffic, @traffic, id) }
  } by {
    one_moves(old @traffic, ready, @traffic, old @stuck)
  }

  prove if not settings.knots_snap {
    every id in old @stuck { @stuck.has(id) and not has_moved(old @traffic, @traffic, id) }
  } by {
    stuck_worms_stay(old @traffic, ready, @traffic, old @stuck)
    knots.takes_in(@traffic, @stuck, old @stuck)
  }

  prove if (old @stuck).is_empty() or not settings.knots_snap {
    every id, _ in old @traffic.worms { takes_its_turn(old @traffic, @traffic, id) }
  } by {
    newcomers_change_no_turn(old @traffic, ready, @traffic)
  }
}

// Brings the knots and the stuck worms up to date, and returns how many tight knots are new. A knot
// that's tight has the same list of worms for as long as it lasts.
fn update_jams(traffic: Traffic, edit found: List<Knot>, edit stuck: Set<WormId>) -> Size {
  claim are_all_found(traffic, found) and are_all_stuck(traffic, stuck)

  earlier = Set.of(found.filter(knot => knot.is_tight).map(knot => knot.worms))
  (found, stuck) = knots.jams_in(traffic)
  found.count(knot => knot.is_tight and not earlier.has(knot.worms))
}

spec fn only_stranded_give_up(layout: Layout, before: [Event], after: [Event]) -> Bool {
  every event in after {
    if event is :gave_up(trip) { before.has(event) or is_stranded(layout, trip) }
  }
}

// The ticks since any worm in this knot last moved, or turned to another lane for a detour.
pub fn Network.age_of(self, knot: Knot) -> Size {
  knot.worms.map(id => @traffic.worms[id].waited_for_lane).min() else 0
}

pub fn Network.lay_out(edit self, layout: Layout) {
  claim identical(@traffic.layout, layout)
  claim only_closed_ways_change(old @traffic, @traffic)

  // A worm that dissolves isn't counted as delivered, nor as a message that gave up.
  claim (@tally.delivered, @tally.gave_up) == old (@tally.delivered, @tally.gave_up)
  claim every event in @events {
    (event is :dissolved(_) | :detoured(_)) or (old @events).has(event)
  }

  @senders.lay_out(layout)
  Upset { detoured, dissolved } = take @traffic.lay_out(@senders.router)
  for id in detoured { @events.push(:detoured(id)) }
  for worm in take dissolved { @events.push(:dissolved(worm)) }

  // A detour can close a knot without any worm moving, so no tick would count it.
  @tally.knots += update_jams(@traffic, edit @knots, edit @stuck)
}

// Takes just these worms off. They count neither as delivered nor as giving up.
pub fn Network.dissolve(edit self, ids: Set<WormId>) {
  claim identical(@traffic.layout, old @traffic.layout) and @tally == old @tally
  claim every id, worm in old @traffic.worms {
    if ids.has(id) { not @traffic.worms.has(id) } else { @traffic.worms.get(id) == worm }
  }

  if not ids.is_empty() { @take_off(ids, worm => :dissolved(worm)) }
}

// Takes worms off with an event for each, and sends any replacements. Those hold no lane yet, so
// this can undo a knot but can't close one.
fn Network.take_off(
  edit self,
  ids: Set<WormId>,
  event_for: fn(Worm) -> Event,
  replacements: [Worm] = [],
) {
  proved require every worm in replacements { worm.progress == 0 }
  claim identical(@traffic.layout, old @traffic.layout) and @tally == old @tally
  claim reuses_no_id(old @traffic, @traffic)
  claim every id, worm in old @traffic.worms {
    if ids.has(id) { not @traffic.worms.has(id) } else { @traffic.worms.get(id) == worm }
  }

  for worm in take @traffic.take_off(ids) { @events.push(event_for(worm)) }
  for worm in replacements { _ = @traffic.send(worm) }
  (@knots, @stuck) = knots.jams_in(@traffic)
}

// A real router gives up on the messages in a deadlock after a timeout, and so does this one. The
// queues go too, or they'd knot again at once.
fn Network.snap_old_knots(edit self) {
  claim identical(@traffic.layout, old @traffic.layout)
  claim every id, worm in old @traffic.worms {
    @traffic.worms.get(id) == worm or ((old @stuck).has(id) and not @traffic.worms.has(id))
  }

  claim reuses_no_id(old @traffic, @traffic)
  claim if (old @stuck).is_empty() { identical(@traffic, old @traffic) }
  claim every event in @events { event is :snapped(_) or (old @events).has(event) }

  doomed = @knots.filter(knot => knot.is_tight and @age_of(knot) >= ticks_until_snap)
  if doomed.is_empty() { return }
  jam = knots.stuck_behind(@traffic, doomed)
  proof knots.takes_in(@traffic, @stuck, jam)
  prove jam.has(doomed[0].worms[0])
  @take_off(jam, worm => :snapped(worm))
}

// This is the page's “Tie it”, which turns a circle of permitted moves into a real knot. It clears
// the circle, sends a few worms round it, and sends no others until those have met.
pub fn Network.tie_knot(edit self, circle: [Lane]) {
  claim identical(@traffic.layout, old @traffic.layout)

  // It leaves alone every worm that has no more use for the circle's lanes.
  claim every id, worm in old @traffic.worms {
    @traffic.worms.get(id) == worm
      or any step in worm.tail()..worm.route.size { circle.has(worm.route[step]) }
  }

  count = min(circle.size, max(fewest_tying_worms, circle.size.ceil_div(most_lanes_per_tying_worm)))
  blocking = in_the_way(@traffic, Set.of(circle))
  @take_off(blocking, worm => :dissolved(worm), replacements: spaced_round(circle, count))
  @quiet_ticks = circle.size.ceil_div(count)
}

// Each worm's route is its share of the circle and one lane more, where it meets the next one's
// tail.
fn spaced_round(circle: [Lane], count: Size) -> List<Worm> {
  claim every worm in result { worm.progress == 0 }

  two_laps = circle + circle
  List.filled_by(count, k => {
    (from, to) = (k * circle.size / count, (k + 1) * circle.size / count)
    Worm(two_laps[from..to + 1], to - from + spare_segments)
  })
}

// The worms that are in one of these lanes, or on their way to one.
fn in_the_way(traffic: Traffic, lanes: Set<Lane>) -> Set<WormId> {
  claim every id in result {
    traffic.worms.get(id) is some(worm)
      and any step in worm.tail()..worm.route.size { lanes.has(worm.route[step]) }
  }

  Set.of(
    traffic.worms.filter_map(
      (id, worm) => if worm.route[worm.tail()..].any(lane => lanes.has(lane)) { id } else { none }
    )
  )
}
