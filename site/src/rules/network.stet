// The running network. It sends messages between random junctions, moves them a tick at a time, and
// watches for knots.
import ./grid { Lane }
import ./knots { Knot, are_all_found, are_all_stuck }
import ./layout { Layout }
import ./routes { Trip, is_stranded }
import ./senders { Senders }
import ./settings { Settings }
import ./traffic {
  Traffic, Upset, WormId, has_moved, is_at_most_a_move_on, only_adds_worms, only_closed_ways_change,
  takes_its_turn,
}
import ./worm { Worm }

part proofs/network

pub const ticks_until_snap = 40

// What has happened since the network was made. A message gives up if its trip has no route.
pub data Tally { delivered: Int = 0, gave_up: Int = 0, knots: Int = 0 }

pub type Event =
  | delivered(Worm)
  | gave_up(Trip)
  | detoured(WormId)
  | dissolved(Worm)
  | snapped(Worm)

// `stuck` has the worms that are in a tight knot or behind one. Nothing is sent for `quiet_ticks`.
pub type Network {
  pub readonly traffic: Traffic,
  pub readonly knots: List<Knot> = [],
  pub readonly stuck: Set<WormId> = Set(),
  pub readonly tally: Tally = Tally {},
  senders: Senders,
  events: List<Event> = [],
  quiet_ticks: Int = 0,
}
  // Whatever has just happened to the traffic, the knots and the stuck worms are up to date.
  claim are_all_found(@traffic, @knots)
  claim are_all_stuck(@traffic, @stuck)
  // Routes are planned on the layout that the worms are on.
  claim identical(@senders.router.moves.layout, @traffic.layout)

pub fn Network.new(take layout: Layout, seed: Int) -> Network {
  claim identical(result.traffic.layout, old layout) and result.traffic.worms.is_empty()

  Network { senders: Senders(layout, seed), traffic: Traffic(layout) }
}

// Returns what has happened since this was last called.
pub fn Network.take_events(edit self) -> List<Event> {
  claim identical(@traffic, old @traffic)

  replace(edit @events, [])
}

pub fn Network.tick(edit self, settings: Settings) {
  claim identical(@traffic.layout, old @traffic.layout)

  // Only a worm that's stuck can be taken off before it arrives, and only if knots may snap.
  claim every id, before in old @traffic.worms {
    if @traffic.worms.get(id) is some(after) {
      is_at_most_a_move_on(before, after)
    } else {
      before.progress + 1 >= before.route.size + before.length
        or (settings.knots_snap and (old @stuck).has(id))
    }
  }

  // If there are worms and none is stuck, one of them moves. A new worm doesn't count.
  claim if (old @stuck).is_empty() and not (old @traffic.worms).is_empty() {
    any id, _ in old @traffic.worms { has_moved(old @traffic, @traffic, id) }
  }

  // A worm that's called stuck really is. Unless knots may snap, it stays put and stays stuck.
  claim if not settings.knots_snap {
    every id in old @stuck { @stuck.has(id) and not has_moved(old @traffic, @traffic, id) }
  }

  // Where nothing snaps, every worm takes its turn, and the new ones get in no older one's way.
  claim if (old @stuck).is_empty() or not settings.knots_snap {
    every id, _ in old @traffic.worms { takes_its_turn(old @traffic, @traffic, id) }
  }

  // A message only gives up if its trip has no route.
  claim only_stranded_give_up(@traffic.layout, old @events, @events)

  if settings.knots_snap { @snap_old_knots() }
  if @quiet_ticks > 0 {
    @quiet_ticks -= 1
  } else {
    for trip in @senders.send(edit @traffic, settings) {
      @tally.gave_up += 1
      @events.push(:gave_up(trip))
    }
  }

  spec ready = @traffic
  for worm in take @traffic.tick() {
    @tally.delivered += 1
    @events.push(:delivered(worm))
  }

  (@knots, @stuck) = knots.jams_in(@traffic)
  prove if (old @stuck).is_empty() and not (old @traffic.worms).is_empty() {
    any id, _ in old @traffic.worms { has_moved(old @traffic, @traffic, id) }
  } by {
    one_moves(old @traffic, ready, @traffic, old @stuck)
  }

  prove if not settings.knots_snap {
    every id in old @stuck { @stuck.has(id) and not has_moved(old @traffic, @traffic, id) }
  } by {
    stuck_worms_stay(old @traffic, ready, @traffic, old @stuck)
    knots.takes_in(@traffic, @stuck, old @stuck)
  }

  prove if (old @stuck).is_empty() or not settings.knots_snap {
    every id, _ in old @traffic.worms { takes_its_turn(old @traffic, @traffic, id) }
  } by {
    newcomers_change_no_turn(old @traffic, ready, @traffic)
  }

  @tally.knots += @knots.count(knot => knot.is_tight and @age_of(knot) == 0)
}

spec fn only_stranded_give_up(layout: Layout, before: [Event], after: [Event]) -> Bool {
  every event in after {
    if event is :gave_up(trip) { before.has(event) or is_stranded(layout, trip) }
  }
}

// The ticks since any worm in this knot last moved, or turned to another lane for a detour.
pub fn Network.age_of(self, knot: Knot) -> Size {
  knot.worms.map(id => @traffic.worms[id].waited_for_lane).min() else 0
}

pub fn Network.lay_out(edit self, layout: Layout) {
  claim identical(@traffic.layout, layout)
  claim only_closed_ways_change(old @traffic, @traffic)

  // A worm that dissolves isn't counted as delivered, nor as a message that gave up.
  claim (@tally.delivered, @tally.gave_up) == old (@tally.delivered, @tally.gave_up)
  claim every event in @events {
    (event is :dissolved(_) | :detoured(_)) or (old @events).has(event)
  }

  @senders.lay_out(layout)
  Upset { detoured, dissolved } = take @traffic.lay_out(@senders.router)
  for id in detoured { @events.push(:detoured(id)) }
  for worm in take dissolved { @events.push(:dissolved(worm)) }

  // A detour can close a knot without any worm moving, so no tick would count it.
  earlier = Set.of(@knots.filter(knot => knot.is_tight).map(knot => knot.worms))
  (@knots, @stuck) = knots.jams_in(@traffic)
  @tally.knots += @knots.count(knot => knot.is_tight and not earlier.has(knot.worms))
}

// Takes just these worms off. They count neither as delivered nor as giving up.
pub fn Network.dissolve(edit self, ids: Set<WormId>) {
  claim identical(@traffic.layout, old @traffic.layout) and @tally == old @tally
  claim every id, worm in old @traffic.worms {
    if ids.has(id) { not @traffic.worms.has(id) } else { @traffic.worms.get(id) == worm }
  }

  if ids.is_empty() { return }
  for worm in take @traffic.take_off(ids) { @events.push(:dissolved(worm)) }
  (@knots, @stuck) = knots.jams_in(@traffic)
}

// A real router gives up on the messages in a deadlock after a timeout, and so does this one. The
// queues go too, or they'd knot again at once.
fn Network.snap_old_knots(edit self) {
  claim identical(@traffic.layout, old @traffic.layout)
  claim every id, worm in old @traffic.worms {
    @traffic.worms.get(id) == worm or ((old @stuck).has(id) and not @traffic.worms.has(id))
  }

  claim if (old @stuck).is_empty() { identical(@traffic, old @traffic) }
  claim every event in @events { event is :snapped(_) or (old @events).has(event) }

  doomed = @knots.filter(knot => knot.is_tight and @age_of(knot) >= ticks_until_snap)
  if doomed.is_empty() { return }
  jam = knots.stuck_behind(@traffic, doomed)
  proof knots.takes_in(@traffic, @stuck, jam)
  prove jam.has(doomed[0].worms[0])
  for worm in take @traffic.take_off(jam) { @events.push(:snapped(worm)) }

  (@knots, @stuck) = knots.jams_in(@traffic)
}

// Turns a circle of permitted moves into a real knot. It clears the circle, and sends a few worms
// round it at even spaces, each of which will run into the next one's tail.
pub fn Network.tie_knot(edit self, circle: [Lane]) {
  claim identical(@traffic.layout, old @traffic.layout)

  // It leaves alone every worm that has no more use for the circle's lanes.
  claim every id, worm in old @traffic.worms {
    @traffic.worms.get(id) == worm
      or any step in worm.tail()..worm.route.size { circle.has(worm.route[step]) }
  }

  for worm in take @traffic.take_off(in_the_way(@traffic, Set.of(circle))) {
    @events.push(:dissolved(worm))
  }

  count = min(circle.size, max(4, circle.size.ceil_div(6)))
  two_laps = circle + circle
  for k in 0..count {
    (from, to) = (k * circle.size / count, (k + 1) * circle.size / count)
    _ = @traffic.send(Worm(two_laps[from..to + 1], to - from + 2))
  }

  @quiet_ticks = circle.size.ceil_div(count)
  (@knots, @stuck) = knots.jams_in(@traffic)
}

// The worms that are in one of these lanes, or on their way to one.
fn in_the_way(traffic: Traffic, lanes: Set<Lane>) -> Set<WormId> {
  claim every id in result {
    traffic.worms.get(id) is some(worm)
      and any step in worm.tail()..worm.route.size { lanes.has(worm.route[step]) }
  }

  Set.of(
    traffic.worms.filter_map(
      (id, worm) => if worm.route[worm.tail()..].any(lane => lanes.has(lane)) { id } else { none }
    )
  )
}
