// What it means for a trip to have a route, and to have none. The router and the count of trips
// are both held to this.
import ./grid { Junction, Lane }
import ./layout { Layout, is_path }

pub data Trip { from: Junction, to: Junction }

// A route sets out in a first lane, and goes on to the receiver by permitted moves.
pub spec fn is_route(layout: Layout, trip: Trip, lanes: [Lane]) -> Bool {
  lanes.size > 0
    and is_exit(layout, trip.from, lanes[0])
    and is_path(layout, lanes)
    and layout.grid.end_of(lanes[lanes.size - 1]) == trip.to
}

pub spec fn is_exit(layout: Layout, from: Junction, lane: Lane) -> Bool {
  lane.from == from and not lane.is_second and layout.is_open(lane)
}

// A pen is a set of lanes that no permitted move leads out of. It's indexed as the lanes are.
pub spec fn is_pen(layout: Layout, pen: [Bool]) -> Bool {
  pen.size == layout.grid.lane_count() and every from: Lane {
    every to: Lane {
      if layout.permits(from, to) and pen[from.index()] { pen[to.index()] }
    }
  }
}

// One lane leads to another if no pen can shut the first in and the second out.
pub spec fn leads_to(layout: Layout, from: Int, to: Int) -> Bool {
  0 <= from < layout.grid.lane_count()
    and 0 <= to < layout.grid.lane_count()
    and every pen: List<Bool> {
      if is_pen(layout, pen) and pen[from] { pen[to] }
    }
}

// The pen has all the ways out of the sender, and none of the ways into the receiver.
pub spec fn keeps_apart(layout: Layout, trip: Trip, pen: [Bool]) -> Bool {
  is_pen(layout, pen) and every lane: Lane {
    (if is_exit(layout, trip.from, lane) { pen[lane.index()] })
      and if layout.grid.has(lane.from) and layout.grid.end_of(lane) == trip.to {
        not pen[lane.index()]
      }
  }
}

pub spec fn is_stranded(layout: Layout, trip: Trip) -> Bool {
  any pen: List<Bool> { keeps_apart(layout, trip, pen) }
}

pub spec fn joins_all(layout: Layout) -> Bool {
  every from in 0..layout.grid.junction_count() {
    every to in 0..layout.grid.junction_count() {
      from == to or not is_stranded(layout, Trip { from, to })
    }
  }
}

// Gives the prover the pen that strands a trip.
pub proof fn penned(layout: Layout, trip: Trip, pen: List<Bool>) {
  require keeps_apart(layout, trip, pen)
  claim is_stranded(layout, trip)
}

// A stranded trip has no route, however long.
pub proof fn stranded_trips_have_no_route(layout: Layout, trip: Trip, lanes: [Lane]) {
  require is_stranded(layout, trip)
  claim not is_route(layout, trip, lanes)

  prove every pen: List<Bool> {
    if keeps_apart(layout, trip, pen) { not is_route(layout, trip, lanes) }
  } by {
    if is_route(layout, trip, lanes) { path_stays_in(layout, pen, lanes, lanes.size - 1) }
  }
}

proof fn path_stays_in(layout: Layout, pen: [Bool], lanes: [Lane], at: Size) {
  require is_pen(layout, pen) and is_path(layout, lanes) and at < lanes.size
  require layout.is_open(lanes[0]) and pen[lanes[0].index()]
  claim layout.is_open(lanes[at]) and pen[lanes[at].index()]

  if at > 0 { path_stays_in(layout, pen, lanes, at - 1) }
}
