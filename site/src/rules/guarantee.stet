// What the world promises, about any traffic that there could ever be. None of this runs.
import ./flood { Flood }
import ./grid { Lane }
import ./knots { is_knot }
import ./moves { Moves }
import ./network { Network }
import ./reach { Reach }
import ./routes { Trip, is_route }
import ./settings { Settings }
import ./survey { Survey }
import ./traffic { Traffic, WormId, has_moved }
import ./turns { Turn }
import ./verdict { is_circle, is_downhill }

// No lane ever has two segments in it, whether of two worms or of one.
pub proof fn lanes_are_never_shared(traffic: Traffic, a: WormId, i: Int, b: WormId, j: Int) {
  require traffic.worms.has(a) and traffic.worms.has(b)
  claim if traffic.worms[a].lane_of(i) is some(lane) and traffic.worms[b].lane_of(j) == lane {
    a == b and i == j
  }
}

// The claims about waiting and knots all go by Traffic.holder, so this ties it to where worms lie.
pub proof fn a_lane_is_held_by_the_worm_in_it(traffic: Traffic, id: WormId, lane: Lane) {
  require traffic.layout.grid.has(lane.from)
  claim (traffic.holder(lane) == id)
    == (traffic.worms.get(id) is some(worm)
      and any step in worm.tail()..worm.nose() { worm.route[step] == lane })
}

// Each segment is right behind the one ahead, and a permitted move leads from the one to the other.
pub proof fn segments_stay_in_order(traffic: Traffic, id: WormId, segment: Int) {
  require traffic.worms.has(id)

  spec worm = traffic.worms[id]
  claim if worm.lane_of(segment) is some(ahead) and worm.lane_of(segment + 1) is some(behind) {
    traffic.layout.permits(behind, ahead)
  }
}

// Wherever a worm's head is about to go, it doesn't take a turn that's banned there.
pub proof fn no_worm_takes_a_banned_turn(traffic: Traffic, id: WormId, turn: Turn) {
  require traffic.worms.has(id)

  spec worm = traffic.worms[id]
  claim if worm.lane_of(0) is some(here) and worm.wanted() is some(next) {
    not (here.heading == turn.from
      and next.heading == turn.to
      and traffic.layout.bans_at(next.from).has(turn))
  }
}

// A segment lies through the junction that its lane leaves. So even the last one is still round the
// turn that led into its lane, though the worm has given up the lane before.
pub proof fn no_worm_lies_round_a_banned_turn(
  traffic: Traffic,
  id: WormId,
  step: Size,
  turn: Turn,
) {
  require traffic.worms.has(id)

  spec worm = traffic.worms[id]
  claim if step > 0 and worm.tail() <= step < worm.nose() {
    not (worm.route[step - 1].heading == turn.from
      and worm.route[step].heading == turn.to
      and traffic.layout.bans_at(worm.route[step].from).has(turn))
  }
}

pub proof fn no_worm_is_on_a_cut_link(traffic: Traffic, id: WormId, segment: Int) {
  require traffic.worms.has(id)

  spec layout = traffic.layout
  claim if traffic.worms[id].lane_of(segment) is some(lane) {
    not layout.is_cut(layout.grid.link(lane.from, lane.heading))
  }
}

// The panel says "Knot-free" just when there's no circle of permitted moves.
pub proof fn the_verdict_is_right(survey: Survey, lanes: [Lane]) {
  claim if survey.is_knot_free() { not is_circle(survey.layout, lanes) }
  claim survey.is_knot_free() or is_circle(survey.layout, survey.circle())

  if survey.verdict is :knot_free(heights) {
    verdict.downhill_has_no_circle(survey.layout, heights, lanes)
  }
}

// If the count finds no stranded trip, then any two junctions have a route, which a flood finds.
pub proof fn the_check_mark_is_right(reach: Reach, trip: Trip) {
  require reach.stranded is none and trip.from != trip.to
  require reach.layout.grid.has(trip.from) and reach.layout.grid.has(trip.to)
  claim if Flood.of(Moves(reach.layout), trip) returns flood {
    flood.route is some(lanes) and is_route(reach.layout, trip, lanes)
  }
}

// Under that verdict, no worm is stuck and no knot is tight, whatever traffic there has been.
pub proof fn knot_free_networks_have_no_jam(survey: Survey, network: Network) {
  require survey.is_knot_free() and survey.layout == network.traffic.layout
  claim network.stuck.is_empty() and every knot in network.knots { not knot.is_tight }

  if survey.verdict is :knot_free(heights) {
    spec ids = network.traffic.worms.keys().filter(id => network.stuck.has(id))
    knot_free_layouts_never_knot(network.traffic, heights, ids)
    prove every id in network.stuck { ids.has(id) }
    prove ids.is_empty()
    prove every knot in network.knots { not knot.is_tight } by {
      knot_free_layouts_never_knot(network.traffic, heights, knot.worms)
    }
  }
}

// And at each tick one of the worms moves, and none goes before it has arrived. The layout stays,
// so the same holds of the next tick.
pub proof fn knot_free_networks_keep_moving(survey: Survey, network: Network, settings: Settings) {
  require survey.is_knot_free() and survey.layout == network.traffic.layout
  claim if ticked(network, settings) returns after {
    after.traffic.layout == survey.layout
      and (network.traffic.worms.is_empty()
        or any id, _ in network.traffic.worms { has_moved(network.traffic, after.traffic, id) })
      and every id, worm in network.traffic.worms {
        after.traffic.worms.has(id) or worm.progress + 1 >= worm.route.size + worm.length
      }
  }

  knot_free_networks_have_no_jam(survey, network)
}

fn ticked(network: Network, settings: Settings) -> Network {
  var after = network
  after.tick(settings)
  after
}

// This is what "knot-free" is worth. It's Dally and Seitz's theorem, from "Deadlock-Free Message
// Routing in Multiprocessor Interconnection Networks" (1987).
pub proof fn knot_free_layouts_never_knot(traffic: Traffic, heights: [Size], ids: [WormId]) {
  require is_downhill(traffic.layout, heights)
  claim not is_knot(traffic, ids)

  if is_knot(traffic, ids) { cannot_be_knotted(traffic, heights, ids, ids[0]) }
}

// As long as there are worms, one of them is free to move. Traffic.tick claims that one then does.
pub proof fn knot_free_layouts_never_stop(traffic: Traffic, heights: [Size]) {
  require is_downhill(traffic.layout, heights) and not traffic.worms.is_empty()
  claim any id, _ in traffic.worms { traffic.blocker(id) is none }

  knot_free_layouts_never_knot(traffic, heights, traffic.worms.keys())
}

// A worm's blocker lies in the lane that the worm wants, and wants a lane that's further down. So
// going from blocker to blocker inside a knot would lead downhill for ever.
proof fn cannot_be_knotted(traffic: Traffic, heights: [Size], ids: [WormId], id: WormId) {
  require is_downhill(traffic.layout, heights) and is_knot(traffic, ids) and ids.has(id)
  decreases height_wanted(traffic, heights, id)
  claim false

  if traffic.blocker(id) is some(blocker) {
    spec worm = traffic.worms[blocker]
    prove every step in worm.tail()..worm.progress {
      heights[worm.route[step].index()] > heights[worm.route[worm.progress].index()]
    } by {
      way_descends(traffic, heights, blocker, step, worm.progress)
    }

    cannot_be_knotted(traffic, heights, ids, blocker)
  }
}

spec fn height_wanted(traffic: Traffic, heights: [Size], id: WormId) -> Int {
  worm = traffic.worms.get(id) else return 0
  lane = worm.wanted() else return 0
  heights.get(lane.index()) else 0
}

proof fn way_descends(traffic: Traffic, heights: [Size], id: WormId, from: Size, to: Size) {
  require is_downhill(traffic.layout, heights) and traffic.worms.has(id)

  spec worm = traffic.worms[id]

  require worm.tail() <= from < to < worm.route.size

  claim heights[worm.route[from].index()] > heights[worm.route[to].index()]

  if from < to - 1 { way_descends(traffic, heights, id, from, to - 1) }
}
