// All that the student is told about a layout: the verdict, with a circle that's short enough to
// take in, and how many junctions can still reach each other.
import ./grid { Heading, Junction, Lane }
import ./layout { Layout }
import ./verdict { Verdict, is_circle, is_downhill, judge }

// On a grid with more junctions than this, only a few senders are tried.
const most_junctions_for_census = 400
const sampled_senders = 12

pub data Survey { verdict: Verdict, reach: Reach }

// Of the `pairs` of a sender and another junction that were tried, `joined` have a route.
// `stranded` is the closest pair that doesn't.
pub data Reach { pairs: Int = 0, joined: Int = 0, is_sampled: Bool, stranded: Trip? = none }

pub data Trip { from: Junction, to: Junction }

pub fn Survey.of(layout: Layout) -> Survey {
  claim if result.verdict is :circle(lanes) { is_circle(layout, lanes) }
  claim if result.verdict is :knot_free(heights) { is_downhill(layout, heights) }

  moves = table_of_moves(layout)
  verdict: Verdict = match judge(layout) {
    :circle(lanes) => :circle(shortened(layout, moves, lanes))
    :knot_free(heights) => :knot_free(heights)
  }

  Survey { verdict, reach: measure_reach(layout, moves) }
}

pub fn Survey.is_knot_free(self) -> Bool { @verdict is :knot_free(_) }

// It's empty if the layout is knot-free.
pub fn Survey.circle(self) -> List<Lane> {
  if @verdict is :circle(lanes) { lanes } else { [] }
}

// For each lane's index, the indexes of the lanes that it leads into.
type Moves = List<List<Size>>

fn table_of_moves(layout: Layout) -> Moves {
  List.filled_by(
    layout.grid.lane_count(),
    index => Heading.all.filter_map(heading => layout.next(Lane.at(index), heading)?.index()),
  )
}

// The judge's circle can wander all over the grid, so this looks for a shorter one near the middle.
fn shortened(layout: Layout, moves: Moves, circle: List<Lane>) -> List<Lane> {
  proved require is_circle(layout, circle)
  claim is_circle(layout, result)

  center = layout.grid.center()
  nearest = circle.sorted_by(lane => layout.grid.distance(lane.from, center))
  var best = circle
  for start in layout.exits(center) + nearest[..min(nearest.size, 4)] {
    invariant is_circle(layout, best)

    if circle_through(moves, start, best.size - 1) is some(lanes) and is_circle(layout, lanes) {
      best = lanes
    }
  }

  best
}

// A breadth-first search for the shortest way from a lane back to itself.
fn circle_through(moves: Moves, start: Lane, most_lanes: Int) -> List<Lane>? {
  var previous: List<Size?> = List.filled(moves.size, none), front: List<Size> = [start.index()]
  for _ in 0..most_lanes {
    for index in replace(edit front, []) {
      for next in moves[index] {
        if next == start.index() { return trace_back(previous, index) }
        if previous[next] is not none { continue }
        previous[next] = index
        front.push(next)
      }
    }
  }

  none
}

fn trace_back(previous: [Size?], last: Size) -> List<Lane> {
  var lanes = List<Lane>(), next: Size? = last
  while next is some(index) {
    lanes.push(Lane.at(index))
    next = previous[index]
  }

  lanes.reversed()
}

fn measure_reach(layout: Layout, moves: Moves) -> Reach {
  grid = layout.grid
  count = grid.junction_count()
  ends = List.filled_by(grid.lane_count(), index => grid.end_of(Lane.at(index)))
  var reach = Reach { is_sampled: count > most_junctions_for_census }, closest = Int.max_value()
  for from in senders(layout, reach.is_sampled) {
    for to, is_reached in reached_from(layout.exits(from), moves, ends, count) {
      if to == from { continue }
      reach.pairs += 1
      if is_reached {
        reach.joined += 1
      } else if grid.distance(from, to) < closest {
        (reach.stranded, closest) = (Trip { from, to }, grid.distance(from, to))
      }
    }
  }

  reach
}

// The center comes first, so that a stranded pair is shown near it if there's one there. A sample
// is spread along the diagonal.
fn senders(layout: Layout, is_sampled: Bool) -> List<Junction> {
  grid = layout.grid
  count = grid.junction_count()
  if not is_sampled {
    return List.filled_by(count, k => (grid.center() + k) % count)
  }

  List.filled_by(
    sampled_senders,
    k => grid.junction_at(
      grid.width / 2 + k * grid.width / sampled_senders,
      grid.height / 2 + k * grid.height / sampled_senders,
    ),
  )
}

fn reached_from(exits: [Lane], moves: Moves, ends: [Junction], junction_count: Size) -> List<Bool> {
  var is_reached = List.filled(junction_count, false), is_seen = List.filled(moves.size, false)
  var to_visit = exits.map(lane => lane.index())
  while to_visit.pop() is some(index) {
    is_reached[ends[index]] = true
    for next in moves[index] {
      if not replace(edit is_seen[next], true) { to_visit.push(next) }
    }
  }

  is_reached
}
