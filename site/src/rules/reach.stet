// Counts the trips that a layout still has a route for. Banning every turn and cutting every link
// would be knot-free, and no use to anyone.
import ./grid { Heading, Junction, Lane }
import ./layout { Layout }
import ./moves { Moves }
import ./routes { Trip, joins_all }

// On a grid with more junctions than this, only a few senders are tried.
const most_junctions_for_census = 400
const sampled_senders = 12

// Of the `pairs` of a sender and another junction that were tried, `joined` have a route.
// `stranded` is the closest pair that doesn't.
pub data Reach { pairs: Int = 0, joined: Int = 0, is_sampled: Bool, stranded: Trip? = none }

pub fn Reach.of(layout: Layout, moves: Moves) -> Reach {
  claim if result.stranded is none { joins_all(layout) }

  grid = layout.grid
  count = grid.junction_count()
  var reach = Reach { is_sampled: count > most_junctions_for_census }, closest = Int.max_value()
  for from in senders(layout, reach.is_sampled) {
    for to, is_reached in reached_from(layout.exits(from), moves, count) {
      if to == from { continue }
      reach.pairs += 1
      if is_reached {
        reach.joined += 1
      } else if grid.distance(from, to) < closest {
        (reach.stranded, closest) = (Trip { from, to }, grid.distance(from, to))
      }
    }
  }

  reach
}

// The center comes first, so that a stranded pair is shown near it if there's one there. A sample
// is spread along the diagonal.
fn senders(layout: Layout, is_sampled: Bool) -> List<Junction> {
  grid = layout.grid
  count = grid.junction_count()
  if not is_sampled {
    return List.filled_by(count, k => (grid.center() + k) % count)
  }

  List.filled_by(
    sampled_senders,
    k => grid.junction_at(
      grid.width / 2 + k * grid.width / sampled_senders,
      grid.height / 2 + k * grid.height / sampled_senders,
    ),
  )
}

fn reached_from(exits: [Lane], moves: Moves, junction_count: Size) -> List<Bool> {
  var is_reached = List.filled(junction_count, false)
  var is_seen = List.filled(moves.lane_count(), false)
  var to_visit = exits.map(lane => lane.index())
  while to_visit.pop() is some(index) {
    is_reached[moves.end_of(index)] = true
    for heading in Heading.all {
      next = moves.next(index, heading) else continue
      if not replace(edit is_seen[next], true) { to_visit.push(next) }
    }
  }

  is_reached
}
