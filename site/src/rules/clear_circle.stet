// The judge's circle can wander all over the grid, so this looks for one that's easier to take in.
// It checks each that it finds, so the searches needn't be right.
import ./grid { Heading, Lane }
import ./layout { Layout }
import ./moves { Moves }
import ./verdict { is_circle }

// A circle round a single block is hard to see, so it's drawn this many times as large if it can
// be.
const magnification = 3

pub fn find(layout: Layout, moves: Moves, any_circle: List<Lane>) -> List<Lane> {
  proved require is_circle(layout, any_circle)
  claim is_circle(layout, result)

  short = shortened(layout, moves, any_circle)
  if magnified(layout, short) is some(large) and is_circle(layout, large) { large } else { short }
}

// The same shape with longer sides, unless that would use a lane twice or be too large for the
// grid.
fn magnified(layout: Layout, circle: [Lane]) -> List<Lane>? {
  grid = layout.grid
  if circle.size * magnification > grid.width + grid.height { return none }

  first = try circle.first()
  var lanes = List<Lane>()
  var from = grid.junction_at(grid.column(first.from) - 1, grid.row(first.from) - 1)
  for lane in circle {
    for _ in 0..magnification {
      lanes.push(Lane { ..lane, from })
      from = grid.neighbor(from, lane.heading)
    }
  }

  if Set.of(lanes).size == lanes.size { lanes } else { none }
}

// The shortest circle through the middle of the grid, or through the lanes of this one that are
// nearest to it.
fn shortened(layout: Layout, moves: Moves, circle: List<Lane>) -> List<Lane> {
  proved require is_circle(layout, circle)
  claim is_circle(layout, result)

  center = layout.grid.center()
  nearest = circle.sorted_by(lane => layout.grid.distance(lane.from, center))
  var best = circle
  for start in layout.exits(center) + nearest[..min(nearest.size, 4)] {
    if circle_through(moves, start, best.size - 1) is some(lanes) and is_circle(layout, lanes) {
      best = lanes
    }
  }

  best
}

// A breadth-first search for the shortest way from a lane back to itself.
fn circle_through(moves: Moves, start: Lane, most_lanes: Int) -> List<Lane>? {
  var previous: List<Size?> = List.filled(moves.lane_count(), none)
  var front: List<Size> = [start.index()]
  for _ in 0..most_lanes {
    for index in replace(edit front, []) {
      for heading in Heading.all {
        next = moves.next(index, heading) else continue
        if next == start.index() { return trace_back(previous, index) }
        if previous[next] is not none { continue }
        previous[next] = index
        front.push(next)
      }
    }
  }

  none
}

fn trace_back(previous: [Size?], last: Size) -> List<Lane> {
  var lanes = List<Lane>(), next: Size? = last
  while next is some(index) {
    lanes.push(Lane.at(index))
    next = previous[index]
  }

  lanes.reversed()
}
