// A breadth-first search from a sender. It finds a shortest route however roundabout that is, and
// only stops short of the receiver when it has been everywhere that the sender can reach.
import ./grid { Junction, Lane, LaneIndex }
import ./layout { Layout }
import ./moves { Moves, no_move }
import ./routes { Trip, is_exit, is_route, is_stranded }

// `size` counts the lanes that it reached.
pub data Flood { route: List<Lane>?, size: Size }

pub fn Flood.of(moves: Moves, trip: Trip) -> Flood {
  claim if result.route is some(lanes) { is_route(moves.layout, trip, lanes) }
  claim if result.route is none { is_stranded(moves.layout, trip) }

  // The queue has lanes' indexes, and `previous` has the place in it that each was reached from.
  // Like the table of moves, these are lists of small numbers for speed.
  var queue = moves.layout.exits(trip.from).map(lane => i32(lane.index()))
  var previous = List.filled(queue.size, i32(-1)), reached = List.filled(moves.lane_count(), u8(0))
  for index in queue { reached[index] = 1 }

  var at: Size = 0
  while at < queue.size {
    invariant is_trail(moves.layout, trip.from, queue, previous)
    invariant every index in 0..reached.size { reached[index] != 1 or queue.has(i32(index)) }
    invariant every lane: Lane {
      if is_exit(moves.layout, trip.from, lane) { reached[lane.index()] == 1 }
    }

    invariant at <= queue.size and every k in 0..at { is_passed(moves, trip.to, reached, queue[k]) }

    index = LaneIndex(queue[at])
    if moves.ends[index] == trip.to {
      route = route_to(moves.layout, trip.from, queue, previous, at)
      return Flood { route, size: queue.size }
    }

    for place in index * 4..index * 4 + 4 {
      next = moves.onward[place]
      if next == no_move or reached[next] == 1 { continue }
      reached[next] = 1
      queue.push(next)
      previous.push(i32(at))
    }

    at += 1
  }

  prove every from: Lane {
    every to: Lane {
      if moves.layout.permits(from, to) and reached[from.index()] == 1 { reached[to.index()] == 1 }
    }
  } by {
    moves.has_every_move(from, to)
  }

  proof routes.penned(moves.layout, trip, reached.map(it => it == 1))
  Flood { route: none, size: queue.size }
}

// Each lane in the queue is a way out of the sender, or else an earlier one leads into it.
spec fn is_trail(layout: Layout, from: Junction, queue: [i32], previous: [i32]) -> Bool {
  previous.size == queue.size and every k in 0..queue.size {
    0 <= queue[k] < layout.grid.lane_count()
      and if previous[k] < 0 {
        is_exit(layout, from, Lane.at(queue[k]))
      } else {
        previous[k] < k and layout.permits(Lane.at(queue[previous[k]]), Lane.at(queue[k]))
      }
  }
}

// This lane doesn't end at the receiver, and all that it leads into have been reached.
spec fn is_passed(moves: Moves, to: Junction, reached: [u8], index: Int) -> Bool {
  moves.ends[index] != to and every place in index * 4..index * 4 + 4 {
    moves.onward[place] == no_move or reached[moves.onward[place]] == 1
  }
}

fn route_to(
  layout: Layout,
  from: Junction,
  queue: [i32],
  previous: [i32],
  last: Size,
) -> List<Lane> {
  proved require is_trail(layout, from, queue, previous) and last < queue.size
  claim is_route(layout, Trip { from, to: layout.grid.end_of(Lane.at(queue[last])) }, result)

  var backward: List<Lane> = [Lane.at(queue[last])], at: Int = last
  while previous[at] >= 0 {
    invariant 0 <= at < queue.size and backward.last() == Lane.at(queue[at])
    invariant every k in 1..backward.size { layout.permits(backward[k], backward[k - 1]) }

    at = previous[at]
    backward.push(Lane.at(queue[at]))
  }

  backward.reversed()
}
