// The search for a shortest way on from a worm's head. One change can call for thousands of these
// in a frame, so it's an A* search that goes by the table of moves, and has no heap.
import ./estimates { Estimator }
import ./grid { Grid, Heading, Junction, Lane, LaneIndex }
import ./layout { Layout, is_path }
import ./moves { Moves }
import ./routes { is_exit }
import ./signposts { Signposts }
import ./worm { Worm }

const most_extra_links = 8

// In quarter turns to the right. Going straight on is stacked last, so it's tried first.
const order_of_turns = [1, 3, 0]

// What steers a search. Signposts to its receiver are exact, so with them it goes straight there.
pub type Guide = signposts(read Signposts) | estimate(read Estimator)

// No way from the lane's end to the receiver has fewer links than this.
fn Guide.links_at_least(self, moves: Moves, lane: LaneIndex, to: Junction) -> Int {
  proved require moves.layout.grid.has(to)

  match self {
    :signposts(signposts) => signposts.links_from(lane)
    :estimate(estimator) => estimator.links_at_least(moves, lane, to)
  }
}

// One way of reaching a lane, which is then `links` ahead of the worm's head. `previous` is a
// position in the list of visits.
data Visit { lane: LaneIndex, links: Size, previous: Size? }

// `visited_in` has the number of the last search that reached each lane, so it's never cleared.
// `visit_count` measures the work of all the searches so far.
pub type Search { visited_in: List<i32>, number: i32 = 0, pub readonly visit_count: Size = 0 }

pub fn Search.new(grid: Grid) -> Search { Search { visited_in: List.filled(grid.lane_count(), 0) } }

// A way on begins with the lane that the head is in, or else with a way out of the sender.
spec fn is_start(layout: Layout, worm: Worm, lane: Lane, links: Int) -> Bool {
  if worm.progress == 0 {
    is_exit(layout, worm.route[0].from, lane) and links == 1
  } else {
    worm.route.get(worm.progress - 1) == lane and links == 0
  }
}

spec fn is_way_on(layout: Layout, worm: Worm, way: [Lane], last: Visit) -> Bool {
  way.size > 0
    and is_start(layout, worm, way[0], last.links - (way.size - 1))
    and is_path(layout, way)
    and way[way.size - 1] == Lane.at(last.lane)
}

// It's a start, or else one of the first `count` visits leads into it.
spec fn follows(layout: Layout, worm: Worm, visits: [Visit], count: Int, visit: Visit) -> Bool {
  visit.links <= worm.links_left() + most_extra_links
    and if visit.previous is some(at) {
      at < count
        and at < visits.size
        and layout.permits(Lane.at(visits[at].lane), Lane.at(visit.lane))
        and visit.links == visits[at].links + 1
    } else {
      is_start(layout, worm, Lane.at(visit.lane), visit.links)
    }
}

spec fn is_trail(layout: Layout, worm: Worm, visits: [Visit]) -> Bool {
  every k in 0..visits.size { follows(layout, worm, visits, k, visits[k]) }
}

spec fn all_follow(layout: Layout, worm: Worm, visits: [Visit], stacks: [List<Visit>]) -> Bool {
  stacks.size == worm.links_left() + most_extra_links + 1 and every stack in stacks {
    every visit in stack { follows(layout, worm, visits, visits.size, visit) }
  }
}

pub fn Search.way_on(edit self, moves: Moves, worm: Worm, guide: Guide) -> List<Lane>? {
  proved require worm.progress < worm.route.size
  claim if result is some(way) {
    way.size > 0
      and is_start(moves.layout, worm, way[0], if worm.progress == 0 { 1 } else { 0 })
      and is_path(moves.layout, way)
      and moves.layout.grid.end_of(way[way.size - 1]) == worm.receiver(moves.layout.grid)
      and max(worm.progress - 1, 0) + way.size <= worm.route.size + most_extra_links
  }

  to = worm.receiver(moves.layout.grid)
  body = worm.route[worm.tail()..worm.nose()].map(lane => lane.index())
  starts = if body.last() is some(head) {
    [Visit { lane: head, links: 0, previous: none }]
  } else {
    moves.layout.exits(worm.route[0].from)
      .map(lane => Visit { lane: lane.index(), links: 1, previous: none })
  }

  // There's a stack of visits for each length that a detour may have, and the shortest go first.
  var stacks = List.filled(worm.links_left() + most_extra_links + 1, List<Visit>())
  for visit in starts {
    invariant all_follow(moves.layout, worm, [], stacks)

    links = visit.links + guide.links_at_least(moves, visit.lane, to)
    if links < stacks.size { stacks[links].push(visit) }
  }

  @number += 1
  var visits = List<Visit>()
  for shortest in 0..stacks.size {
    invariant is_trail(moves.layout, worm, visits)
      and all_follow(moves.layout, worm, visits, stacks)

    while stacks[shortest].pop() is some(visit) {
      if replace(edit @visited_in[visit.lane], @number) == @number { continue }
      visits.push(visit)
      @visit_count += 1
      if moves.ends[visit.lane] == to { return way_to_last(moves.layout, worm, visits) }

      // So many of its own lanes will still be held, and a head that ran into one would wait for
      // ever.
      still_held = (worm.length - visit.links).clamp(0, body.size)
      straight_on = Int(Lane.at(visit.lane).heading)
      for quarter_turns in order_of_turns {
        invariant all_follow(moves.layout, worm, visits, stacks)

        lane = moves.next(visit.lane, Heading.all[(straight_on + quarter_turns) % 4]) else continue
        if @visited_in[lane] == @number { continue }
        if still_held > 0 and body[body.size - still_held..].has(lane) { continue }
        links = visit.links + 1 + guide.links_at_least(moves, lane, to)
        if links < stacks.size {
          stacks[links].push(Visit { lane, links: visit.links + 1, previous: visits.size - 1 })
        }
      }
    }
  }

  none
}

fn way_to_last(layout: Layout, worm: Worm, visits: [Visit]) -> List<Lane> {
  proved require is_trail(layout, worm, visits) and visits.size > 0
  claim is_way_on(layout, worm, result, visits[visits.size - 1])

  var at: Size = visits.size - 1, backward: List<Lane> = [Lane.at(visits[at].lane)]
  while visits[at].previous is some(previous) {
    invariant at < visits.size and backward.last() == Lane.at(visits[at].lane)
    invariant visits[at].links + backward.size - 1 == visits[visits.size - 1].links
    invariant every k in 1..backward.size { layout.permits(backward[k], backward[k - 1]) }

    at = previous
    backward.push(Lane.at(visits[at].lane))
  }

  backward.reversed()
}
