// Finds a way round for a worm whose way ahead has been closed. One change can call for thousands
// of these in a frame, so it's an A* search that goes by the table of moves, and has no heap.
import ./grid { Grid, Heading, Junction, Lane, LaneIndex, Seam }
import ./layout { Layout, is_path }
import ./moves { Moves }
import ./router { Router }
import ./routes { is_exit }
import ./signposts { Signposts }
import ./worm { Worm }

const most_extra_links = 8

// Signposts take about as long over this many lanes as a search does over one visit.
const signposted_lanes_per_visit = 3

// In quarter turns to the right. Going straight on is stacked last, so it's tried first.
const order_of_turns = [1, 3, 0]

// It's the same worm, lying just where it was, on its way to the same receiver.
pub spec fn is_detour(grid: Grid, before: Worm, after: Worm) -> Bool {
  after.receiver(grid) == before.receiver(grid)
    and after.route[0].from == before.route[0].from
    and (after.length, after.birthmark) == (before.length, before.birthmark)
    and (after.progress, after.waited) == (before.progress, before.waited)
    and (after.tail(), after.nose()) == (before.tail(), before.nose())
    and (every step in 0..before.nose() { after.route[step] == before.route[step] })
    and after.links_left() <= before.links_left() + 8
}

// Each lane ahead of the worm is open, and each move that its head has still to make is permitted.
spec fn leads_on(layout: Layout, worm: Worm) -> Bool {
  every step in worm.nose()..worm.route.size {
    layout.is_open(worm.route[step])
      and (step == 0 or layout.permits(worm.route[step - 1], worm.route[step]))
  }
}

// One way of reaching a lane, which is then `links` ahead of the worm's head. `previous` is a
// position in the list of visits.
data Visit { lane: LaneIndex, links: Size, previous: Size? }

// What the searches on one layout share. `visited_in` has the number of the last one that reached
// each lane. `visit_count` measures the work of them all, and `visits_for` is each receiver's
// share.
pub type Scout {
  is_walled: [Bool; 2],
  visited_in: List<i32>,
  search: i32 = 0,
  pub readonly visit_count: Size = 0,
  visits_for: Map<Junction, Size> = Map(),
  signposts: Map<Junction, Signposts> = Map(),
}

pub fn Scout.new(layout: Layout) -> Scout {
  Scout {
    is_walled: [layout.is_seam_cut(:side), layout.is_seam_cut(:top)],
    visited_in: List.filled(layout.grid.lane_count(), 0),
  }
}

// The same worm on a shortest way from its head to its receiver, or none if it has no such way.
// Whether its body can follow is for Fate.of to say.
pub fn Scout.detour(edit self, router: Router, worm: Worm) -> Worm? {
  claim if result is some(after) {
    is_detour(router.moves.layout.grid, worm, after) and leads_on(router.moves.layout, after)
  }

  ahead = try worm.wanted()
  to = worm.receiver(router.moves.layout.grid)
  if router.regions[ahead.from] != router.regions[to] { return none }

  earlier = @visit_count
  way = @way_on(router.moves, worm)
  @charge(router.moves, to, @visit_count - earlier)
  worm.rerouted(worm.route[..max(worm.nose() - 1, 0)] + try way)
}

// Thousands of worms may be bound for a hot spot. So once the searches for one receiver have cost
// as much as signposts to it would, it gets them, and the rest go straight there or give up at
// once.
fn Scout.charge(edit self, moves: Moves, to: Junction, visits: Int) {
  edit total = @visits_for.get_or_insert(to, 0)
  total += visits
  cost = moves.lane_count() / signposted_lanes_per_visit
  if total < cost or @signposts.has(to) { return }
  @signposts[to] = Signposts.to(moves, to)
  @visit_count += cost
}

// A way on begins with the lane that the head is in, or else with a way out of the sender.
spec fn is_start(layout: Layout, worm: Worm, lane: Lane, links: Int) -> Bool {
  if worm.progress == 0 {
    is_exit(layout, worm.route[0].from, lane) and links == 1
  } else {
    worm.route.get(worm.progress - 1) == lane and links == 0
  }
}

spec fn is_way_on(layout: Layout, worm: Worm, way: [Lane], last: Visit) -> Bool {
  way.size > 0
    and is_start(layout, worm, way[0], last.links - (way.size - 1))
    and is_path(layout, way)
    and way[way.size - 1] == Lane.at(last.lane)
}

// It's a start, or else one of the first `count` visits leads into it.
spec fn follows(layout: Layout, worm: Worm, visits: [Visit], count: Int, visit: Visit) -> Bool {
  visit.links <= worm.links_left() + 8
    and if visit.previous is some(at) {
      at < count
        and at < visits.size
        and layout.permits(Lane.at(visits[at].lane), Lane.at(visit.lane))
        and visit.links == visits[at].links + 1
    } else {
      is_start(layout, worm, Lane.at(visit.lane), visit.links)
    }
}

spec fn is_trail(layout: Layout, worm: Worm, visits: [Visit]) -> Bool {
  every k in 0..visits.size { follows(layout, worm, visits, k, visits[k]) }
}

spec fn all_follow(layout: Layout, worm: Worm, visits: [Visit], stacks: [List<Visit>]) -> Bool {
  stacks.size == worm.links_left() + 9 and every stack in stacks {
    every visit in stack { follows(layout, worm, visits, visits.size, visit) }
  }
}

fn Scout.way_on(edit self, moves: Moves, worm: Worm) -> List<Lane>? {
  proved require worm.progress < worm.route.size
  claim if result is some(way) {
    way.size > 0
      and is_start(moves.layout, worm, way[0], if worm.progress == 0 { 1 } else { 0 })
      and is_path(moves.layout, way)
      and moves.layout.grid.end_of(way[way.size - 1]) == worm.receiver(moves.layout.grid)
      and max(worm.progress - 1, 0) + way.size <= worm.route.size + 8
  }

  grid = moves.layout.grid
  to = worm.receiver(grid)
  body = worm.route[worm.tail()..worm.nose()].map(lane => lane.index())
  starts = if body.last() is some(head) {
    [Visit { lane: head, links: 0, previous: none }]
  } else {
    moves.layout.exits(worm.route[0].from)
      .map(lane => Visit { lane: lane.index(), links: 1, previous: none })
  }

  // There's a stack of visits for each length that a detour may have, and the shortest go first.
  var stacks = List.filled(worm.links_left() + most_extra_links + 1, List<Visit>())
  for visit in starts {
    invariant all_follow(moves.layout, worm, [], stacks)

    links = visit.links + @fewest_links(moves, visit.lane, to)
    if links < stacks.size { stacks[links].push(visit) }
  }

  @search += 1
  var visits = List<Visit>()
  for shortest in 0..stacks.size {
    invariant is_trail(moves.layout, worm, visits)
      and all_follow(moves.layout, worm, visits, stacks)

    while stacks[shortest].pop() is some(visit) {
      if replace(edit @visited_in[visit.lane], @search) == @search { continue }
      visits.push(visit)
      @visit_count += 1
      if moves.ends[visit.lane] == to { return way_to_last(moves.layout, worm, visits) }

      // So many of its own lanes will still be held, and a head that ran into one would wait for
      // ever.
      still_held = (worm.length - visit.links).clamp(0, body.size)
      straight_on = Int(Lane.at(visit.lane).heading)
      for quarter_turns in order_of_turns {
        invariant all_follow(moves.layout, worm, visits, stacks)

        lane = moves.next(visit.lane, Heading.all[(straight_on + quarter_turns) % 4]) else continue
        if @visited_in[lane] == @search { continue }
        if still_held > 0 and body[body.size - still_held..].has(lane) { continue }
        links = visit.links + 1 + @fewest_links(moves, lane, to)
        if links < stacks.size {
          stacks[links].push(Visit { lane, links: visit.links + 1, previous: visits.size - 1 })
        }
      }
    }
  }

  none
}

// The fewest links from a lane's end to a junction. Without signposts, that's as if only the seams
// were in the way. Allowing for those saves thousands of searches from trying every way up to one
// that they can't cross.
fn Scout.fewest_links(self, moves: Moves, lane: LaneIndex, to: Junction) -> Int {
  proved require moves.layout.grid.has(to)
  claim result >= 0

  if @signposts.get(to) is some(signposts) { return signposts.links_from(lane) }
  (layout, at) = (moves.layout, Junction(moves.ends[lane]))
  grid = layout.grid
  across = (grid.column(at) - grid.column(to)).abs()
  down = (grid.row(at) - grid.row(to)).abs()
  by_side = if @may_cross(layout, lane, :side) { max(2 * across - grid.width, 0) } else { 0 }
  by_top = if @may_cross(layout, lane, :top) { max(2 * down - grid.height, 0) } else { 0 }

  // Those are the links that each seam would save, and a trip crosses only one with second lanes.
  is_one_only = layout.is_doubled(:side) and layout.is_doubled(:top)
  across + down - (if is_one_only { max(by_side, by_top) } else { by_side + by_top })
}

fn Scout.may_cross(self, layout: Layout, lane: LaneIndex, seam: Seam) -> Bool {
  not @is_walled[Int(seam)]
    and not (layout.is_doubled(seam) and layout.leads_to_second(Lane.at(lane)))
}

fn way_to_last(layout: Layout, worm: Worm, visits: [Visit]) -> List<Lane> {
  proved require is_trail(layout, worm, visits) and visits.size > 0
  claim is_way_on(layout, worm, result, visits[visits.size - 1])

  var at: Size = visits.size - 1, backward: List<Lane> = [Lane.at(visits[at].lane)]
  while visits[at].previous is some(previous) {
    invariant at < visits.size and backward.last() == Lane.at(visits[at].lane)
    invariant visits[at].links + backward.size - 1 == visits[visits.size - 1].links
    invariant every k in 1..backward.size { layout.permits(backward[k], backward[k - 1]) }

    at = previous
    backward.push(Lane.at(visits[at].lane))
  }

  backward.reversed()
}
