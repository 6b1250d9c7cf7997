// Finds a way round for a worm whose way ahead has been closed. One change can call for thousands
// of these in a frame, so it's an A* search that goes by the table of moves, and has no heap.
import ./grid { Grid, Heading, Junction, Lane, LaneIndex, Seam }
import ./layout { Layout }
import ./moves { Moves }
import ./router { Router }
import ./traffic { is_way_clear }
import ./worm { Worm }

const most_extra_links = 8

// It's the same worm, lying just where it was, on its way to the same receiver.
pub spec fn is_detour(grid: Grid, before: Worm, after: Worm) -> Bool {
  after.receiver(grid) == before.receiver(grid)
    and after.route[0].from == before.route[0].from
    and (after.length, after.birthmark) == (before.length, before.birthmark)
    and (after.progress, after.waited) == (before.progress, before.waited)
    and (after.tail(), after.nose()) == (before.tail(), before.nose())
    and (every step in 0..before.nose() { after.route[step] == before.route[step] })
    and after.links_left() <= before.links_left() + 8
}

// One way of reaching a lane, which is then `links` ahead of the worm's head. `previous` is a
// position in the list of visits.
data Visit { lane: LaneIndex, links: Size, previous: Size? }

// What the searches on one layout share. `visited_in` has the number of the last one that reached
// each lane, and `visit_count` measures the work of them all.
pub type Scout {
  is_walled: [Bool; 2],
  visited_in: List<i32>,
  search: i32 = 0,
  pub readonly visit_count: Size = 0,
}

pub fn Scout.new(layout: Layout) -> Scout {
  Scout {
    is_walled: [layout.is_seam_cut(:side), layout.is_seam_cut(:top)],
    visited_in: List.filled(layout.grid.lane_count(), 0),
  }
}

// The same worm on a shortest way from its head to its receiver, or none if it can't go on.
pub fn Scout.detour(edit self, router: Router, worm: Worm) -> Worm? {
  claim if result is some(after) {
    is_detour(router.moves.layout.grid, worm, after) and is_way_clear(router.moves.layout, after)
  }

  layout = router.moves.layout
  body = worm.route[worm.tail()..worm.nose()]
  if not (body.all(lane => layout.is_open(lane)) and layout.permits_all(body)) { return none }

  ahead = try worm.wanted()
  if router.regions[ahead.from] != router.regions[worm.receiver(layout.grid)] { return none }
  way = try @way_on(router.moves, worm)
  worm.rerouted(worm.route[..max(worm.nose() - 1, 0)] + way)
}

// The way begins with the lane that the head is in, or else with a way out of the sender.
fn Scout.way_on(edit self, moves: Moves, worm: Worm) -> List<Lane>? {
  grid = moves.layout.grid
  to = worm.receiver(grid)
  body = worm.route[worm.tail()..worm.nose()].map(lane => lane.index())
  starts = if body.last() is some(head) {
    [Visit { lane: head, links: 0, previous: none }]
  } else {
    moves.layout.exits(worm.route[0].from)
      .map(lane => Visit { lane: lane.index(), links: 1, previous: none })
  }

  // There's a stack of visits for each length that a detour may have, and the shortest go first.
  var stacks = List.filled(worm.links_left() + most_extra_links + 1, List<Visit>())
  for visit in starts { @stack(edit stacks, moves, visit, to) }

  @search += 1
  var visits = List<Visit>()
  for links in 0..stacks.size {
    while stacks[links].pop() is some(visit) {
      if replace(edit @visited_in[visit.lane], @search) == @search { continue }
      visits.push(visit)
      @visit_count += 1
      if moves.ends[visit.lane] == to { return way_to_last(visits) }

      // Going straight on is stacked last, so it's tried first.
      for quarter_turns in [1, 3, 0] {
        heading = Heading.all[(Int(Lane.at(visit.lane).heading) + quarter_turns) % 4]
        lane = moves.next(visit.lane, heading) else continue
        if @visited_in[lane] == @search { continue }

        // A head that ran into its own body would wait for ever.
        still_there = (worm.length - visit.links).clamp(0, body.size)
        if body[body.size - still_there..].has(lane) { continue }
        @stack(
          edit stacks,
          moves,
          Visit { lane, links: visit.links + 1, previous: visits.size - 1 },
          to,
        )
      }
    }
  }

  none
}

// Stacks a visit by the fewest links that a detour through it could have, unless that's too many.
fn Scout.stack(self, edit stacks: [List<Visit>], moves: Moves, visit: Visit, to: Junction) {
  (grid, at) = (moves.layout.grid, Junction(moves.ends[visit.lane]))
  links = visit.links
    + @apart(grid.column(at), grid.column(to), grid.width, :side)
    + @apart(grid.row(at), grid.row(to), grid.height, :top)
  if links < stacks.size { stacks[links].push(visit) }
}

// The fewest links between two columns or two rows. None leads over a seam that's cut all along.
fn Scout.apart(self, a: Int, b: Int, side: Int, seam: Seam) -> Int {
  direct = (a - b).abs()
  if @is_walled[Int(seam)] { direct } else { min(direct, side - direct) }
}

fn way_to_last(visits: [Visit]) -> List<Lane> {
  var backward = List<Lane>(), next: Size? = visits.size - 1
  while next is some(at) {
    backward.push(Lane.at(visits[at].lane))
    next = visits[at].previous
  }

  backward.reversed()
}
