// How far it is to one junction from the end of every lane, by permitted moves. One search back
// from the junction finds them all.
import ./grid { Heading, Junction, Lane, LaneIndex }
import ./moves { Moves }

// This is more links than any way has, since a shortest one uses no lane twice.
const no_way = 1_000_000

// Signposts take about as long over this many lanes as a search for a detour does over one visit.
const signposted_lanes_per_visit = 3

pub type Signposts { links: List<u32> }

pub fn Signposts.to(moves: Moves, junction: Junction) -> Signposts {
  var links = List.filled(moves.lane_count(), u32(no_way))
  var queue = moves.layout.grid.lanes_into(junction).map(lane => i32(lane.index()))
  for index in queue { links[index] = 0 }

  var at: Size = 0
  while at < queue.size {
    index = LaneIndex(queue[at])
    lane = Lane.at(index)

    // A first lane and a second one come in from each neighbor.
    for heading in Heading.all {
      neighbor = moves.ends[Lane { from: lane.from, heading: heading.opposite() }.index()]
      first = Lane { from: neighbor, heading }.index()
      for before in first..first + 2 {
        if links[before] == no_way and moves.next(before, lane.heading) == index {
          links[before] = links[index] + 1
          queue.push(i32(before))
        }
      }
    }

    at += 1
  }

  Signposts { links }
}

pub fn Signposts.links_from(self, lane: LaneIndex) -> Size { @links[lane] }

// Decides which receivers get signposts. `spent_on` has the visits that the searches for each have
// made, and `visit_count` measures the work of building, in the same units.
pub type Signposter {
  pub readonly built: Map<Junction, Signposts> = Map(),
  spent_on: Map<Junction, Size> = Map(),
  pub readonly visit_count: Size = 0,
}

pub fn Signposter.new() -> Signposter { Signposter {} }

// Thousands of worms may be bound for a hot spot. So once the searches for one receiver have cost
// as much as signposts to it would, it gets them, and the rest go straight there or dissolve at
// once. `visits` is what the latest search cost.
pub fn Signposter.build_once_worthwhile(edit self, moves: Moves, to: Junction, visits: Int) {
  edit spent = @spent_on.get_or_insert(to, 0)
  spent += visits
  cost = moves.lane_count() / signposted_lanes_per_visit
  if spent < cost or @built.has(to) { return }
  @built[to] = Signposts.to(moves, to)
  @visit_count += cost
}
