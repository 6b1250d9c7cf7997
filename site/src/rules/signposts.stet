// How far it is to one junction from the end of every lane, by permitted moves. One search back
// from the junction finds them all.
import ./grid { Junction, Lane, LaneIndex }
import ./moves { Moves }

// This is more links than any way has, since a shortest one uses no lane twice.
const no_way = 1_000_000

pub type Signposts { links: List<u32> }

pub fn Signposts.to(moves: Moves, junction: Junction) -> Signposts {
  grid = moves.layout.grid
  ways_in = List.filled_by(
    grid.junction_count(),
    at => grid.lanes_into(at).map(lane => i32(lane.index())),
  )

  var links = List.filled(moves.lane_count(), u32(no_way)), queue = copy ways_in[junction]
  for index in queue { links[index] = 0 }

  var at: Size = 0
  while at < queue.size {
    index = LaneIndex(queue[at])
    lane = Lane.at(index)
    for before in ways_in[lane.from] {
      if links[before] == no_way and moves.next(before, lane.heading) == index {
        links[before] = links[index] + 1
        queue.push(before)
      }
    }

    at += 1
  }

  Signposts { links }
}

pub fn Signposts.links_from(self, lane: LaneIndex) -> Size { @links[lane] }
