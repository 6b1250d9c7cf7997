// Plans a shortest permitted route for each message, by an A* search over the lanes. Traffic checks
// every route that it's given, so no rule rests on this file.
import random { Rng }
import ./grid { Grid, Heading, Junction, Lane }
import ./layout { Layout }

// A message gives up on a route that's longer than this, which keeps searches short on a huge grid.
pub const most_hops = 48

// One way of reaching a lane. `previous` is a position in the list of visits.
data Visit { lane: Lane, hops: Int, previous: Size?, priority: Int }

// `visited_in` has the number of the last search that reached each lane, so it's never cleared.
pub type Router { visited_in: List<Size>, search: Size = 0 }

pub fn Router.new(grid: Grid) -> Router { Router { visited_in: List.filled(grid.lane_count(), 0) } }

// Chance chooses among the routes that are equally short.
pub fn Router.plan(
  edit self,
  layout: Layout,
  from: Junction,
  to: Junction,
  edit rng: Rng,
) -> List<Lane>? {
  @search += 1
  var visits = List<Visit>(), frontier = Heap<Visit>()
  for lane in layout.exits(from) {
    consider(edit frontier, layout.grid, lane, 1, none, to, edit rng)
  }

  while frontier.pop(is_sooner) is some(visit) {
    if replace(edit @visited_in[visit.lane.index()], @search) == @search { continue }
    visits.push(visit)
    if layout.grid.end_of(visit.lane) == to { return route_to_last(visits) }

    for heading in Heading.all {
      lane = layout.next(visit.lane, heading) else continue
      consider(edit frontier, layout.grid, lane, visit.hops + 1, visits.size - 1, to, edit rng)
    }
  }

  none
}

fn is_sooner(a: Visit, b: Visit) -> Bool { a.priority < b.priority }

// The shortest routes are tried first, and of those, the ones that are nearest to the end.
fn consider(
  edit frontier: Heap<Visit>,
  grid: Grid,
  lane: Lane,
  hops: Int,
  previous: Size?,
  to: Junction,
  edit rng: Rng,
) {
  left = grid.distance(grid.end_of(lane), to)
  if hops + left > most_hops { return }
  priority = ((hops + left) * (most_hops + 1) + left) * 16 + rng.below(16)
  frontier.push(Visit { lane, hops, previous, priority }, is_sooner)
}

fn route_to_last(visits: [Visit]) -> List<Lane> {
  var route = List<Lane>(), next: Size? = visits.size - 1
  while next is some(at) {
    route.push(visits[at].lane)
    next = visits[at].previous
  }

  route.reversed()
}
