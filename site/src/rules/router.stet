// Plans a shortest permitted route for each message, by an A* search over the lanes. Traffic checks
// every route that it's given, so no rule rests on this file.
import random { Rng }
import ./grid { Grid, Heading, Junction, Lane }
import ./layout { Layout }
import ./routes { Trip, is_stranded }

// A message gives up on a route that's longer than this, which keeps searches short on a huge grid.
pub const most_hops = 48

// One way of reaching a lane. At least `left` more hops will be needed after it, and `previous` is
// a position in the list of visits.
data Visit { lane: Lane, hops: Int, left: Int, previous: Size?, whim: Int }

// `visited_in` has the number of the last search that reached each lane, so it's never cleared.
// `visit_count` measures the work of all the searches so far.
pub type Router { visited_in: List<Size>, search: Size = 0, pub readonly visit_count: Size = 0 }

pub fn Router.new(grid: Grid) -> Router { Router { visited_in: List.filled(grid.lane_count(), 0) } }

// Chance chooses among the routes that are equally short, and favors going straight on.
pub fn Router.plan(
  edit self,
  layout: Layout,
  from: Junction,
  to: Junction,
  edit rng: Rng,
) -> List<Lane>? {
  claim if result is none { is_stranded(layout, Trip { from, to }) }

  @search += 1
  var visits = List<Visit>(), frontier = Heap<Visit>()
  for lane in layout.exits(from) {
    left = layout.grid.distance(layout.grid.end_of(lane), to)
    frontier.push(Visit { lane, hops: 1, left, previous: none, whim: rng.below(16) }, is_sooner)
  }

  while frontier.pop(is_sooner) is some(visit) and visit.hops + visit.left <= most_hops {
    if replace(edit @visited_in[visit.lane.index()], @search) == @search { continue }
    visits.push(visit)
    @visit_count += 1
    if visit.left == 0 { return route_to_last(visits) }

    for heading in Heading.all {
      lane = layout.next(visit.lane, heading) else continue
      left = layout.grid.distance(layout.grid.end_of(lane), to)
      whim = rng.below(16) + (if heading == visit.lane.heading { 0 } else { 6 })
      frontier.push(
        Visit { lane, hops: visit.hops + 1, left, previous: visits.size - 1, whim },
        is_sooner,
      )
    }
  }

  none
}

// The shortest routes are tried first, and of those, the ones that are nearest to the end.
fn is_sooner(a: Visit, b: Visit) -> Bool {
  (a.hops + a.left, a.left, a.whim) < (b.hops + b.left, b.left, b.whim)
}

fn route_to_last(visits: [Visit]) -> List<Lane> {
  var route = List<Lane>(), next: Size? = visits.size - 1
  while next is some(at) {
    route.push(visits[at].lane)
    next = visits[at].previous
  }

  route.reversed()
}
