// Plans a shortest permitted route for each message. An A* search over the lanes finds most of
// them, and a flood settles the rest. Traffic checks every route that it's given.
import random { Rng }
import ./flood { Flood }
import ./grid { Heading, Junction, Lane }
import ./layout { Layout }
import ./moves { Moves }
import ./regions { Regions, are_regions, regions_of }
import ./routes { Trip, is_stranded }

// A* is quick only while the way is fairly direct, so it hands over after this many visits.
const most_visits = 200

// A flood takes about as long over this many lanes as A* does over one visit.
const flooded_lanes_per_visit = 25

// One way of reaching a lane. At least `left` more links will be needed after it, and `previous` is
// a position in the list of visits.
data Visit { lane: Lane, links: Int, left: Int, previous: Size?, whim: Int }

// `visited_in` has the number of the last search that reached each lane, so it's never cleared.
// `visit_count` measures the work of all the searches so far.
pub type Router {
  pub readonly moves: Moves,
  pub readonly regions: Regions,
  visited_in: List<Size>,
  search: Size = 0,
  pub readonly visit_count: Size = 0,
}
  claim are_regions(@moves.layout, @regions)

pub fn Router.new(layout: Layout) -> Router {
  claim identical(result.moves.layout, layout)

  Router {
    moves: Moves(layout),
    regions: regions_of(layout),
    visited_in: List.filled(layout.grid.lane_count(), 0),
  }
}

pub fn Router.plan(edit self, from: Junction, to: Junction, edit rng: Rng) -> List<Lane>? {
  claim if result is none { is_stranded(@moves.layout, Trip { from, to }) }
  claim identical(@moves, old @moves)

  if @regions[from] != @regions[to] {
    proof regions.regions_keep_apart(@moves.layout, @regions, Trip { from, to })
    return none
  }

  if @head_for(from, to, edit rng) is some(route) { return route }
  flood = Flood.of(@moves, Trip { from, to })
  @visit_count += flood.size.ceil_div(flooded_lanes_per_visit)
  flood.route
}

// Chance chooses among the routes that are equally short, and favors going straight on. If this
// finds no route, there may still be one.
fn Router.head_for(edit self, from: Junction, to: Junction, edit rng: Rng) -> List<Lane>? {
  claim identical(@moves, old @moves)

  layout = @moves.layout
  @search += 1
  var visits = List<Visit>(), frontier = Heap<Visit>()
  for lane in layout.exits(from) {
    left = layout.grid.distance(layout.grid.end_of(lane), to)
    frontier.push(Visit { lane, links: 1, left, previous: none, whim: rng.below(16) }, is_sooner)
  }

  while frontier.pop(is_sooner) is some(visit) and visits.size < most_visits {
    if replace(edit @visited_in[visit.lane.index()], @search) == @search { continue }
    visits.push(visit)
    @visit_count += 1
    if visit.left == 0 { return route_to_last(visits) }

    for heading in Heading.all {
      lane = layout.next(visit.lane, heading) else continue
      left = layout.grid.distance(layout.grid.end_of(lane), to)
      whim = rng.below(16) + (if heading == visit.lane.heading { 0 } else { 6 })
      frontier.push(
        Visit { lane, links: visit.links + 1, left, previous: visits.size - 1, whim },
        is_sooner,
      )
    }
  }

  none
}

// The shortest routes are tried first, and of those, the ones that are nearest to the end.
fn is_sooner(a: Visit, b: Visit) -> Bool {
  (a.links + a.left, a.left, a.whim) < (b.links + b.left, b.left, b.whim)
}

fn route_to_last(visits: [Visit]) -> List<Lane> {
  var route = List<Lane>(), next: Size? = visits.size - 1
  while next is some(at) {
    route.push(visits[at].lane)
    next = visits[at].previous
  }

  route.reversed()
}
