// Counts the trips that a layout still has a route for. Banning every turn and cutting every link
// would be knot-free, and no use to anyone.
import ./clusters { Clusters, are_leaders }
import ./grid { Grid, Junction, Lane, LaneIndex }
import ./layout { Layout }
import ./moves { Moves }
import ./routes { Trip, is_exit, is_stranded, joins_all, leads_to }

// Of the `pairs` of a sender and another junction, `joined` have a route. `stranded` is the closest
// pair that doesn't. It keeps the layout that it's about, since a count can outlast its layout.
pub type Reach {
  pub readonly layout: Layout,
  pub readonly pairs: Int,
  pub readonly joined: Int,
  pub readonly stranded: Trip?,
}
  claim if @stranded is none { joins_all(@layout) }

// A grid with more junctions than this takes too long to count while the student waits.
const most_junctions_counted_at_once = 400

pub fn is_slow_to_count(grid: Grid) -> Bool {
  grid.junction_count() > most_junctions_counted_at_once
}

// What's known of a layout now, given the last slow count that finished.
pub fn Reach.so_far(layout: Layout, counted: Reach?) -> Reach? {
  claim if result is some(reach) { reach.layout == layout }
  claim (result is none) == (is_slow_to_count(layout.grid) and counted?.layout != layout)

  if not is_slow_to_count(layout.grid) { return Reach.of(layout) }
  if counted?.layout == layout { counted } else { none }
}

// The vast grid has a hundred million trips, so they're counted for a batch of receivers at once.
// Those are neighbors in one row, and each has a bit in a word.
const batch_size = 32

pub fn Reach.of(layout: Layout) -> Reach {
  claim identical(result.layout, layout)

  grid = layout.grid
  count = grid.junction_count()
  clusters = Clusters.of(Moves(layout))
  exits =
    List.filled_by(count, from => layout.exits(from).map(lane => clusters.leaders[lane.index()]))
  var joined = count * (count - 1), stranded: Trip? = none, first: Size = 0
  while first < count {
    invariant if stranded is none { are_joined(layout, 0, first, count) }

    size = min(batch_size, grid.width - grid.column(first))
    reached = reached_by_cluster(layout, clusters, first, size)
    for from in 0..count {
      invariant if stranded is none { are_joined(layout, first, first + size, from) }

      missed = missed_by(layout, from, exits[from], reached, first, size)
      if missed == 0 { continue }
      joined -= missed.count_ones()
      stranded = closest(grid, stranded, from, first, missed)
    }

    first += size
  }

  Reach { layout, pairs: count * (count - 1), joined, stranded }
}

spec fn are_joined(layout: Layout, first: Int, end: Int, senders: Int) -> Bool {
  every from in 0..senders {
    every to in first..end { from == to or not is_stranded(layout, Trip { from, to }) }
  }
}

fn bit(k: Int) -> u32 { u32(1) << k }

// For each cluster, the receivers in this batch that it leads to.
fn reached_by_cluster(
  layout: Layout,
  clusters: Clusters,
  first: Junction,
  size: Size,
) -> List<u32> {
  proved require are_leaders(layout, clusters.leaders)
  proved require every step in clusters.steps { leads_to(layout, step.from, step.to) }
  require size <= batch_size and first + size <= layout.grid.junction_count()
  claim are_reached(layout, result, first)

  var reached = List.filled(layout.grid.lane_count(), u32(0))
  for k in 0..size {
    for lane in layout.grid.lanes_into(first + k) {
      reached[clusters.leaders[lane.index()]] |= bit(k)
    }
  }

  for step in clusters.steps {
    invariant are_reached(layout, reached, first)

    reached[step.from] |= reached[step.to]
  }

  reached
}

spec fn are_reached(layout: Layout, reached: [u32], first: Junction) -> Bool {
  reached.size == layout.grid.lane_count() and every index in 0..reached.size {
    every k in 0..batch_size {
      if (reached[index] & bit(k)) != 0 {
        any last: Lane {
          layout.grid.end_of(last) == first + k and leads_to(layout, index, last.index())
        }
      }
    }
  }
}

// The receivers in this batch that a sender has no route to. Its ways out are in these clusters.
fn missed_by(
  layout: Layout,
  from: Junction,
  exits: [LaneIndex],
  reached: [u32],
  first: Junction,
  size: Size,
) -> u32 {
  proved require are_reached(layout, reached, first)
  proved require every leader in exits {
    any lane: Lane {
      is_exit(layout, from, lane) and leads_to(layout, lane.index(), leader)
    }
  }

  require 0 < size <= batch_size and first + size <= layout.grid.junction_count()
  claim if result == 0 {
    every to in first..first + size { from == to or not is_stranded(layout, Trip { from, to }) }
  }

  var missed = ~u32(0) >> (batch_size - size)
  if first <= from < first + size { missed &= ~bit(from - first) }
  for leader in exits {
    invariant every to in first..first + size {
      (missed & bit(to - first)) != 0 or from == to or not is_stranded(layout, Trip { from, to })
    }

    missed &= ~reached[leader]
  }

  missed
}

// The closest of the trip so far, and a sender's trips to the receivers that it missed in a batch.
fn closest(grid: Grid, so_far: Trip?, from: Junction, first: Junction, missed: u32) -> Trip {
  var best = so_far else Trip { from, to: first + missed.trailing_zeros() }

  // There may be tens of millions, so they're only looked at if their row is near enough.
  nearest = grid.distance(from, grid.junction_at(grid.column(from), grid.row(first)))
  if nearest > grid.distance(best.from, best.to) { return best }
  for k in 0..batch_size {
    if (missed & bit(k)) == 0 { continue }
    trip = Trip { from, to: first + k }
    if rank(grid, trip) < rank(grid, best) { best = trip }
  }

  best
}

// Of the closest pairs, one that's side by side on the screen is easier to take in than one across
// a seam. After that, senders go in order from the center, so that a pair near it is shown.
fn rank(grid: Grid, trip: Trip) -> (Int, Int, Int) {
  (from, to) = (trip.from, trip.to)
  on_screen = (grid.column(from) - grid.column(to)).abs() + (grid.row(from) - grid.row(to)).abs()
  (grid.distance(from, to), on_screen, (from - grid.center()).floor_mod(grid.junction_count()))
}
