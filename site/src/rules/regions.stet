// The pieces that a layout's cuts leave the grid in. No route leads from one to another, whatever
// turns are allowed, so a trip between two of them needs no search.
import ./grid { Heading, Junction, Lane }
import ./layout { Layout }
import ./routes { Trip, is_stranded }

// Each junction has the number of the first junction in its region.
pub type Regions = List<Junction?>

pub fn regions_of(layout: Layout) -> Regions {
  claim are_regions(layout, result)

  grid = layout.grid
  var regions: Regions = List.filled(grid.junction_count(), none), to_visit = List<Junction>()
  prove every lane: Lane { is_two_way(layout, lane) }
  for first in 0..grid.junction_count() {
    invariant to_visit.is_empty() and is_filled_up_to(layout, regions, first, to_visit)

    to_visit.push(first)
    while to_visit.pop() is some(junction) {
      invariant is_filled_up_to(layout, regions, first, to_visit)

      if regions[junction] is not none { continue }
      regions[junction] = first
      for heading in Heading.all {
        if not layout.is_cut(grid.link(junction, heading)) {
          to_visit.push(grid.neighbor(junction, heading))
        }
      }
    }
  }

  regions
}

// A link only leads out of a region if that's the one being filled, and its far end is still to be
// visited.
spec fn is_filled_up_to(
  layout: Layout,
  regions: [Junction?],
  first: Int,
  to_visit: [Junction],
) -> Bool {
  every lane: Lane {
    end = layout.grid.end_of(lane)
    if layout.is_open(lane) and regions[lane.from] is some(region) and regions[end] != region {
      region == first and regions[end] is none and to_visit.has(end)
    }
  }
}

// This is why a later region can never run into an earlier one.
spec fn is_two_way(layout: Layout, lane: Lane) -> Bool {
  back = Lane { from: layout.grid.end_of(lane), heading: lane.heading.opposite() }
  if layout.is_open(lane) {
    layout.is_open(back) and layout.grid.end_of(back) == lane.from
  }
}

pub spec fn are_regions(layout: Layout, regions: [Junction?]) -> Bool {
  regions.size == layout.grid.junction_count() and every lane: Lane {
    if layout.is_open(lane) { regions[lane.from] == regions[layout.grid.end_of(lane)] }
  }
}

pub proof fn regions_keep_apart(layout: Layout, regions: Regions, trip: Trip) {
  require are_regions(layout, regions) and layout.grid.has(trip.from) and layout.grid.has(trip.to)
  require regions[trip.from] != regions[trip.to]
  claim is_stranded(layout, trip)

  spec pen = List.filled_by(
    layout.grid.lane_count(),
    index => regions[layout.grid.end_of(Lane.at(index))] == regions[trip.from],
  )
  routes.penned(layout, trip, pen)
}
