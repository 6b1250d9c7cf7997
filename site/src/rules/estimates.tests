import ./grid { Grid, Heading }
import ./samples { Change, layout_of }

// A search would lose track of a lane whose estimate dropped by more.
test "the estimate of links to go never drops by more than one a move, whatever the seams are" {
  side: List<Change> = each([], [:double(:side)], [:cut_seam(:side)])
  top: List<Change> = each([], [:double(:top)], [:cut_seam(:top)])
  layout = layout_of(Grid { width: 7, height: 6 }, side + top)
  (estimator, moves) = (Estimator(layout), Moves(layout))
  for lane in samples.open_lanes(layout) {
    for next in Heading.all.filter_map(heading => layout.next(lane, heading)) {
      for to in 0..layout.grid.junction_count() {
        expect estimator.links_at_least(moves, next.index(), to)
          >= estimator.links_at_least(moves, lane.index(), to) - 1
      }
    }
  }
}
