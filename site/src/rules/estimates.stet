// Guesses how far a lane is from a junction, as if only the seams were in the way. Allowing for
// those saves thousands of searches from trying every way up to one that they can't cross.
import ./grid { Junction, Lane, LaneIndex, Seam }
import ./layout { Layout }
import ./moves { Moves }

// `is_walled` says which seams are cut all along, which is too slow to work out for each guess.
pub type Estimator { is_walled: [Bool; 2] }

pub fn Estimator.new(layout: Layout) -> Estimator {
  Estimator { is_walled: [layout.is_seam_cut(:side), layout.is_seam_cut(:top)] }
}

// No way from the lane's end to the junction has fewer links than this.
pub fn Estimator.links_at_least(self, moves: Moves, lane: LaneIndex, to: Junction) -> Int {
  proved require moves.layout.grid.has(to)
  claim result >= 0

  (layout, at) = (moves.layout, Junction(moves.ends[lane]))
  grid = layout.grid
  across = (grid.column(at) - grid.column(to)).abs()
  down = (grid.row(at) - grid.row(to)).abs()
  by_side = if @may_cross(layout, lane, :side) { max(2 * across - grid.width, 0) } else { 0 }
  by_top = if @may_cross(layout, lane, :top) { max(2 * down - grid.height, 0) } else { 0 }

  // Those are the links that each seam would save, and a trip crosses only one with second lanes.
  is_one_only = layout.is_doubled(:side) and layout.is_doubled(:top)
  across + down - (if is_one_only { max(by_side, by_top) } else { by_side + by_top })
}

fn Estimator.may_cross(self, layout: Layout, lane: LaneIndex, seam: Seam) -> Bool {
  not @is_walled[Int(seam)]
    and not (layout.is_doubled(seam) and layout.leads_to_second(Lane.at(lane)))
}
