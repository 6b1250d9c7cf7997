import ../rules/grid { Heading }
import ../rules/samples

const round_a_block: List<Heading> = [:east, :south, :west, :north]
const figure_of_eight: List<Heading> = [:east, :east, :south, :west, :north, :north, :west, :south]

test "a cord's thread goes round any circle with no gap and no kink, loose or tight" {
  grid = Grid { width: 6, height: 6 }
  is_second = each(false, true)
  lanes = samples.walk(grid, 14, each(round_a_block, figure_of_eight))
    .map(lane => Lane { ..lane, is_second })
  strands = circle(grid, lanes, each(Kind.closing, Kind.tight), 10)
  for sixteenths in 0..16 {
    var earlier: (Vec2, Vec2)? = none
    for strand in strands + strands[..1] {
      for slice in 0..=thread_slices {
        (at, forward) = strand.thread_at(F32(slice) / F32(thread_slices), F32(sixteenths) / 16, 0)
        point = strand.track.junction + at
        if earlier is some((last_point, last_forward)) {
          expect (point - last_point).length() < (if slice == 0 { 0.0001 } else { 0.07 })
          expect forward.dot(last_forward) > (if slice == 0 { 0.9999 } else { 0.8 })
        }

        earlier = (point, forward)
      }
    }
  }
}
