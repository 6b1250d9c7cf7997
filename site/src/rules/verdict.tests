import ./grid { Grid, Seam }
import ./samples { Change, Sample, banning, both_cut, changed, layout_of }
import ./turns { Turn }

const six_by_five = Grid { width: 6, height: 5 }

test "with every turn banned, a worm can still wait on itself round the world" {
  expect judge(layout_of(six_by_five, banning(Turn.all))) is :circle(lanes) and lanes.size == 6
}

test "each seam needs a cut or second lanes" {
  (first, other) = each((Seam.side, Seam.top), (Seam.top, Seam.side))
  bans = banning([:north_west, :south_west])
  layout = layout_of(six_by_five, bans + [each(Change.double(first), Change.cut_seam(first))])
  expect judge(layout) is :circle(_)
  expect judge(changed(layout, [each(Change.double(other), Change.cut_seam(other))]))
    is :knot_free(_)
}

// This is Glass and Ni's result, from "The Turn Model for Adaptive Routing" (1992).
test "of the 16 ways to ban one turn of each hand, the 4 that ban a turn and its reverse still knot" {
  (right, left) = (Turn.all[each(0..4)], Turn.all[each(4..8)])
  layout = layout_of(six_by_five, banning([right, left]) + both_cut)
  expect (judge(layout) is :circle(_)) == (right.from == left.to and right.to == left.from)
}

// A slow way to find out: strike off the lanes that lead nowhere, until no more can go.
fn has_lanes_left_over(layout: Layout) -> Bool {
  var left = samples.open_lanes(layout)
  loop {
    leading_on = left.filter(from => left.any(to => layout.permits(from, to)))
    if leading_on.size == left.size { return not left.is_empty() }
    left = leading_on
  }
}

test "the verdict agrees with striking off dead ends" (sample: Sample) {
  layout = sample.layout()
  expect (judge(layout) is :circle(_)) == has_lanes_left_over(layout)
}
