import ./grid { Grid, Seam }
import ./samples { Sample }
import ./turns { Turn }

fn with_bans(banned: [Turn]) -> Layout {
  var layout = Layout(Grid { width: 6, height: 5 })
  for turn in banned { layout.ban_everywhere(turn, true) }
  layout
}

test "with every turn banned, a worm can still wait on itself round the world" {
  expect judge(with_bans(Turn.all)) is :circle(lanes) and lanes.size == 6
}

test "each seam needs a cut or second lanes" {
  var layout = with_bans([:north_west, :south_west])
  (first, other) = each((Seam.side, Seam.top), (Seam.top, Seam.side))
  if each(true, false) { layout.double(first, true) } else { layout.cut_seam(first, true) }
  expect judge(layout) is :circle(_)

  if each(true, false) { layout.double(other, true) } else { layout.cut_seam(other, true) }
  expect judge(layout) is :knot_free(_)
}

// This is Glass and Ni's result, from "The Turn Model for Adaptive Routing" (1992).
test "of the 16 ways to ban one turn of each hand, the 4 that ban a turn and its reverse still knot" {
  (right, left) = (Turn.all[each(0..4)], Turn.all[each(4..8)])
  var layout = with_bans([right, left])
  for seam in Seam.all { layout.cut_seam(seam, true) }
  expect (judge(layout) is :circle(_)) == (right.from == left.to and right.to == left.from)
}

// A slow way to find out: strike off the lanes that lead nowhere, until no more can go.
fn has_lanes_left_over(layout: Layout) -> Bool {
  var left = samples.open_lanes(layout)
  loop {
    leading_on = left.filter(from => left.any(to => layout.permits(from, to)))
    if leading_on.size == left.size { return not left.is_empty() }
    left = leading_on
  }
}

test "the verdict agrees with striking off dead ends" (sample: Sample) {
  layout = sample.layout()
  expect (judge(layout) is :circle(_)) == has_lanes_left_over(layout)
}
