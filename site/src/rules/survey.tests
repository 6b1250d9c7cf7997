import ./grid { Grid, Seam }
import ./reach { Reach }
import ./samples { Change, Sample, banning, changed, layout_of }
import ./schemes { Scheme }

fn circle_of(layout: Layout) -> List<Lane> { Survey.of(layout).circle() }

test "the circle that's shown is a square, then a figure of eight, then one round the world" {
  var layout = Layout(Grid { width: 16, height: 12 })
  expect circle_of(layout).size == 4 * 3
  expect circle_of(layout).all(lane => layout.grid.distance(lane.from, layout.grid.center()) <= 4)

  layout = changed(layout, banning([:east_south, :south_east]))
  expect circle_of(layout).size == 8 * 3

  layout = layout_of(layout.grid, [], scheme: :across_first)
  expect circle_of(layout).size == 12 and circle_of(layout).all(lane => lane.heading.dx == 0)
}

test "a circle is left small where there's no room to enlarge it" {
  expect circle_of(Layout(Grid { width: 5, height: 4 })).size == 4
}

test "each textbook scheme is knot-free and joins every pair, once the seams are dealt with" {
  scheme = each(Scheme.all.filter(it => it != :anything_goes))
  var layout = layout_of(Grid { width: 8, height: 6 }, [], scheme: scheme)
  expect Scheme.all.filter(it => it.is_followed_by(layout)) == [scheme]
  expect not Survey.of(layout).is_knot_free()

  for seam in Seam.all {
    layout = changed(layout, [each(Change.double(seam), Change.cut_seam(seam))])
  }

  expect Survey.of(layout).is_knot_free()
  reach = Reach.of(layout)
  expect reach.pairs == 48 * 47 and reach.joined == 48 * 47 and reach.stranded is none
}

// The world draws the circle and ties worms round it, which a lane that came twice would spoil.
test "the circle that's shown has no lane twice" (sample: Sample) {
  circle = circle_of(sample.layout())
  expect Set.of(circle).size == circle.size
}
