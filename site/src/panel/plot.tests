// Each of its ten messages would take 20 ticks alone.
fn point_at(load: Int, delay: Int) -> Point {
  Point { load, made: 10, delivered: 10, total_delay: 10 * delay, total_alone: 200 }
}

test "an overloaded point is an arrow above the chart, and doesn't flatten the rest" {
  points = [point_at(1, 30), point_at(2, 60), point_at(3, 5000)]
  plot = Plot.of(points)
  expect plot.delays.labels() == [0, 10, 20, 30, 40, 50, 60]
  expect points.filter_map(point => plot.spot_of(point)).map(spot => (spot.y, spot.shape))
    == [((top + bottom) / 2.0, Shape.dot), (top, Shape.dot), (off_the_top, Shape.arrow)]
}

test "a load that knotted is a cross, outside the delays" {
  point = Point { ..point_at(5, 25), is_knotted: true }
  expect Plot.of([point]).spot_of(point)
    == Spot { x: (left + right) / 2.0, y: knot_row, shape: :cross }
}

test "the loads reach the heaviest that was tried, in round steps" {
  expect Plot.of([point_at(21, 30)]).loads.labels() == [0, 5, 10, 15, 20, 25]
  expect Plot.of([point_at(50, 30)]).loads.labels() == [0, 10, 20, 30, 40, 50]
}

test "curves that end in one place each have a number that can be read" {
  var tags = List<Spot>()
  for _ in 0..3 { tags.push(tag_for(Spot { x: 100.0, y: 50.0 }, tags)) }
  expect tags.map(tag => tag.y) == [56.0, 72.0, 88.0]
}
