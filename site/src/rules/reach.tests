import ./models
import ./samples {
  Change, LongSample, Sample, banning, both_cut, both_doubled, large, layout_of, small, tiny,
}
import ./turns { Turn }

test "with every turn banned, a junction reaches just its own row and column" {
  reach = Reach.of(layout_of(tiny, banning(Turn.all)))
  expect reach.joined == 20 * (4 + 3) and reach.pairs == 20 * 19
  expect reach.stranded == Trip { from: 12, to: 6 }
}

test "a stranded pair really has no route" (sample: Sample) {
  layout = sample.layout()
  reach = Reach.of(layout)
  expect (reach.stranded is none) == (reach.joined == reach.pairs)
  if reach.stranded is some(trip) {
    expect models.fewest_links(layout, trip.from, trip.to) is none
  }
}

test "the trips that have a route are counted as a slow search counts them" (
  changes: List<Change>,
) {
  layout = layout_of(Grid { width: 4, height: 3 }, changes)
  joined = List.filled_by(
    12,
    from => List
      .filled_by(12, to => to != from and models.fewest_links(layout, from, to) is not none)
      .count(it => it),
  )
  reach = Reach.of(layout)
  expect reach.joined == joined.sum() and reach.pairs == 12 * 11
}

// Of the closest stranded pairs, the one that's marked is the closest without crossing a seam, and
// then has the first sender from the center on.
fn expect_plain_count(layout: Layout) {
  count = layout.grid.junction_count()
  onward = models.onward_lanes(layout)
  var stranded = List<Trip>()
  for k in 0..count {
    from = (layout.grid.center() + k) % count
    fewest = models.fewest_links_from(layout, onward, from)
    for to in 0..count {
      if to != from and fewest[to] is none { stranded.push(Trip { from, to }) }
    }
  }

  reach = Reach.of(layout)
  expect reach.pairs == count * (count - 1) and reach.pairs - reach.joined == stranded.size
  width = layout.grid.width
  expect reach.stranded == stranded.min_by(
    trip => (
      layout.grid.distance(trip.from, trip.to),
      (trip.from % width - trip.to % width).abs() + (trip.from / width - trip.to / width).abs(),
    )
  )
}

test "every trip is counted, and a closest stranded pair is given" (sample: Sample) {
  expect_plain_count(sample.layout())
}

test "on a long grid too, every trip is counted and a closest stranded pair is given" (
  sample: LongSample,
) {
  set_time_limit(5m)
  expect_plain_count(sample.layout())
}

fn count_on(grid: Grid, changes: [Change]) -> (Int, Int, Trip?) {
  reach = Reach.of(layout_of(grid, changes, scheme: :across_first))
  (reach.pairs - reach.joined, reach.pairs, reach.stranded)
}

test "one cut between cut seams strands every trip that would cross it" {
  changes = both_cut + [Change.cut(10, 2, :east)]
  expect count_on(large, changes) == (33_120, 4_062_240, Trip { from: 65, to: 66 })
  expect count_on(samples.vast, changes) == (188_800, 104_847_360, Trip { from: 137, to: 138 })
}

test "cutting the vast grid in two strands every trip between its halves" {
  center = samples.vast.center()
  expect count_on(samples.vast, samples.down_the_middle(80))
    == (52_428_800, 104_847_360, Trip { from: center, to: center - 1 })
}

test "second lanes at both seams strand no trip on the vast grid, but can with two cuts" {
  expect count_on(samples.vast, both_doubled) == (0, 104_847_360, none)

  cuts: List<Change> = [:cut(6, 4, :east), :cut(9, 5, :south)]
  expect count_on(small, cuts) == (0, 9120, none)
  expect count_on(small, cuts + both_doubled) is (18, 9120, some(_))
}
