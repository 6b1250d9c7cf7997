import ./grid { Grid }
import ./models
import ./samples {
  LongSample, Sample, banning, both_cut, both_doubled, changed, junction_in, layout_of,
}
import ./turns { Turn }

fn plan_once(layout: Layout, from: Junction, to: Junction) -> List<Lane>? {
  var router = Router(layout), rng = random.new(1)
  router.plan(from, to, edit rng)
}

test "a route is permitted, and is as short as any" (sample: Sample, column: u8, row: u8) {
  layout = sample.layout()
  to = junction_in(layout.grid, column, row)
  planned = plan_once(layout, 4, to)
  expect planned.map(route => route.size) == models.fewest_links(layout, 4, to)
  if planned is some(route) {
    expect layout.permits_all(route) and layout.exits(4).has(route[0])
    expect layout.grid.end_of(route[route.size - 1]) == to
  }
}

test "on a long grid, each trip gets a shortest route if it has any" (
  sample: LongSample,
  column: u8,
  row: u8,
) {
  set_time_limit(2m)
  layout = sample.layout()
  from = junction_in(layout.grid, column, row)
  fewest = models.fewest_links_from(layout, models.onward_lanes(layout), from)
  var router = Router(layout), rng = random.new(1)
  for to in 0..layout.grid.junction_count() by 11 {
    planned = router.plan(from, to, edit rng)
    expect planned.map(route => route.size) == fewest[to]
    if planned is some(route) {
      expect layout.permits_all(route) and layout.exits(from).has(route[0])
      expect layout.grid.end_of(route[route.size - 1]) == to
    }
  }
}

test "a route goes over a seam, or the long way round once that's cut" {
  layout = Layout(Grid { width: 10, height: 3 })
  expect plan_once(layout, 9, 0) == [Lane { from: 9, heading: :east }]
  expect plan_once(changed(layout, [:cut_seam(:side)]), 9, 0)?.size == 9
}

test "with every turn banned, there's no way to another row and column" {
  layout = layout_of(Grid { width: 5, height: 5 }, banning(Turn.all))
  expect plan_once(layout, 0, 6) is none
}

// Each row's links to the next are cut, but for one at the right end and the left by turns.
test "a route may wind through every junction of the vast grid" {
  var layout = layout_of(samples.vast, both_cut)
  for junction in 0..128 * 79 {
    is_gap = junction % 256 is 127 | 128
    layout.cut(layout.grid.link(junction, :south), not is_gap)
  }

  expect plan_once(layout, 0, junction_in(layout.grid, 1, 80))?.size == 128 * 80 - 1
}

// Having crossed one doubled seam, it can't cross the other.
test "a route between the vast grid's opposite corners goes one link east, and then 79 north" {
  layout = layout_of(samples.vast, both_doubled, scheme: :across_first)
  route = plan_once(layout, junction_in(layout.grid, 128, 80), 0)
  expect route.map(lanes => lanes.map(lane => lane.heading))
    == [Heading.east] + List.filled(79, Heading.north)
}
