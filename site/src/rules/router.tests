import ./grid { Grid, Seam }
import ./samples { LongSample, Sample }
import ./turns { Turn }

fn plan_once(layout: Layout, from: Junction, to: Junction) -> List<Lane>? {
  var router = Router(layout), rng = random.new(1)
  router.plan(from, to, edit rng)
}

test "a route is permitted, and is as short as any" (sample: Sample, column: u8, row: u8) {
  layout = sample.layout()
  to = layout.grid.junction_at(column, row)
  planned = plan_once(layout, 4, to)
  expect planned.map(route => route.size) == samples.fewest_hops(layout, 4, to)
  if planned is some(route) {
    expect layout.permits_all(route) and layout.exits(4).has(route[0])
    expect layout.grid.end_of(route[route.size - 1]) == to
  }
}

test "on a long grid, each trip gets a shortest route if it has any" (
  sample: LongSample,
  column: u8,
  row: u8,
) {
  set_time_limit(2m)
  layout = sample.layout()
  from = layout.grid.junction_at(column, row)
  fewest = samples.hops_from(layout, samples.onward_lanes(layout), from)
  var router = Router(layout), rng = random.new(1)
  for to in 0..layout.grid.junction_count() by 11 {
    planned = router.plan(from, to, edit rng)
    expect planned.map(route => route.size) == fewest[to]
    if planned is some(route) {
      expect layout.permits_all(route) and layout.exits(from).has(route[0])
      expect layout.grid.end_of(route[route.size - 1]) == to
    }
  }
}

test "a route goes over a seam, or the long way round once that's cut" {
  var layout = Layout(Grid { width: 10, height: 3 })
  expect plan_once(layout, 9, 0) == [Lane { from: 9, heading: :east }]
  layout.cut_seam(:side, true)
  expect plan_once(layout, 9, 0)?.size == 9
}

test "with every turn banned, there's no way to another row and column" {
  var layout = Layout(Grid { width: 5, height: 5 })
  for turn in Turn.all { layout.ban_everywhere(turn, true) }
  expect plan_once(layout, 0, 6) is none
}

// Each row's links to the next are cut, but for one at the right end and the left by turns.
test "a route may wind through every junction of the vast grid" {
  var layout = Layout(samples.vast)
  for seam in Seam.all { layout.cut_seam(seam, true) }
  for junction in 0..128 * 79 {
    is_gap = junction % 256 is 127 | 128
    layout.cut(layout.grid.link(junction, :south), not is_gap)
  }

  expect plan_once(layout, 0, layout.grid.junction_at(0, 79))?.size == 128 * 80 - 1
}

// Having crossed one doubled seam, it can't cross the other.
test "a route between the vast grid's opposite corners goes one link east, and then 79 north" {
  layout = samples.across_first(samples.vast, [:double(:side), :double(:top)])
  route = plan_once(layout, layout.grid.junction_at(127, 79), 0)
  expect route.map(lanes => lanes.map(lane => lane.heading))
    == [Heading.east] + List.filled(79, Heading.north)
}
