import ./grid { Grid }
import ./samples { both_cut, both_doubled, layout_of, medium }

// The worms that ten rounds of sending put on an empty grid.
fn sent_on(layout: Layout, settings: Settings) -> List<Worm> {
  var traffic = Traffic(layout), senders = Senders(layout, 1)
  for _ in 0..10 { _ = senders.send(edit traffic, settings) }
  traffic.worms.values()
}

test "a message goes up to 12 columns and 12 rows each way, and no further" {
  layout = layout_of(Grid { width: 60, height: 40 }, each(both_cut, []))
  worms = sent_on(layout, Settings {})
  across = worms.map(worm => worm.route.sum(lane => lane.heading.dx))
  down = worms.map(worm => worm.route.sum(lane => lane.heading.dy))
  expect across.min() == -12 and across.max() == 12 and down.min() == -12 and down.max() == 12
}

// There are 1,536 first lanes, and a fifth of those would hold 34.1 worms of length 9.
test "the crowd and the worms' lengths follow the settings" {
  var traffic = Traffic(Layout(medium))
  var senders = Senders(traffic.layout, 1)
  for _ in 0..20 {
    _ = senders.send(edit traffic, Settings { crowding: 20, length: 9 })
  }

  expect traffic.worms.size == 35
  expect Set.of(traffic.worms.values().map(worm => worm.length)) == Set.of([6, 7, 8, 9, 10, 11, 12])
}

test "a trip starts in the first lanes, and crosses one doubled seam at most" {
  layout = layout_of(medium, both_doubled)
  worms = sent_on(layout, Settings { crowding: 80 })
  expect not worms.any(worm => worm.route[0].is_second)
  crossings = worms.map(
    worm => worm.route.count(lane => layout.grid.seam_crossed(lane.from, lane.heading) is not none)
  )
  expect crossings.max() == 1
}

test "the worms follow the pattern" {
  grid = Grid { width: 60, height: 40 }
  worms = sent_on(Layout(grid), Settings { pattern: :transpose })
  expect worms.size > 100
  for worm in worms {
    (from, to) = (worm.route[0].from, grid.end_of(worm.route[worm.route.size - 1]))
    expect (grid.column(to), grid.row(to)) == (grid.row(from), grid.column(from))
  }
}
