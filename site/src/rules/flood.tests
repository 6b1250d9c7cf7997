import ./models
import ./samples { Sample, junction_in }

// The router seldom needs a flood on a grid this small, so its tests don't cover this.
test "a flood finds a route that's as short as any" (sample: Sample, column: u8, row: u8) {
  layout = sample.layout()
  to = junction_in(layout.grid, column, row)
  flood = Flood.of(Moves(layout), Trip { from: 4, to })
  expect flood.route.map(route => route.size) == models.fewest_links(layout, 4, to)
}
