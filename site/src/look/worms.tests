import ../rules/grid { Grid, Lane }
import ../rules/network { Settings }
import ../rules/samples { Change }

const board = Grid { width: 6, height: 5 }

// The worm goes east along the top row, where its lane is at y = 0.625. A quarter of the way
// through its fourth move, it lies from x = 1.39 to 3.39.
test "a worm covers the points that it's drawn on, in every copy of the world" {
  var worm = Worm(samples.walk(board, 0, [:east, :east, :east, :east, :east]), 2)
  for _ in 0..4 { worm.crawl() }
  shift = each(vec2(0, 0), vec2(-6, 10))
  for point in [vec2(1.45, 0.625), vec2(2.5, 0.7), vec2(3.35, 0.625)] {
    expect covers(Layout(board), worm, 0.25, point + shift)
  }

  for point in [vec2(1.25, 0.625), vec2(2.0, 0.5), vec2(3.55, 0.625)] {
    expect not covers(Layout(board), worm, 0.25, point + shift)
  }
}

test "after any change, worms are drawn in every lane that's held, and in none that's closed" (
  earlier: List<Change>,
  later: List<Change>,
  seed: u8,
) {
  var network = Network(samples.Sample { width: 5, height: 4, changes: earlier }.layout(), seed)
  for _ in 0..12 {
    _ = network.take_events()
    network.tick(Settings { length: 2, crowding: 80 })
  }

  arriving =
    network.take_events().filter_map(event => if event is :delivered(worm) { worm } else { none })
  layout = samples.Sample { width: 5, height: 4, changes: later }.layout()
  network.lay_out(layout)

  (pieces, open) = (pieces_of(network, arriving, Map()), samples.open_lanes(layout))
  expect pieces.all(piece => open.any(lane => lies_in(piece, layout.grid, lane)))
  for lane in open.filter(it => network.traffic.holder(it) is not none) {
    expect pieces.any(piece => lies_in(piece, layout.grid, lane))
  }
}

fn lies_in(piece: Piece, grid: Grid, lane: Lane) -> Bool {
  own = Track(grid, none, lane)
  piece.track.junction == own.junction and piece.track.exit == own.exit
}
