import ../rules/samples

const board = Grid { width: 6, height: 5 }

// The worm goes east along the top row, where its lane is at y = 0.625. A quarter of the way
// through its fourth move, it lies from x = 1.39 to 3.39.
test "a worm covers the points that it's drawn on, in every copy of the world" {
  var worm = Worm(samples.walk(board, 0, [:east, :east, :east, :east, :east]), 2)
  for _ in 0..4 { worm.crawl() }
  shift = each(vec2(0, 0), vec2(-6, 10))
  for point in [vec2(1.45, 0.625), vec2(2.5, 0.7), vec2(3.35, 0.625)] {
    expect covers(board, worm, 0.25, point + shift)
  }

  for point in [vec2(1.25, 0.625), vec2(2.0, 0.5), vec2(3.55, 0.625)] {
    expect not covers(board, worm, 0.25, point + shift)
  }
}
