const board = Grid { width: 5, height: 4 }

expect Target.at(board, vec2(2.4, 1.6)) == :junction(7)
expect Target.at(board, vec2(2.5, 1.1)) == :link(Link { from: 2, is_vertical: true })
expect Target.at(board, vec2(2.9, 1.9)) is none

// The link over the side seam is the same from either side, and in any copy of the world.
expect Target.at(board, vec2(each(4.9, 0.1, -0.1, 10.1), 1.5))
  == :link(Link { from: 9, is_vertical: false })
