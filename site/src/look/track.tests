import ../rules/grid { Heading }

// What a shader is told, and where it really is, at the middle of the triangle from this corner on.
fn middle_of_triangle(track: Track, first: Size) -> (Vec2, RibbonPoint) {
  corners = List.filled_by(3, k => track.ribbon_corner(first + k, 0.23))
  (
    (corners[0].0 + corners[1].0 + corners[2].0) / 3,
    RibbonBlend {
      stretched_share: corners.sum(corner => corner.1.stretched_share) / 3,
      stretch: corners.sum(corner => corner.1.stretch) / 3,
      aside: corners.sum(corner => corner.1.aside) / 3,
      right: Vec2.zero(),
    }.point(),
  )
}

// Worms and ropes are all cut out of ribbons. At the closest zoom a pixel is about 0.004 across.
test "all over a ribbon, a pixel's place on the track is where it's drawn" {
  grid = Grid { width: 3, height: 3 }
  before = Lane { from: 4, heading: each(Heading.all), is_second: each(false, true) }
  heading = each(Heading.all.filter(it => it != before.heading.opposite()))
  track = Track(grid, before, Lane { ..before, from: grid.end_of(before), heading })
  for first in 0..ribbon_corners - 2 {
    (drawn_at, told) = middle_of_triangle(track, first)
    (point, direction) = track.point_at(told.share)
    expect (point + direction.perpendicular() * told.aside - drawn_at).dot(direction).abs() < 0.002
  }
}
