// Where a lane lies in the world. Worms keep to the right, and the second lanes are on the outside.
import shading { Rgba, Vec2, vec2 }
import ../rules/grid { Grid, Lane }
import ./viewport { Viewport, direction_of, place_of }

// How far each lane is from the middle of its link.
pub const first_offset: F32 = 0.125
pub const second_offset: F32 = 0.335

// How far short of a junction each lane ends. That's where a worm waits, and where a turn begins.
pub const first_stop: F32 = 0.36
pub const second_stop: F32 = 0.46

// With handles of this length, a Bézier curve is very nearly a quarter of a circle.
const quarter_circle_handle: F32 = 0.55

// The way through one junction and along the lane beyond it. It's a Bézier curve from `start` to
// `exit`, which takes up `bend` of the `length`, and then a straight line to `end`. The points are
// measured from the `junction`. If the bend is round, `curvature` is 1 over its radius, and is
// negative to the left.
pub data Track {
  junction: Vec2,
  start: Vec2,
  start_handle: Vec2,
  exit_handle: Vec2,
  exit: Vec2,
  end: Vec2,
  bend: F32,
  curvature: F32,
  length: F32,
}

// A route's first track starts at its junction, with no `previous` lane, and its last one runs on
// to the junction at its end.
pub fn Track.new(grid: Grid, previous: Lane?, lane: Lane, is_last: Bool = false) -> Track {
  before = previous else lane
  (inward, outward) = (direction_of(before.heading), direction_of(lane.heading))
  start = beside(before) - inward * (if previous is none { 0 } else { stop_of(before) })
  exit = beside(lane) + outward * stop_of(lane)
  end = beside(lane) + outward * (if is_last { 1 } else { 1 - stop_of(lane) })

  is_straight = before.heading == lane.heading
  is_round = not is_straight and before.is_second == lane.is_second
  handle = if is_straight { 1.0 / 3.0 } else { quarter_circle_handle }
  curve_length = (exit - start).length() * (if is_straight { 1 } else { 1.11 })
  length = curve_length + (end - exit).length()
  Track {
    junction: place_of(grid, lane.from),
    start,
    start_handle: start + inward * ((exit - start).dot(inward) * handle),
    exit_handle: exit - outward * ((exit - start).dot(outward) * handle),
    exit,
    end,
    bend: curve_length / length,
    curvature: if is_round { inward.cross(outward) / (exit - start).dot(inward) } else { 0 },
    length,
  }
}

// The track of one step of a route.
pub fn Track.along(grid: Grid, route: [Lane], step: Size) -> Track {
  previous = if step == 0 { none } else { route[step - 1] }
  Track(grid, previous, route[step], is_last: step == route.size - 1)
}

// Where a worm comes out at the start of a route, and where it goes in at the end.
pub fn start_of(grid: Grid, route: [Lane]) -> Vec2 {
  place_of(grid, route[0].from) + beside(route[0])
}

pub fn end_of(grid: Grid, route: [Lane]) -> Vec2 {
  last = route[route.size - 1]
  place_of(grid, grid.end_of(last)) + beside(last)
}

// How far a lane is from the middle of its link, and to which side.
pub fn beside(lane: Lane) -> Vec2 {
  direction_of(lane.heading).perpendicular()
    * (if lane.is_second { second_offset } else { first_offset })
}

// The radius of a right turn in this lane's set, which is the tightest there is.
pub fn tightest_turn(lane: Lane) -> F32 { stop_of(lane) - beside(lane).length() }

fn stop_of(lane: Lane) -> F32 {
  if lane.is_second { second_stop } else { first_stop }
}

// A point on the track, and the direction there, as `share` goes from 0 to 1.
pub fn Track.point_at(self, share: F32) -> (Vec2, Vec2) {
  if share >= @bend {
    return (@exit.mix(@end, (share - @bend) / (1 - @bend)), (@end - @exit).normalize_or_zero())
  }

  t = share / @bend
  middle = @start_handle.mix(@exit_handle, t)
  near = @start.mix(@start_handle, t).mix(middle, t)
  far = middle.mix(@exit_handle.mix(@exit, t), t)
  (near.mix(far, t), (far - near).normalize_or_zero())
}

// A place on a ribbon that's laid along a track. `share` runs from 0 to 1, `aside` is the distance
// to the right of the middle, and `right` is that direction.
pub data RibbonPoint { share: F32, aside: F32, right: Vec2 }

// What the GPU blends between a ribbon's corners. A slice of a bend is a wedge, which is `stretch`
// times as long there as in its middle. The share itself would zigzag from one triangle of that to
// the next, but times the stretch it blends evenly.
pub data RibbonBlend { stretched_share: F32, aside: F32, right: Vec2, stretch: F32 }

pub fn RibbonBlend.point(self) -> RibbonPoint {
  RibbonPoint { share: @stretched_share / @stretch, aside: @aside, right: @right }
}

// The straight part has two edges of its own, since the stretch jumps where it meets the bend.
const bend_slices = 8
pub const ribbon_corners = 2 * (bend_slices + 3)

// The corners of a triangle strip that covers the ribbon. The position is measured from the
// junction.
pub fn Track.ribbon_corner(self, corner: Size, half_width: F32) -> (Vec2, RibbonBlend) {
  edge = corner / 2
  share = if edge > bend_slices + 1 {
    1
  } else {
    @bend * F32(min(edge, bend_slices)) / F32(bend_slices)
  }

  curvature = if edge > bend_slices { 0 } else { @curvature }

  // On the inside of a tight bend, it stops just short of the center, where it would fold over.
  side: F32 = if corner % 2 == 0 { -1 } else { 1 }
  aside = side * half_width / max(side * half_width * curvature / 0.98, 1)
  stretch = 1 - aside * curvature
  (point, direction) = @point_at(share)
  right = direction.perpendicular()
  (point + right * aside, RibbonBlend { stretched_share: share * stretch, aside, right, stretch })
}
