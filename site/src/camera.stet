// Where the student is looking. The world has no edges, so it can be dragged any distance, and what
// leaves one side of the picture comes back on the other.
import shading { Vec2, clamp, floor, fract, vec2 }
import extra/gestures { Motion }
import ./look/viewport { Viewport, direction_of, period_of }
import ./rules/grid { Grid, Heading }
import ./target { Target }

// At first the grid takes up this much of the canvas, which leaves a glimpse of its next copies.
const fit: F32 = 0.88
const least_zoom: F32 = 0.45
const fewest_links_in_sight: F32 = 3

// `center` is a share of the grid's width and height, and `zoom` is 1 when it all just fits.
pub data Camera { center: Vec2 = vec2(0.5, 0.5), zoom: F32 = 1 }

// What a canvas of this many pixels shows.
pub fn Camera.viewport(self, grid: Grid, canvas: Vec2) -> Viewport {
  period = period_of(grid)
  framed = framed_size(grid)
  pixel = max(framed.x / max(canvas.x, 1), framed.y / max(canvas.y, 1)) / (fit * @zoom)
  Viewport { center: @center * period, size: canvas * pixel, period, pixel }
}

pub fn Camera.point_under(self, grid: Grid, canvas: Vec2, at: Vec2) -> Vec2 {
  view = @viewport(grid, canvas)
  view.center + (at - canvas / 2) * view.pixel
}

// The point of the world that's in the middle of the canvas.
pub fn Camera.middle(self, grid: Grid) -> Vec2 { @center * period_of(grid) }

// Moves on to the next link or junction that way. Their middles are all at multiples of half a
// link.
pub fn Camera.step(edit self, grid: Grid, heading: Heading) {
  stride = direction_of(heading) / 2
  var point = (@middle(grid) * 2 + 0.5).map(floor) / 2 + stride
  if Target.at(grid, point) is none { point += stride }
  @center = (point / period_of(grid)).map(fract)
}

// Moves and zooms so that what was under the gesture stays under it.
pub fn Camera.follow(edit self, grid: Grid, canvas: Vec2, motion: Motion) {
  at = vec2(F32(motion.x), F32(motion.y))
  held = @point_under(grid, canvas, at - vec2(F32(motion.dx), F32(motion.dy)))
  @zoom_by(grid, F32(motion.scale))
  @center = (@center + (held - @point_under(grid, canvas, at)) / period_of(grid)).map(fract)
}

pub fn Camera.zoom_by(edit self, grid: Grid, factor: F32) {
  @zoom = clamp(@zoom * factor, least_zoom, most_zoom(grid))
}

pub fn Camera.can_zoom_in(self, grid: Grid) -> Bool { @zoom < most_zoom(grid) }

pub fn Camera.can_zoom_out(self) -> Bool { @zoom > least_zoom }

// A tiny grid is framed with some of its copies, so that its worms aren't enormous.
fn framed_size(grid: Grid) -> Vec2 { period_of(grid).max(vec2(5, 5)) }

fn most_zoom(grid: Grid) -> F32 { framed_size(grid).y / fewest_links_in_sight }
