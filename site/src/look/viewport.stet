// The part of the world that the canvas shows. A link is one unit long, and the junction in column
// x and row y is at (x + 0.5, y + 0.5), so the seams lie along the axes. The world repeats for
// ever.
import shading { Camera2d, Vec2, modulo, vec2 }
import ../rules/grid { Grid, Heading, Junction }

// Nothing that's drawn reaches further than this from the point that it's placed by.
const overhang: F32 = 1.5

// `period` is the size of the grid, and `pixel` is the size of one of the canvas's pixels.
pub data Viewport { center: Vec2, size: Vec2, period: Vec2, pixel: F32 }

pub fn Viewport.camera(self) -> Camera2d { Camera2d { top_left: @center - @size / 2, size: @size } }

// The first copy of a point that could be in sight, counting from the top left.
pub fn Viewport.first_copy(self, point: Vec2) -> Vec2 {
  corner = @center - @size / 2 - overhang
  corner + wrapped(point - corner, @period)
}

// How far each copy that could be in sight is from the first.
pub fn Viewport.shifts(self) -> List<Vec2> {
  counts = (@size + 2 * overhang) / @period
  var shifts = List<Vec2>()
  for row in 0..counts.y.ceil().to_int_clamped() {
    for column in 0..counts.x.ceil().to_int_clamped() {
      shifts.push(vec2(F32(column), F32(row)) * @period)
    }
  }

  shifts
}

pub fn wrapped(point: Vec2, period: Vec2) -> Vec2 {
  vec2(modulo(point.x, period.x), modulo(point.y, period.y))
}

pub fn period_of(grid: Grid) -> Vec2 { vec2(F32(grid.width), F32(grid.height)) }

pub fn place_of(grid: Grid, junction: Junction) -> Vec2 {
  vec2(F32(grid.column(junction)), F32(grid.row(junction))) + 0.5
}

pub fn direction_of(heading: Heading) -> Vec2 { vec2(F32(heading.dx), F32(heading.dy)) }
