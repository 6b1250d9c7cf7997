// Outlines that are drawn over the world, round the things that the student is pointing at.
import gpu
import graphics { RenderPass }
import shading { Quad, Rgb, Vec2, abs, rgb, saturate, vec2 }
import ../rules/grid { Grid }
import ../rules/patterns
import ../rules/routes { Trip }
import ../target { Target }
import ./viewport { Viewport, place_of }

pub const pointed_at = rgb(0.55, 0.62, 0.75)
pub const chosen = rgb(1.2, 1.3, 1.4)
const stranded = rgb(1.3, 0.4, 0.9)
const hot = rgb(1.6, 0.36, 0.03)

// A box with round corners. It's a circle if `rounding` is all of its `half_size`.
pub data Mark { center: Vec2, half_size: Vec2, rounding: F32, color: Rgb }

pub fn Mark.around(grid: Grid, target: Target, color: Rgb) -> Mark {
  match target {
    :junction(junction) => Mark {
      center: place_of(grid, junction),
      half_size: vec2(0.36, 0.36),
      rounding: 0.36,
      color,
    }
    :link(link) => {
      along = if link.is_vertical { vec2(0, 1) } else { vec2(1, 0) }
      Mark {
        center: place_of(grid, link.from) + along / 2,
        half_size: vec2(0.3, 0.3) - along * 0.07,
        rounding: 0.08,
        color,
      }
    }
  }
}

// A ring round a trip's sender, and a square round the junction that it can't reach.
pub fn ends_of(grid: Grid, trip: Trip) -> [Mark; 2] {
  half_size = vec2(0.3, 0.3)
  [
    Mark { center: place_of(grid, trip.from), half_size, rounding: 0.3, color: stranded },
    Mark { center: place_of(grid, trip.to), half_size, rounding: 0.03, color: stranded },
  ]
}

// Two rings, like a target. They're at least a few pixels wide, to be seen on the vast grid.
pub fn hot_spot(grid: Grid, view: Viewport) -> List<Mark> {
  inner = max(0.44, view.pixel * 7)
  [inner, inner * 1.5].map(radius => Mark {
    center: place_of(grid, patterns.hot_spot_of(grid)),
    half_size: vec2(radius, radius),
    rounding: radius,
    color: hot,
  })
}

pub fn draw(edit pass: RenderPass, marks: List<Mark>, view: Viewport) {
  buffer = gpu.Buffer.of(marks)
  stroke = max(0.016, view.pixel)
  for shift in view.shifts() {
    pass.draw_quads(
      buffer,
      :alpha,
      mark => Quad.rectangle(
        view.first_copy(mark.center) + shift,
        (mark.half_size + stroke * 2) * 2,
        0,
      ),
      (pixel, mark) => {
        at = (pixel.uv * 2 - 1) * (mark.half_size + stroke * 2)
        corner = at.abs() - mark.half_size + mark.rounding
        outside = corner.max(Vec2.zero()).length() + min(max(corner.x, corner.y), 0) - mark.rounding
        mark.color.with_alpha(saturate((stroke - abs(outside)) / view.pixel + 0.5))
      },
    )
  }
}
