// What a point of the world picks out.
import shading { Vec2, abs, floor, fract, vec2 }
import ./rules/grid { Grid, Heading, Junction, Link }

// A link can be picked from this far to either side, and a junction from this far each way.
const reach: F32 = 0.27

pub type Target = link(Link) | junction(Junction)

// It's none in the gaps between the links.
pub fn Target.at(grid: Grid, point: Vec2) -> Target? {
  junction = grid.junction_at(floor(point.x).to_int_clamped(), floor(point.y).to_int_clamped())
  offset = point.map(fract) - 0.5
  match (abs(offset.x) < reach, abs(offset.y) < reach) {
    (true, true) => :junction(junction)
    (false, true) => :link(grid.link(junction, if offset.x > 0 { :east } else { :west }))
    (true, false) => :link(grid.link(junction, if offset.y > 0 { :south } else { :north }))
    (false, false) => none
  }
}
