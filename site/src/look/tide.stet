// Shows why a layout is knot-free. A green tide goes out over the lanes, from the highest to the
// lowest, and every permitted move leads to a lane that it reaches later.
import gpu
import graphics { RenderPass }
import shading { Quad, Vec2, abs, black, exp, rgb, smoothstep }
import ../rules/grid { Lane }
import ../rules/layout { Layout }
import ../rules/verdict { Verdict }
import ./track { beside }
import ./viewport { Viewport, direction_of, place_of }

const mint = rgb(0.08, 1.3, 0.7)

const ebb_seconds: F32 = 5
const afterglow_seconds: F32 = 1.5

// A lane's middle, the way that it goes, and when the tide reaches it, in seconds.
data Gleam { at: Vec2, forward: Vec2, due: F32 }

// `lane_seconds` is how long the tide takes to go down by one.
pub type Tide {
  gleams: gpu.Buffer<Gleam>,
  lane_seconds: F32,
  age: F32 = ebb_seconds + afterglow_seconds,
}

// There's nothing to see until it's started, or unless the verdict is knot-free.
pub fn Tide.new(layout: Layout, verdict: Verdict) -> Tide {
  :knot_free(heights) = verdict
    else return Tide { gleams: gpu.Buffer.of(List<Gleam>()), lane_seconds: 0 }
  highest = heights.max() else 1
  lane_seconds = ebb_seconds / F32(highest)
  var gleams = List<Gleam>()
  for index, height in heights {
    lane = Lane.at(index)
    if not layout.is_open(lane) { continue }
    forward = direction_of(lane.heading)
    at = place_of(layout.grid, lane.from) + beside(lane) + forward / 2
    gleams.push(Gleam { at, forward, due: F32(highest - height) * lane_seconds })
  }

  Tide { gleams: gpu.Buffer.of(gleams), lane_seconds }
}

pub fn Tide.start(edit self) { @age = 0 }

pub fn Tide.advance(edit self, seconds: F32) { @age += seconds }

pub fn Tide.draw(self, edit pass: RenderPass, view: Viewport) {
  if @gleams.size == 0 or @age >= ebb_seconds + afterglow_seconds { return }

  // Everything else is dimmed meanwhile, or the tide would be lost among the worms.
  dusk =
    0.75 * smoothstep(0, 0.5, @age) * smoothstep(ebb_seconds + afterglow_seconds, ebb_seconds, @age)
  pass.fill_with_alpha(:alpha, _ => black.with_alpha(dusk))

  half_width = max(0.05, view.pixel)
  for shift in view.shifts() {
    pass.draw_quads(
      @gleams,
      :add,
      gleam => Quad {
        center: view.first_copy(gleam.at) + shift,
        across: gleam.forward / 2,
        down: gleam.forward.perpendicular() * half_width,
      },
      (pixel, gleam) => {
        since = @age - gleam.due - pixel.uv.x * @lane_seconds
        light = smoothstep(0, 0.05, since) * exp(-max(since, 0) * 5)
          * smoothstep(afterglow_seconds, 0.8, since)
        mint.with_alpha(light * smoothstep(0.5, 0, abs(pixel.uv.y - 0.5)) * 0.05 / half_width)
      },
    )
  }
}
