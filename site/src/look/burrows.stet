// The holes that a worm comes out of and goes into. Each is only open while it's needed.
import gpu
import graphics { RenderPass }
import shading { Quad, Rgb, Vec2, abs, saturate, smoothstep }
import ../rules/grid { Grid }
import ../rules/network { Network }
import ../rules/worm { Worm }
import ./track
import ./viewport { Viewport }
import ./worms

const radius: F32 = 0.17

// A burrow begins to open when the head is this many lanes away.
const warning = 2

// The worm's head is `passed` lanes beyond the hole when this tick begins, and goes `pace` further.
pub data Burrow { at: Vec2, color: Rgb, passed: F32, pace: F32, length: F32 }

pub fn of(network: Network, arriving: [Worm]) -> List<Burrow> {
  grid = network.traffic.layout.grid
  var burrows = List<Burrow>()
  for worm in arriving { add(edit burrows, grid, worm) }
  for _, worm in network.traffic.worms { add(edit burrows, grid, worm) }
  burrows
}

fn add(edit burrows: List<Burrow>, grid: Grid, worm: Worm) {
  if worm.progress == 0 { return }
  pace = if worm.waited == 0 { 1 } else { 0 }
  for (step, at) in [
    (0, track.start_of(grid, worm.route)),
    (worm.route.size, track.end_of(grid, worm.route)),
  ] {
    passed = worm.progress - pace - step
    if -warning <= passed <= worm.length {
      burrows.push(Burrow {
        at,
        color: worms.color_of(worm),
        passed: F32(passed),
        pace: F32(pace),
        length: F32(worm.length),
      })
    }
  }
}

pub fn draw(edit pass: RenderPass, burrows: gpu.Buffer<Burrow>, view: Viewport, phase: F32) {
  for shift in view.shifts() {
    pass.draw_quads(
      burrows,
      :premultiplied,
      burrow => Quad.square(view.first_copy(burrow.at) + shift, radius * 1.3),
      (pixel, burrow) => {
        passed = burrow.passed + burrow.pace * phase
        openness = smoothstep(-F32(warning), -0.5, passed)
          * smoothstep(burrow.length + 0.3, burrow.length - 0.7, passed)
        outside = (pixel.uv - 0.5).length() * radius * 2.6 - radius * openness
        rim = saturate((0.014 - abs(outside)) / view.pixel + 0.5) * openness
        (burrow.color * (rim * 0.45)).with_alpha(saturate(0.5 - outside / view.pixel) * openness)
      },
    )
  }
}
