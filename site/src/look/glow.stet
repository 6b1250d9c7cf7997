// Shows where a trial's traffic went. Each link glows by how many segments crossed it, from a thin
// dull red to a wide bright yellow.
import gpu
import graphics { RenderPass }
import shading { Quad, Rgb, Vec2, abs, black, mix, rgb, saturate, vec2 }
import ../rules/grid { Grid, Link }
import ./viewport { Viewport, place_of }

// If these were any brighter, the lens would spill a busy link's light on to its quiet neighbors.
const ember = rgb(0.06, 0.005, 0.002)
const flame = rgb(0.55, 0.1, 0.008)
const white_heat = rgb(0.72, 0.68, 0.36)

// The worms and the floor are dimmed by this much, so that only the glow is bright.
const dusk: F32 = 0.88

// A link's middle, the way that it runs, and its crossings as a share of the busiest link's.
data Bar { at: Vec2, along: Vec2, heat: F32 }

// `crossings` is indexed as the links are, or is empty if nothing is to glow.
pub type Glow { pub readonly crossings: List<Int>, bars: gpu.Buffer<Bar> }

pub fn Glow.new(grid: Grid, take crossings: List<Int>) -> Glow {
  busiest = crossings.max() else 0
  var bars = List<Bar>()
  for index, count in crossings {
    if count == 0 { continue }
    link = Link.at(index)
    along = if link.is_vertical { vec2(0, 1) } else { vec2(1, 0) }
    bars.push(Bar {
      at: place_of(grid, link.from) + along / 2,
      along,
      heat: F32(count) / F32(busiest),
    })
  }

  // Where two links meet, the busier is drawn on top.
  bars.sort_with((a, b) => a.heat < b.heat)
  Glow { crossings, bars: gpu.Buffer.of(bars) }
}

pub fn Glow.draw(self, edit pass: RenderPass, view: Viewport) {
  if @bars.size == 0 { return }
  pass.fill_with_alpha(:alpha, _ => black.with_alpha(dusk))
  for shift in view.shifts() {
    pass.draw_quads(
      @bars,
      :alpha,
      bar => Quad {
        center: view.first_copy(bar.at) + shift,
        across: bar.along * bar.half_size(view).x,
        down: bar.along.perpendicular() * bar.half_size(view).y,
      },
      (pixel, bar) => {
        at = (pixel.uv * 2 - 1) * bar.half_size(view)
        from_link = vec2(max(abs(at.x) - 0.5, 0), at.y).length()
        bar.color().with_alpha(saturate((bar.radius(view) - from_link) / view.pixel + 0.5))
      },
    )
  }
}

fn Bar.radius(self, view: Viewport) -> F32 { max(mix(0.04, 0.15, @heat), view.pixel * 0.6) }

fn Bar.half_size(self, view: Viewport) -> Vec2 { vec2(0.5, 0) + (@radius(view) + view.pixel) }

fn Bar.color(self) -> Rgb {
  ember.mix(flame, saturate(@heat / 0.6)).mix(white_heat, saturate((@heat - 0.6) / 0.4))
}
