// A ring closes in on the head of each worm that has just taken a detour, and goes along with it.
import gpu
import graphics { RenderPass }
import shading { Quad, Rgb, Vec2, abs, mix, smoothstep }
import ../rules/traffic { Traffic, WormId }
import ./viewport { Viewport }
import ./worms

const life_seconds: F32 = 1.2

// From far away it's kept this many pixels in radius, so that it still looks like a ring.
const radius: F32 = 0.6
const least_pixels: F32 = 6

// `ages` run from 0 to 1 over a ring's life.
pub type Rings { ages: Map<WormId, F32> = Map() }

pub data Ring { at: Vec2, color: Rgb, age: F32 }

pub fn Rings.new() -> Rings { Rings {} }

pub fn Rings.start(edit self, id: WormId) { @ages[id] = 0 }

pub fn Rings.advance(edit self, seconds: F32) {
  for _, edit age in @ages { age += seconds / life_seconds }
  @ages.retain((_, age) => age < 1)
}

// A worm that has left the grid has no ring.
pub fn Rings.on(self, traffic: Traffic, phase: F32) -> List<Ring> {
  @ages.filter_map((id, age) => {
    worm = try traffic.worms.get(id)
    Ring { at: worms.head_of(traffic.layout.grid, worm, phase), color: worms.color_of(worm), age }
  })
}

pub fn draw(edit pass: RenderPass, rings: gpu.Buffer<Ring>, view: Viewport) {
  size = max(radius, view.pixel * least_pixels)
  for shift in view.shifts() {
    pass.draw_quads(
      rings,
      :add,
      ring => Quad.square(view.first_copy(ring.at) + shift, size),
      (pixel, ring) => {
        off = abs((pixel.uv * 2 - 1).length() - mix(0.55, 0.8, (1 - ring.age).powi(3)))
        light = smoothstep(max(0.1, view.pixel / size), 0, off) * smoothstep(1, 0.5, ring.age)
        (ring.color * 1.5).with_alpha(light)
      },
    )
  }
}
