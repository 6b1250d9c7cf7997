// Draws lines along the lanes: gold arrows where worms could knot, a twisted cord where they have,
// and white beads where one is going.
import gpu
import graphics { RenderPass }
import math { tau }
import shading {
  Quad, Rgb, Rgba, abs, black, cos, fract, mix, rgb, saturate, sin, smoothstep, vec2, white,
}
import ../rules/grid { Grid, Lane }
import ../rules/network { Network, ticks_until_snap }
import ../rules/worm { Worm }
import ./track { RibbonPoint, Track }
import ./viewport { Viewport }

const gold = rgb(1.0, 0.62, 0.1)
const amber = rgb(1.0, 0.3, 0.04)
const scarlet = rgb(1.0, 0.06, 0.03)

// One lane of a rope. `age` is the ticks since a knot was tied.
pub data Strand { track: Track, kind: Kind, age: F32 = 0 }

pub type Kind = possible | closing | tight | plan

pub fn circle(grid: Grid, lanes: [Lane], kind: Kind = :possible, age: Int = 0) -> List<Strand> {
  List.filled_by(lanes.size, k => Strand {
    track: Track(grid, lanes[(k + lanes.size - 1) % lanes.size], lanes[k]),
    kind,
    age: F32(age),
  })
}

pub fn of_knots(network: Network) -> List<Strand> {
  grid = network.traffic.layout.grid
  network.knots.flat_map(
    knot => circle(
      grid,
      knot.lanes,
      if knot.is_tight { :tight } else { :closing },
      network.age_of(knot),
    )
  )
}

// The way that a worm has still to go.
pub fn of_plan(grid: Grid, worm: Worm) -> List<Strand> {
  List.filled_by(worm.route.size - worm.nose(), k => Strand {
    track: Track.along(grid, worm.route, worm.nose() + k),
    kind: :plan,
  })
}

// Lights the floor under each rope, so that it can be found from far away.
pub fn draw_halos(edit pass: RenderPass, strands: gpu.Buffer<Strand>, view: Viewport, phase: F32) {
  radius = max(1.0, view.pixel * 18)
  for shift in view.shifts() {
    pass.draw_quads(
      strands,
      :add,
      strand => Quad.square(
        view.first_copy(strand.track.junction) + shift + strand.track.exit,
        radius,
      ),
      (pixel, strand) => strand.halo(phase)
        .with_alpha(smoothstep(0.5, 0, (pixel.uv - 0.5).length()).powi(2) / radius),
    )
  }
}

fn Strand.halo(self, phase: F32) -> Rgb {
  match @kind {
    :possible => gold * 0.035
    :closing => amber * 0.03
    :plan => black
    :tight => scarlet * (0.045 + 0.07 * @strain(phase) + 0.3 * smoothstep(4, 0, @age + phase))
  }
}

// This goes from 0 when a knot is tied to 1 when it's due to snap.
fn Strand.strain(self, phase: F32) -> F32 { saturate((@age + phase) / F32(ticks_until_snap)) }

// `phase` runs from 0 to 1 between ticks. `beat` does so once a second, even while the worms are
// paused.
pub fn draw(
  edit pass: RenderPass,
  strands: gpu.Buffer<Strand>,
  view: Viewport,
  phase: F32,
  beat: F32,
) {
  camera = view.camera()
  for shift in view.shifts() {
    pass.draw(
      :triangle_strip,
      track.ribbon_corners,
      strands.size,
      :premultiplied,
      (corner, k) => {
        strand = strands.items()[k]
        (at, point) = strand.track.ribbon_corner(corner, 0.23)
        (camera.project(view.first_copy(strand.track.junction) + shift + at), point)
      },
      (_, point, k) => {
        strand = strands.items()[k]
        match strand.kind {
          :possible => strand.arrows(point, beat, view.pixel)
          :closing | :tight => strand.cord(point, phase, beat, view.pixel)
          :plan => strand.dots(point, beat, view.pixel)
        }
      },
    )
  }
}

// A gold line, with arrowheads that march the way that the waiting would go.
fn Strand.arrows(self, point: RibbonPoint, beat: F32, pixel: F32) -> Rgba {
  aside = abs(point.aside)
  ahead = (fract(point.share * 2 - beat) - 0.5) * @track.length / 2
  to_arrowhead = max(abs(ahead + aside - 0.06) * 0.7 - 0.022, aside - 0.11)
  outside = min(aside - max(0.022, pixel), to_arrowhead)
  (gold * (1.3 * saturate(0.5 - outside / pixel))).with_alpha(smoothstep(0.05, 0, outside) * 0.85)
}

// A white line, with beads that run along it.
fn Strand.dots(self, point: RibbonPoint, beat: F32, pixel: F32) -> Rgba {
  to_bead =
    vec2((fract(point.share * 3 - beat) - 0.5) * @track.length / 3, point.aside).length() - 0.06
  outside = min(abs(point.aside) - max(0.016, pixel * 0.7), to_bead)
  (white * saturate(0.5 - outside / pixel)).with_alpha(smoothstep(0.04, 0, outside))
}

// Two threads wind round the worms. They hang loose while the knot is closing, then pull in, and
// grow hotter until it snaps.
fn Strand.cord(self, point: RibbonPoint, phase: F32, beat: F32, pixel: F32) -> Rgba {
  tightness = if @kind == :tight { smoothstep(0, 5, @age + phase) } else { 0 }
  width = mix(0.2, 0.125, tightness)
  twist = (point.share - beat / 2) * tau
  slope = cos(twist) * width * tau / @track.length
  distance = abs(abs(point.aside) - abs(sin(twist)) * width) / vec2(1, slope).length()
  thread = saturate((max(0.015, pixel * 0.6) - distance) / pixel + 0.5)
  color = if @kind == :tight {
    scarlet.mix(amber, 0.25) * (1.8 + @strain(phase).powi(4) * 7)
  } else {
    amber * 0.9
  }

  (color * thread).with_alpha(thread)
}
