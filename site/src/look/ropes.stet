// Draws lines along the lanes: gold arrows where worms could knot, a twisted cord where they have,
// and white beads where one is going.
import gpu
import graphics { RenderPass }
import math { tau }
import shading {
  Quad, Rgb, Rgba, Vec2, abs, black, fract, mix, rgb, saturate, sin, smoothstep, vec2, white,
}
import ../rules/grid { Grid, Lane }
import ../rules/network { Network, ticks_until_snap }
import ../rules/worm { Worm }
import ./track { Track }
import ./viewport { Viewport }

const gold = rgb(1.0, 0.62, 0.1)
const amber = rgb(1.0, 0.3, 0.04)
const scarlet = rgb(1.0, 0.06, 0.03)

// An arrowhead or a bead reaches no further than this each way, with its shadow.
const charm_radius: F32 = 0.2
const most_charms = 3

// A thread is drawn in this many slices to a lane, and smoothed over this share of one.
const thread_slices = 40
const smoothing: F32 = 0.2

// One lane of a rope. `before` is the track that leads into it, and `age` is the ticks since a knot
// was tied. A cord keeps within `room` on the right, so that it isn't pinched inside a turn.
pub data Strand { track: Track, before: Track, kind: Kind, age: F32 = 0, room: F32 = 0 }

pub type Kind = possible | closing | tight | plan

pub fn circle(grid: Grid, lanes: [Lane], kind: Kind = :possible, age: Int = 0) -> List<Strand> {
  tracks =
    List.filled_by(lanes.size, k => Track(grid, lanes[(k - 1).floor_mod(lanes.size)], lanes[k]))
  List.filled_by(lanes.size, k => Strand {
    track: tracks[k],
    before: tracks[(k - 1).floor_mod(lanes.size)],
    kind,
    age: F32(age),
    room: track.tightest_turn(lanes[k]) * 0.5,
  })
}

pub fn of_knots(network: Network) -> List<Strand> {
  grid = network.traffic.layout.grid
  network.knots.flat_map(
    knot => circle(
      grid,
      knot.lanes,
      if knot.is_tight { :tight } else { :closing },
      network.age_of(knot),
    )
  )
}

// The way that a worm has still to go.
pub fn of_plan(grid: Grid, worm: Worm) -> List<Strand> {
  List.filled_by(worm.route.size - worm.nose(), k => Strand {
    track: Track.along(grid, worm.route, worm.nose() + k),
    before: Track.along(grid, worm.route, max(worm.nose() + k - 1, 0)),
    kind: :plan,
  })
}

// Lights the floor under each rope, so that it can be found from far away.
pub fn draw_halos(edit pass: RenderPass, strands: gpu.Buffer<Strand>, view: Viewport, phase: F32) {
  radius = max(1.0, view.pixel * 18)
  for shift in view.shifts() {
    pass.draw_quads(
      strands,
      :add,
      strand => Quad.square(
        view.first_copy(strand.track.junction) + shift + strand.track.exit,
        radius,
      ),
      (pixel, strand) => strand.halo(phase)
        .with_alpha(smoothstep(0.5, 0, (pixel.uv - 0.5).length()).powi(2) / radius),
    )
  }
}

fn Strand.halo(self, phase: F32) -> Rgb {
  match @kind {
    :possible => gold * 0.035
    :closing => amber * 0.03
    :plan => black
    :tight => scarlet * (0.045 + 0.07 * @strain(phase) + 0.3 * smoothstep(4, 0, @age + phase))
  }
}

// This goes from 0 when a knot is tied to 1 when it's due to snap.
fn Strand.strain(self, phase: F32) -> F32 { saturate((@age + phase) / F32(ticks_until_snap)) }

// `phase` runs from 0 to 1 between ticks. `beat` does so once a second, even while the worms are
// paused.
pub fn draw(
  edit pass: RenderPass,
  strands: gpu.Buffer<Strand>,
  view: Viewport,
  phase: F32,
  beat: F32,
) {
  for shift in view.shifts() {
    draw_charms(edit pass, strands, view, shift, beat, is_lit: false)
    draw_lines(edit pass, strands, view, shift)
    draw_charms(edit pass, strands, view, shift, beat, is_lit: true)
    draw_threads(edit pass, strands, view, shift, phase, beat)
  }
}

fn Strand.is_cord(self) -> Bool { @kind is :closing | :tight }

fn draw_lines(edit pass: RenderPass, strands: gpu.Buffer<Strand>, view: Viewport, shift: Vec2) {
  camera = view.camera()
  pass.draw(
    :triangle_strip,
    track.ribbon_corners,
    strands.size,
    :premultiplied,
    (corner, k) => {
      strand = strands.items()[k]
      if strand.is_cord() { return none }
      (at, blend) = strand.track.ribbon_corner(corner, 0.23)
      (camera.project(view.first_copy(strand.track.junction) + shift + at), blend.aside)
    },
    (_, aside, k) => {
      strand = strands.items()[k]
      half_width = if strand.kind == :plan {
        max(0.016, view.pixel * 0.7)
      } else {
        max(0.022, view.pixel)
      }

      outside = abs(aside) - half_width
      (strand.color() * saturate(0.5 - outside / view.pixel)).with_alpha(strand.shadow(outside))
    },
  )
}

// Arrowheads march the way that the waiting would go, and beads run along a plan. Each has a square
// of its own, so that a bend turns it and doesn't warp it. Their shadows go under the line.
fn draw_charms(
  edit pass: RenderPass,
  strands: gpu.Buffer<Strand>,
  view: Viewport,
  shift: Vec2,
  beat: F32,
  is_lit: Bool,
) {
  camera = view.camera()
  pass.draw(
    :triangle_strip,
    4,
    strands.size * most_charms,
    :premultiplied,
    (corner, k) => {
      (strand, place) = (strands.items()[k / most_charms], F32(k % most_charms) + fract(beat + 0.5))
      if place >= strand.charm_count() { return none }
      (center, forward) = strand.track.point_at(place / strand.charm_count())
      at = (vec2(F32(corner % 2), F32(corner / 2)) * 2 - 1) * charm_radius
      (
        camera.project(
          view.first_copy(strand.track.junction) + shift + center + at.rotate(forward)
        ),
        at,
      )
    },
    (_, at, k) => {
      strand = strands.items()[k / most_charms]
      outside = if strand.kind == :plan {
        at.length() - 0.06
      } else {
        max(abs(at.x + abs(at.y) - 0.06) * 0.7 - 0.022, abs(at.y) - 0.11)
      }

      if is_lit {
        cover = saturate(0.5 - outside / view.pixel)
        (strand.color() * cover).with_alpha(cover)
      } else {
        black.with_alpha(strand.shadow(outside))
      }
    },
  )
}

fn Strand.charm_count(self) -> F32 {
  match @kind {
    :possible => 2
    :plan => F32(most_charms)
    :closing | :tight => 0
  }
}

// The circle is gold, and a plan is white.
fn Strand.color(self) -> Rgb {
  if @kind == :plan { white } else { gold * 1.3 }
}

// `outside` is the distance from a shape's edge.
fn Strand.shadow(self, outside: F32) -> F32 {
  if @kind == :plan { smoothstep(0.04, 0, outside) } else { smoothstep(0.05, 0, outside) * 0.85 }
}

// Two threads wind round the worms. They hang loose while the knot is closing, then pull in, and
// grow hotter until it snaps.
fn draw_threads(
  edit pass: RenderPass,
  strands: gpu.Buffer<Strand>,
  view: Viewport,
  shift: Vec2,
  phase: F32,
  beat: F32,
) {
  (camera, half_width) = (view.camera(), max(0.015, view.pixel * 0.6))
  pass.draw(
    :triangle_strip,
    2 * (thread_slices + 1),
    strands.size * 2,
    :premultiplied,
    (corner, k) => {
      strand = strands.items()[k / 2]
      if not strand.is_cord() { return none }
      share = F32(corner / 2) / F32(thread_slices)
      (point, forward) = strand.thread_at(share, (F32(k % 2) - beat) / 2, phase)
      aside = (F32(corner % 2) * 2 - 1) * (half_width + view.pixel)
      at = point + forward.perpendicular() * aside
      (camera.project(view.first_copy(strand.track.junction) + shift + at), aside)
    },
    (_, aside, k) => {
      cover = saturate((half_width - abs(aside)) / view.pixel + 0.5)
      (strands.items()[k / 2].heat(phase) * cover).with_alpha(cover)
    },
  )
}

fn Strand.heat(self, phase: F32) -> Rgb {
  if @kind == :tight {
    scarlet.mix(amber, 0.25) * (1.8 + @strain(phase).powi(4) * 7)
  } else {
    amber * 0.9
  }
}

// A point on a thread that has been wound on by `turns`, and its direction. It's the mean of a
// short stretch, or the thread would kink wherever a bend begins or ends.
fn Strand.thread_at(self, share: F32, turns: F32, phase: F32) -> (Vec2, Vec2) {
  left = mix(0.21, 0.135, if @kind == :tight { smoothstep(0, 5, @age + phase) } else { 0 })
  var sum = Vec2.zero(), forward = Vec2.zero()
  for k in 0..9 {
    along = share - smoothing * F32(k) / 8
    (point, direction) = if along < 0 {
      @before.point_at(along + 1)
    } else {
      @track.point_at(along)
    }

    aside = mix(-left, min(left, @room), 0.5 + 0.5 * sin((along + turns) * tau))
    at = point
      + direction.perpendicular() * aside
      + (if along < 0 { @track.start - @before.end } else { Vec2.zero() })
    sum += at
    forward += at * F32(4 - k)
  }

  (sum / 9, forward.normalize_or_zero())
}
