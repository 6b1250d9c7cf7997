// Draws the worms. Each is a ribbon along its route, out of which a shader cuts the body, and which
// is only built again at each tick. In between, the shader slides the body along it.
import gpu
import graphics { RenderPass }
import math { tau }
import shading {
  Rgb, Rgba, Vec2, abs, cos, fract, gray, mix, random, rgb, saturate, sin, smoothstep, sqrt, vec2,
  vec3,
}
import ../rules/fate { Overhang }
import ../rules/grid { Grid }
import ../rules/network { Network }
import ../rules/traffic { WormId }
import ../rules/worm { Worm }
import ./track { RibbonPoint, Track }
import ./viewport { Viewport, direction_of, period_of, place_of, wrapped }

const girth: F32 = 0.108
const shadow_width: F32 = 0.045

// To find what's pointed at, this many places are tried along each piece that could be near.
const probes_per_lane = 24
const farthest_from_junction: F32 = 1.2

const ember = rgb(1.25, 0.05, 0.035)
const frost = rgb(0.17, 0.2, 0.29)

// Red and gold are left out, since they stand for knots and circles.
const hues: [Rgb; _] = [
  rgb(0.30, 0.85, 0.16),
  rgb(0.03, 0.80, 0.42),
  rgb(0.02, 0.70, 0.80),
  rgb(0.07, 0.38, 1.00),
  rgb(0.30, 0.22, 1.00),
  rgb(0.66, 0.22, 0.95),
]

// One lane's share of a worm. `step`, `head` and `route_size` count lanes along the route. `head`
// is where the head will be at the end of this tick, and `waited` is 0 if it's on its way there.
// Tracks differ in length, so `to_head` measures the way there from the start of this one.
pub data Piece { track: Track, step: F32, to_head: F32 = 0, body: Body }

// `stride` is the length of the head's last move. `stuck_for` counts the ticks that the worm has
// been in a knot or behind one, and it turns to `stuck_color` over the first few.
data Body {
  color: Rgb,
  head: F32,
  length: F32,
  route_size: F32,
  waited: F32,
  stride: F32 = 1,
  stuck_for: F32 = 0,
  stuck_color: Rgb = frost,
}

// A worm's color never changes, even if its route does.
pub fn color_of(worm: Worm) -> Rgb {
  place = random(worm.birthmark) * F32(hues.size - 1)
  below = place.to_int_clamped(0, hues.size - 2)
  hues[below].mix(hues[below + 1], fract(place))
}

// `arriving` has the worms that were delivered by this tick, whose tails are still to be seen.
pub fn pieces_of(network: Network, arriving: [Worm], stuck_for: Map<WormId, Int>) -> List<Piece> {
  grid = network.traffic.layout.grid
  var pieces = List<Piece>()
  for worm in arriving { add_pieces(edit pieces, grid, worm, body_of(worm)) }

  knotted = Set.of(network.knots.filter(knot => knot.is_tight).flat_map(knot => knot.worms))
  for id, worm in network.traffic.worms {
    var body = body_of(worm)
    body.stuck_for = F32(stuck_for.get(id) else 0)
    if knotted.has(id) { body.stuck_color = ember }
    add_pieces(edit pieces, grid, worm, body)
  }

  pieces
}

fn body_of(worm: Worm) -> Body {
  Body {
    color: color_of(worm),
    head: F32(worm.progress),
    length: F32(worm.length),
    route_size: F32(worm.route.size),
    waited: F32(worm.waited),
  }
}

fn add_pieces(edit pieces: List<Piece>, grid: Grid, worm: Worm, body: Body) {
  first = pieces.size
  for step in first_drawn(worm)..worm.nose() {
    pieces.push(Piece { track: Track.along(grid, worm.route, step), step: F32(step), body })
  }

  // In the receiver's burrow, each move is one link long.
  var to_head = F32(worm.progress - worm.nose())
  stride = if to_head == 0 and pieces[first..].last() is some(front) {
    front.track.length
  } else {
    1
  }

  for k in reverse first..pieces.size {
    to_head += pieces[k].track.length
    (pieces[k].to_head, pieces[k].body.stride) = (to_head, stride)
  }
}

// The tail is still sliding out of the lane that it has given up.
fn first_drawn(worm: Worm) -> Size { max(worm.tail() - 1, 0) }

// What the tail is drawn on, at the step that it's sliding out of.
pub fn overhang_at(grid: Grid, worm: Worm, step: Size, phase: F32) -> Overhang {
  // The tip is `phase` of the way along this track.
  under = Track.along(grid, worm.route, step)
  Overhang {
    is_round_turn: phase <= under.bend,
    is_over_middle: under.point_at(phase).0.dot(direction_of(worm.route[step].heading)) <= 0.5,
  }
}

// Whether a worm is drawn over this point, in any copy of the world.
pub fn covers(grid: Grid, worm: Worm, phase: F32, point: Vec2) -> Bool {
  period = period_of(grid)
  for step in first_drawn(worm)..worm.nose() {
    junction = place_of(grid, worm.route[step].from)
    at = wrapped(point - junction + period / 2, period) - period / 2
    if at.length() > farthest_from_junction { continue }

    (body, under) = (body_of(worm), Track.along(grid, worm.route, step))
    for k in 0..probes_per_lane {
      share = F32(k) / F32(probes_per_lane)
      behind = body.head_at(phase) - F32(step) - share
      if 0 <= behind <= body.length and (under.point_at(share).0 - at).length() <= girth {
        return true
      }
    }
  }

  false
}

// Where a worm's head is drawn, or the burrow that it's in.
pub fn head_of(grid: Grid, worm: Worm, phase: F32) -> Vec2 {
  along = body_of(worm).head_at(phase)
  step = along.to_int_clamped(0, worm.route.size - 1)
  under = Track.along(grid, worm.route, step)
  under.junction + under.point_at(saturate(along - F32(step))).0
}

fn Body.head_at(self, phase: F32) -> F32 {
  if @waited == 0 { @head - 1 + phase } else { @head }
}

// `phase` runs from 0 to 1 between one tick and the next.
pub fn draw(edit pass: RenderPass, pieces: gpu.Buffer<Piece>, view: Viewport, phase: F32) {
  camera = view.camera()
  half_width = girth * 1.25 + shadow_width + view.pixel
  for shift in view.shifts() {
    pass.draw(
      :triangle_strip,
      track.ribbon_corners,
      pieces.size,
      :premultiplied,
      (corner, k) => {
        piece = pieces.items()[k]
        (at, blend) = piece.track.ribbon_corner(corner, half_width)
        (camera.project(view.first_copy(piece.track.junction) + shift + at), blend)
      },
      (_, blend, k) => pieces.items()[k].color_at(blend.point(), phase, view.pixel),
    )
  }
}

fn Piece.color_at(self, point: RibbonPoint, phase: F32, pixel: F32) -> Rgba? {
  body = @body
  along = @step + point.share
  behind = body.head_at(phase) - along
  if behind < 0 or behind > body.length { return none }

  // The wiggle belongs to the route, so each part of the body follows the head through it.
  aside = point.aside - sin(along * 4.3 + body.color.g * 40) * 0.014
  from_nose =
    @to_head - point.share * @track.length - (body.head - body.head_at(phase)) * body.stride
  burrow = smoothstep(0, 0.3, min(along, body.route_size - along))
  radius = body.radius_at(behind, from_nose) * sqrt(burrow)
  coverage = saturate((radius - abs(aside)) / pixel + 0.5) * saturate(radius / pixel * 2)
  shadow = smoothstep(radius + shadow_width, radius, abs(aside)) * saturate(radius / girth) * 0.75

  detail = smoothstep(0.09, 0.03, pixel)
  skin = body.color_now(phase) * mix(0.55, 1, smoothstep(body.length, 0, behind))
    * banding(behind, aside, detail)
  lit = shade(
    skin + (skin * 0.25 + gray(0.07)) * smoothstep(0.7, 0, from_nose),
    aside / max(radius, 0.001),
    point.right,
    detail,
  )
  color = with_eyes(lit, vec2(from_nose, abs(aside)), pixel) * burrow
  (color * coverage).with_alpha(max(coverage, shadow))
}

fn Body.color_now(self, phase: F32) -> Rgb {
  if @stuck_for == 0 {
    @color
  } else {
    @color.mix(@stuck_color, smoothstep(1, 4, @stuck_for + phase))
  }
}

// The head is round, there's a waist between one segment and the next, and the tail tapers.
fn Body.radius_at(self, behind: F32, from_nose: F32) -> F32 {
  nose = sqrt(saturate(1 - (1 - saturate(from_nose / 0.14)).powi(2)))
  skull = 1 + 0.14 * smoothstep(0.55, 0.2, from_nose)
  waist = 1 - 0.16 * smoothstep(0.12, 0, abs(fract(behind + 0.5) - 0.5)) * saturate(behind)
  tail = sqrt(saturate((@length - behind) / 1.3))
  girth * nose * skull * waist * tail
}

// Each segment has five rings, which bow toward the head so that the body looks round.
fn banding(behind: F32, aside: F32, detail: F32) -> F32 {
  ring = 0.5 + 0.5 * cos((behind - aside * aside * 4) * tau * 5)
  1 - ring.powi(3) * 0.4 * detail * smoothstep(0.25, 0.45, behind)
}

// Lights the body as a wet tube. `across` runs from -1 at its left edge to 1 at its right.
fn shade(skin: Rgb, across: F32, right: Vec2, detail: F32) -> Rgb {
  height = sqrt(saturate(1 - across * across))
  facing = saturate(vec3(right.x * across, right.y * across, height).dot(vec3(-0.33, -0.45, 0.83)))
  skin.mix(skin * (0.2 + facing * facing * 1.05) + gray(0.3) * facing.powi(24), 0.3 + 0.7 * detail)
}

// `at` is the distance from the nose and from the spine, so one eye serves for both.
fn with_eyes(color: Rgb, at: Vec2, pixel: F32) -> Rgb {
  white = saturate((0.043 - (at - vec2(0.135, 0.052)).length()) / pixel + 0.5)
  pupil = saturate((0.024 - (at - vec2(0.12, 0.052)).length()) / pixel + 0.5)
  color.mix(gray(0.95), white).mix(gray(0), pupil)
}
