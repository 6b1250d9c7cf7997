// Draws what the worms crawl on: the links, a sign on each that's cut, a rail for each permitted
// move, and the seams. One shader does it all, from a tile for each junction.
import gpu
import graphics { RenderPass }
import shading { Rgb, Vec2, abs, clamp, exp, fract, mix, rgb, saturate, smoothstep, vec2 }
import ../rules/grid { Heading, Junction, Lane, Seam, longest_side }
import ../rules/layout { Layout }
import ../rules/turns { Turn, Turns }
import ./track { first_offset, first_stop, second_offset }
import ./viewport { Viewport, direction_of, wrapped }

const ground = rgb(0.002, 0.003, 0.0075)
const paving = rgb(0.0052, 0.0088, 0.021)
const steel = rgb(0.015, 0.028, 0.064)
const forbidden = rgb(0.5, 0.04, 0.06)
const sign_red = rgb(0.52, 0.02, 0.025)
const sign_white = rgb(0.7, 0.7, 0.7)
const second_steel = rgb(0.026, 0.015, 0.075)
const plain_seam = rgb(0.16, 0.24, 0.42)
const doubled_seam = rgb(0.55, 0.3, 1.1)

const road_half_width: F32 = 0.24

// `banned` has a bit for each turn, and `singled_out` has those that aren't banned everywhere.
// `open` has one for each heading whose link isn't cut, and `second` has one for each whose link
// has second lanes.
data Tile { banned: u32, singled_out: u32, open: u32, second: u32 }

pub type Floor {
  tiles: gpu.Buffer<Tile>,
  columns: i32,
  ban_color: Rgb,
  side_seam: Rgb,
  top_seam: Rgb,
}

pub fn Floor.new(layout: Layout) -> Floor {
  grid = layout.grid
  common = layout.common_bans()
  tiles = List.filled_by(grid.junction_count(), junction => tile_at(layout, junction, common))

  // A scheme that singles out most junctions would paint the whole floor red.
  is_patterned = tiles.count(tile => tile.singled_out != 0) > max(tiles.size / 4, 20)
  Floor {
    tiles: gpu.Buffer.of(tiles),
    columns: i32(grid.width),
    ban_color: if is_patterned { forbidden * 0.2 } else { forbidden },
    side_seam: seam_color(layout, :side),
    top_seam: seam_color(layout, :top),
  }
}

fn seam_color(layout: Layout, seam: Seam) -> Rgb {
  if layout.is_doubled(seam) { doubled_seam } else { plain_seam }
}

fn tile_at(layout: Layout, junction: Junction, common: Turns) -> Tile {
  var open: u32 = 0, second: u32 = 0
  for heading in Heading.all {
    if not layout.is_cut(layout.grid.link(junction, heading)) { open |= bit(heading) }
    if layout.is_open(Lane { from: junction, heading, is_second: true }) { second |= bit(heading) }
  }

  banned = layout.bans_at(junction).bits
  Tile { banned, singled_out: banned & ~common.bits, open, second }
}

fn bit(heading: Heading) -> u32 { u32(1) << Int(heading) }

pub fn Floor.draw(self, edit pass: RenderPass, view: Viewport) {
  pass.fill(pixel => {
    at = wrapped(pixel.position_2d(), view.period)
    column = at.x.to_int_clamped(0, longest_side - 1)
    row = at.y.to_int_clamped(0, longest_side - 1)
    tile = @tiles.items().get(row * @columns + column) else return ground
    from_junction = at.map(fract) - 0.5
    under = tile.color_at(from_junction, view.pixel, @ban_color) + @seams(at, view)
    tile.with_signs(under, from_junction, view.pixel)
  })
}

fn Tile.is_open(self, heading: Heading) -> Bool { (@open & bit(heading)) != 0 }

fn Tile.allows(self, turn: Turn) -> Bool {
  (@banned & (u32(1) << Int(turn))) == 0 and @is_open(turn.from.opposite()) and @is_open(turn.to)
}

// `at` is measured from the junction.
fn Tile.color_at(self, at: Vec2, pixel: F32, ban_color: Rgb) -> Rgb {
  road = saturate(0.5 - @distance_to_road(at) / pixel)
  rails = line(@distance_to_rails(at), 0.009, pixel)
  ground
    .mix(paving, road)
    .mix(steel, rails)
    .mix(second_steel, line(@distance_to_second_lanes(at), 0.014, pixel))
    .mix(ban_color, line(@distance_to_own_bans(at), 0.012, pixel))
}

// A "no entry" sign stands in the middle of a link that's cut. From far away it's drawn larger, up
// to the whole gap between the roads.
fn Tile.with_signs(self, under: Rgb, at: Vec2, pixel: F32) -> Rgb {
  radius = clamp(pixel * 7.5, 0.16, 0.5 - road_half_width)
  var color = under
  for heading in Heading.all {
    if @is_open(heading) { continue }
    from_sign = at - direction_of(heading) / 2
    disc = saturate((radius - from_sign.length()) / pixel + 0.5)
    bar = line(abs(from_sign.y), radius * 0.19, pixel)
      * saturate((radius * 0.7 - abs(from_sign.x)) / pixel + 0.5)
    color = color.mix(sign_red.mix(sign_white, bar), disc)
  }

  color
}

// The roads meet in a disc, and their corners are rounded off to leave room for the turns.
fn Tile.distance_to_road(self, at: Vec2) -> F32 {
  across: F32 = if @is_open(if at.x > 0 { :east } else { :west }) { abs(at.y) } else { at.length() }
  down: F32 = if @is_open(if at.y > 0 { :south } else { :north }) { abs(at.x) } else { at.length() }
  is_corner = @is_open(if at.x > 0 { :east } else { :west })
    and @is_open(if at.y > 0 { :south } else { :north })
  if not is_corner { return min(across, down) - road_half_width }

  rounding: F32 = 0.13
  into_corner = vec2(down, across) - (road_half_width + rounding)
  rounding - into_corner.min(Vec2.zero()).length() + max(min(into_corner.x, into_corner.y), 0)
}

fn Tile.distance_to_rails(self, at: Vec2) -> F32 {
  var nearest: F32 = 1
  for heading in Heading.all {
    forward = direction_of(heading)
    is_through = @is_open(heading) and @is_open(heading.opposite())
    if is_through or (@is_open(heading) and at.dot(forward) > first_stop) {
      nearest = min(nearest, abs(abs(at.cross(forward)) - first_offset))
    }
  }

  for turn in Turn.all {
    if @allows(turn) { nearest = min(nearest, distance_to_turn(at, turn)) }
  }

  nearest
}

// A turn that's banned everywhere just loses its rail. One that's banned only here is drawn in red,
// or it would be too hard to find again.
fn Tile.distance_to_own_bans(self, at: Vec2) -> F32 {
  var nearest: F32 = 1
  for turn in Turn.all {
    if (@singled_out & (u32(1) << Int(turn))) != 0 {
      nearest = min(nearest, distance_to_turn(at, turn))
    }
  }

  nearest
}

// The second lanes' turns aren't drawn, since the junctions have enough rails already.
fn Tile.distance_to_second_lanes(self, at: Vec2) -> F32 {
  var nearest: F32 = 1
  for heading in Heading.all {
    forward = direction_of(heading)
    from_lane = vec2(min(at.dot(forward), 0), abs(at.cross(forward)) - second_offset)
    if (@second & bit(heading)) != 0 { nearest = min(nearest, from_lane.length()) }
  }

  nearest
}

// A turn is a quarter of a circle round one corner of the junction. Worms keep to the right, so a
// right turn is the tighter one.
fn distance_to_turn(at: Vec2, turn: Turn) -> F32 {
  (inward, outward) = (direction_of(turn.from), direction_of(turn.to))
  from_corner = at - (outward - inward) * first_stop
  if from_corner.dot(inward) < 0 or from_corner.dot(outward) > 0 { return 1 }
  abs(from_corner.length() - (first_stop - first_offset * inward.cross(outward)))
}

// A line that's thinner than a pixel is drawn fainter in its place.
fn line(distance: F32, half_width: F32, pixel: F32) -> F32 {
  saturate((max(half_width, pixel / 2) - distance) / pixel + 0.5) * min(half_width * 2 / pixel, 1)
}

// A seam is a row of stitches, with a faint glow.
fn Floor.seams(self, at: Vec2, view: Viewport) -> Rgb {
  away = at.min(view.period - at)
  @side_seam * stitches(away.x, at.y, view.pixel) + @top_seam * stitches(away.y, at.x, view.pixel)
}

fn stitches(distance: F32, along: F32, pixel: F32) -> F32 {
  is_between_links = smoothstep(0.3, 0.34, abs(fract(along) - 0.5))
  line(distance, max(0.018, pixel * 0.6), pixel) * is_between_links + exp(-distance * 5) * 0.05
}
