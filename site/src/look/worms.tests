import ../rules/grid { Grid, Heading, Junction, Lane }
import ../rules/layout { Layout }
import ../rules/network { lone_worm }
import ../rules/samples { Change, layout_of, medium, tiny }
import ../rules/settings { Settings }
import ../rules/turns { Turn, turn_between }
import ../rules/worm { Length }

const board = Grid { width: 6, height: 5 }

// The worm goes east along the top row, where its lane is at y = 0.625. A quarter of the way
// through its fourth move, it lies from x = 1.39 to 3.39.
test "a worm covers the points that it's drawn on, in every copy of the world" {
  var worm = Worm(samples.walk(board, 0, [:east, :east, :east, :east, :east]), 2)
  for _ in 0..4 { worm.crawl() }
  shift = each(vec2(0, 0), vec2(-6, 10))
  for point in [vec2(1.45, 0.625), vec2(2.5, 0.7), vec2(3.35, 0.625)] {
    expect covers(board, worm, 0.25, point + shift)
  }

  for point in [vec2(1.25, 0.625), vec2(2.0, 0.5), vec2(3.55, 0.625)] {
    expect not covers(board, worm, 0.25, point + shift)
  }
}

test "after any change, paused worms are drawn in every held lane, and on nothing that's closed" (
  earlier: List<Change>,
  later: List<Change>,
  seed: u8,
) {
  var network = Network(layout_of(tiny, earlier), seed)
  for _ in 0..12 {
    _ = network.take_events()
    network.tick(Settings { length: 2, crowding: 80 })
  }

  arriving =
    network.take_events().filter_map(event => if event is :delivered(worm) { worm } else { none })
  layout = layout_of(tiny, later)
  network.lay_out(layout)

  (pieces, open) = (pieces_of(network, arriving, Map()), samples.open_lanes(layout))
  expect not Sight.of(pieces, layout.grid, 1).offends(layout)
  for lane in open.filter(it => network.traffic.holder(it) is not none) {
    expect pieces.any(piece => lies_in(piece, layout.grid, lane))
  }
}

test "a worm keeps its color on a detour that leaves its sender and arrives by other lanes" {
  var network = lone_worm(2, 4, [(:east, 1)], 0)
  worm = network.traffic.worms[0]
  network.lay_out(layout_of(medium, [:cut(2, 4, :east)]))
  expect network.traffic.worms[0].route.size == 3
    and color_of(network.traffic.worms[0]) == color_of(worm)
}

fn lies_in(piece: Piece, grid: Grid, lane: Lane) -> Bool {
  own = Track(grid, none, lane)
  piece.track.junction == own.junction and piece.track.exit == own.exit
}

// The length of each stretch of eye that's drawn along one side of a worm. An eye is the only part
// that's solid and has no hue.
fn eyes_of(route: List<Lane>, length: Length, moves: Int, phase: F32) -> List<F32> {
  var worm = Worm(route, length), pieces = List<Piece>()
  for _ in 0..moves { worm.crawl() }
  add_pieces(edit pieces, board, worm, body_of(worm))

  var eyes = List<F32>(), was_eye = false
  for piece in pieces {
    for k in 0..200 {
      point = RibbonPoint { share: F32(k) / 200, aside: 0.052, right: vec2(0, 1) }
      is_eye = piece.color_at(point, phase, 0.001) is some(color)
        and color.a == 1
        and abs(color.r - color.g) + abs(color.g - color.b) < 0.0001
      if is_eye and not was_eye { eyes.push(0) }
      if is_eye { eyes[eyes.size - 1] += piece.track.length / 200 }
      was_eye = is_eye
    }
  }

  eyes
}

test "a head has one pair of eyes just after a burrow, and just after a turn" {
  route = samples.walk(board, 0, [:east, :east, :south, :south, :south])
  expect eyes_of(route, 3, each(2, 4), 0.19).size == 1
}

type Swerve = Int where -1 <= it <= 1
type Step = Int where 1 <= it <= 5

test "a head has one pair of eyes, of one size, all along any route in either set of lanes" (
  swerves: [Swerve; 4],
  first_in_second_lanes: Step,
) {
  var headings: List<Heading> = [:east]
  for swerve in swerves {
    headings.push(Heading.all[(Int(headings[headings.size - 1]) + swerve).floor_mod(4)])
  }

  var route = samples.walk(board, 0, headings)
  for edit lane in route[first_in_second_lanes..] { lane.is_second = true }

  for frame in 0..7 * 23 {
    eyes = eyes_of(route, 2, frame / 23 + 1, F32(frame % 23) / 23)
    is_above_ground = 23 <= frame <= 23 * 4 + 11
    expect if is_above_ground { eyes is [size] and 0.07 < size < 0.1 } else { eyes.size <= 1 }
  }
}

// What the shader draws of some pieces: the turns that they lie round, the lanes whose middles they
// cover, and whether a tail stops short of its point.
pub data Sight {
  turns: List<(Junction, Turn)> = [],
  middles: List<Lane> = [],
  has_square_tail: Bool = false,
}

pub fn Sight.of(pieces: [Piece], grid: Grid, phase: F32) -> Sight {
  var sight = Sight {}
  for k, piece in pieces {
    way = piece.track
    from = grid.junction_at(way.junction.x.to_int_clamped(), way.junction.y.to_int_clamped())
    heading = heading_along(way.end - way.exit)
    if turn_between(heading_along(way.start_handle - way.start), heading) is some(turn)
        and [0, way.bend].any(share => is_drawn(piece, share, phase)) {
      sight.turns.push((from, turn))
    }

    (exit, end) = (way.exit.dot(direction_of(heading)), way.end.dot(direction_of(heading)))
    if is_drawn(piece, mix(way.bend, 1, (0.5 - exit) / (end - exit)), phase) {
      sight.middles.push(Lane { from, heading, is_second: exit > 0.4 })
    }

    is_last = piece.step > 0 and (k == 0 or pieces[k - 1].step != piece.step - 1)
    if is_last and is_drawn(piece, -0.001, phase) { sight.has_square_tail = true }
  }

  sight
}

pub fn Sight.of_worm(grid: Grid, worm: Worm, phase: F32) -> Sight {
  var pieces = List<Piece>()
  add_pieces(edit pieces, grid, worm, body_of(worm))
  Sight.of(pieces, grid, phase)
}

fn heading_along(way: Vec2) -> Heading {
  Heading.all.max_by(heading => (direction_of(heading).dot(way) * 1000).to_int_clamped())
    else panic("there are four")
}

fn is_drawn(piece: Piece, share: F32, phase: F32) -> Bool {
  piece.color_at(RibbonPoint { share, aside: 0, right: vec2(0, 1) }, phase, 0.001) is not none
}

// Whether it's round a turn that's banned, or over the middle of a lane that's closed.
pub fn Sight.offends(self, layout: Layout) -> Bool {
  @turns.any(((junction, turn)) => layout.bans_at(junction).has(turn))
    or @middles.any(lane => not layout.is_open(lane))
}
