import shading { vec2 }
import ./look/worms { Sight }
import ./rules/grid { Heading }
import ./rules/models { fewest_links_left, is_open_to }
import ./rules/network { lone_worm }
import ./rules/samples { Change, layout_of, medium, no_more, tiny }

// A worm is going east along row 4 from column 2 to column 10, and has made so many moves.
fn world_after(moves: Int) -> World { world_with([(:east, 8)], moves) }

fn world_with(legs: [(Heading, Size)], moves: Int) -> World {
  World { ..World(Survey.of(Layout(medium)), no_more, 1), network: lone_worm(2, 4, legs, moves) }
}

// Runs a frame, in which the layout is the one that has just these changes.
fn run_frame(edit world: World, changes: [Change], seconds: F64, ticks: F64) {
  world.advance(Survey.of(layout_of(medium, changes)), seconds, ticks, no_more)
}

fn rings_in(world: World) -> List<rings.Ring> {
  world.rings.on(world.network.traffic, F32(world.phase))
}

// The lane east along row 4 is at y = 3.625, and a head stops 0.36 short of a junction.
test "a detour in a pause puts a ring of the worm's color at its head, and Undo puts no second one" {
  var world = world_after(3)
  run_frame(edit world, [], 0.1, 0.999)
  color = worms.color_of(world.network.traffic.worms[0])
  run_frame(edit world, [:cut(7, 4, :east)], 0.02, 0.0)
  expect rings_in(world) is [ring]
    and ring.color == color
    and (ring.at - vec2(4.14, 3.625)).length() < 0.01

  run_frame(edit world, [:cut(7, 4, :east)], 1.2, 0.0)
  expect rings_in(world).is_empty()
  run_frame(edit world, [], 0.02, 0.0)
  expect rings_in(world).is_empty() and world.network.traffic.worms[0].links_left() == 7
}

test "a ring goes along with the head, and goes when the worm dissolves" {
  var world = world_after(3)
  run_frame(edit world, [:cut(7, 4, :east)], 0.3, 1.5)
  expect rings_in(world) is [ring] and (ring.at - vec2(4.64, 3.625)).length() < 0.01
  run_frame(edit world, [:cut(7, 4, :east), :cut(5, 4, :east)], 0.02, 0.0)
  expect rings_in(world).is_empty()
}

test "a worm that hasn't left its sender has its ring there" {
  var world = world_after(0)
  run_frame(edit world, [:cut(7, 4, :east)], 0.02, 0.0)
  expect rings_in(world) is [ring] and (ring.at - vec2(1.5, 3.625)).length() < 0.01
}

test "a cut behind a worm or beside its way shows no ring" {
  var world = world_after(5)
  run_frame(edit world, [:cut(2, 4, :east), :cut(8, 5, :east)], 0.02, 0.0)
  expect rings_in(world).is_empty() and world.network.traffic.worms.size == 1
}

// ## A worm's fate follows from where it's drawn

fn sight_of(world: World) -> Sight {
  pieces = worms.pieces_of(world.network, world.arriving, world.stuck_for)
  Sight.of(pieces, world.network.traffic.layout.grid, F32(world.phase))
}

fn expect_a_lawful_picture(world: World) {
  sight = sight_of(world)
  expect not sight.offends(world.network.traffic.layout) and not sight.has_square_tail
}

// The worm turns south at column 8, where that's then banned. Or else it goes straight on, and the
// link from column 7 to column 8 is cut.
table Closing | legs: List<(Heading, Size)> | change: Change             | extra_links: Int {
  ban         | [(:east, 6), (:south, 3)]   | :ban_at(8, 4, :east_south) | 0
  cut         | [(:east, 8)]                | :cut(7, 4, :east)          | 2
}

// It's so many tenths of the way through one of the worm's moves.
fn Closing.world_at(self, move: Int, tenths: Int) -> World {
  var world = world_with(@legs, move - 1)
  run_frame(edit world, [], 0.02, 1.05 + F64(tenths) / 10.0)
  world
}

test "paused at any moment, a worm goes round if it's short, dissolves if it's on, or is past" {
  set_time_limit(2m)
  (closing, tenths) = (each(Closing.all), each(0..10))
  (survey, links) = (Survey.of(layout_of(medium, [closing.change])), closing.legs.sum(leg => leg.1))
  var has_been_on = false
  for move in 1..links + 3 {
    var world = closing.world_at(move, tenths)
    world.finish_moves()
    (worm, sight) = (copy world.network.traffic.worms[0], sight_of(world))
    world.advance(survey, 0.02, 0.0, no_more)
    (after, rings) = (world.network.traffic.worms.get(0), rings_in(world).size)
    if sight.offends(survey.layout) {
      has_been_on = true
      expect after is none and sight_of(world) == Sight {}
    } else if has_been_on {
      expect after == worm and rings == 0 and sight_of(world) == sight
      expect not sight.has_square_tail
    } else {
      // From the lane that leads into a banned turn, it has to go on past it and come back.
      extra_links = if closing == :ban and move == 6 { 2 } else { closing.extra_links }
      expect after?.route.size == links + extra_links and rings == 1
    }

    world.advance(survey, 0.02, 20.0, no_more)
    expect world.network.tally.delivered == (if sight.offends(survey.layout) { 0 } else { 1 })
  }

  expect has_been_on
}

test "running, no frame after a change has a worm on what was closed, or with a square tail" {
  set_time_limit(2m)
  (closing, tenths) = (each(Closing.all), each(0..10))
  survey = Survey.of(layout_of(medium, [closing.change]))
  for move in 1..=12 {
    var world = closing.world_at(move, tenths)
    for _ in 0..60 {
      world.advance(survey, 0.02, 0.04, no_more)
      expect_a_lawful_picture(world)
    }
  }
}

// `share` says how far through a tick the change comes.
test "in any traffic, a change dissolves the worms that are drawn on it, and spares the rest" (
  earlier: List<Change>,
  later: List<Change>,
  seed: u8,
  share: u8,
  is_paused: Bool,
) {
  set_time_limit(2m)
  busy = Settings { crowding: 70, length: 3 }
  first = Survey.of(layout_of(tiny, earlier))
  second = Survey.of(layout_of(tiny, later))
  var world = World(first, busy, seed)
  world.advance(first, 0.02, 1.0 + (F64(share) + 0.5) / 256.0, busy)
  if is_paused { world.finish_moves() }

  (before, phase) = (copy world.network.traffic.worms, F32(world.phase))
  world.advance(second, 0.02, 0.0, busy)
  for id, worm in before {
    (sight, after) = (Sight.of_worm(tiny, worm, phase), world.network.traffic.worms.get(id))

    // The rules go by the lanes that a worm holds, so in a pause those have to be what's seen.
    if is_paused { expect sight.middles == worm.route[worm.tail()..worm.nose()] }
    if sight.offends(second.layout) {
      expect after is none
    } else if is_open_to(second.layout, worm) {
      expect after == worm
    } else {
      expect after?.links_left() == fewest_links_left(second.layout, worm)
    }
  }

  for _ in 0..12 {
    expect_a_lawful_picture(world)
    world.advance(second, 0.02, 0.2, busy)
  }
}
