import shading { vec2 }
import ./rules/layout { Layout }
import ./rules/network { lone_worm }
import ./rules/samples { medium }

const no_more = Settings { crowding: 0 }

// A worm is going east along row 4 from column 2 to column 10, and has made so many moves.
fn world_after(moves: Int) -> World {
  World {
    ..World(Survey.of(Layout(medium)), no_more, 1),
    network: lone_worm(2, 4, [(:east, 8)], moves),
  }
}

// Each cut is east of a column and a row, which count from 1.
fn survey_with(cuts: [(Int, Int)]) -> Survey {
  var layout = Layout(medium)
  for (column, row) in cuts {
    layout.cut(medium.link(medium.junction_at(column - 1, row - 1), :east), true)
  }

  Survey.of(layout)
}

fn rings_in(world: World) -> List<rings.Ring> {
  world.rings.on(world.network.traffic, F32(world.phase))
}

// The lane east along row 4 is at y = 3.625, and a head stops 0.36 short of a junction.
test "a detour in a pause puts a ring of the worm's color at its head, and Undo puts no second one" {
  var world = world_after(3)
  world.advance(survey_with([]), 0.1, 0.999, no_more)
  color = worms.color_of(world.network.traffic.worms[0])
  world.advance(survey_with([(7, 4)]), 0.02, 0.0, no_more)
  expect rings_in(world) is [ring]
    and ring.color == color
    and (ring.at - vec2(4.14, 3.625)).length() < 0.01

  world.advance(survey_with([(7, 4)]), 1.2, 0.0, no_more)
  expect rings_in(world).is_empty()
  world.advance(survey_with([]), 0.02, 0.0, no_more)
  expect rings_in(world).is_empty() and world.network.traffic.worms[0].links_left() == 7
}

test "a ring goes along with the head, and goes when the worm dissolves" {
  var world = world_after(3)
  world.advance(survey_with([(7, 4)]), 0.3, 1.5, no_more)
  expect rings_in(world) is [ring] and (ring.at - vec2(4.64, 3.625)).length() < 0.01
  world.advance(survey_with([(7, 4), (5, 4)]), 0.02, 0.0, no_more)
  expect rings_in(world).is_empty()
}

test "a worm that hasn't left its sender has its ring there" {
  var world = world_after(0)
  world.advance(survey_with([(7, 4)]), 0.02, 0.0, no_more)
  expect rings_in(world) is [ring] and (ring.at - vec2(1.5, 3.625)).length() < 0.01
}

test "a cut behind a worm or beside its way shows no ring" {
  var world = world_after(5)
  world.advance(survey_with([(2, 4), (8, 5)]), 0.02, 0.0, no_more)
  expect rings_in(world).is_empty() and world.network.traffic.worms.size == 1
}
