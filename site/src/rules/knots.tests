import ./grid { Grid }
import ./layout { Layout }
import ./samples
import ./verdict { is_circle }
import ./worm { Length, Worm }

const eight_by_six = Grid { width: 8, height: 6 }

fn chase(length: Length) -> Traffic {
  var traffic = Traffic(Layout(eight_by_six))
  for worm in samples.chasing_round_a_square(eight_by_six, 9, 3, length) { _ = traffic.send(worm) }
  traffic
}

test "four long worms round a square are seen closing in, and then knot" {
  var traffic = chase(3)
  expect find(traffic).is_empty()
  for _ in 0..2 {
    _ = traffic.tick()
    expect find(traffic) is [knot] and not knot.is_tight and knot.lanes.size == 12
  }

  _ = traffic.tick()
  expect find(traffic) is [knot] and knot.is_tight and knot.worms == [0, 1, 2, 3]
  expect find(traffic).all(knot => is_circle(traffic.layout, knot.lanes))
}

test "worms that are shorter than the square's side slip past each other" {
  var traffic = chase(2)
  for _ in 0..8 {
    _ = traffic.tick()
    expect find(traffic).is_empty()
  }

  expect traffic.worms.is_empty()
}

test "worms that queue behind a knot are stuck too, and a passer-by isn't" {
  var traffic = chase(3)
  for _ in 0..3 { _ = traffic.tick() }
  _ = traffic.send(Worm(samples.walk(eight_by_six, 8, [:east, :east]), 5))
  _ = traffic.send(Worm(samples.walk(eight_by_six, 0, [:south, :east]), 5))
  _ = traffic.send(Worm(samples.walk(eight_by_six, 40, [:east, :east]), 5))
  _ = traffic.tick()
  expect stuck_behind(traffic, find(traffic)) == Set.of([0, 1, 2, 3, 4, 5])

  _ = traffic.take_off(Set.of([2]))
  expect find(traffic).is_empty()
  for _ in 0..30 { _ = traffic.tick() }
  expect traffic.worms.is_empty()
}
