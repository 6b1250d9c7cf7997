import ./grid { Grid, Heading, Junction }
import ./samples { layout_of }
import ./worm { Length }

const six_by_five = Grid { width: 6, height: 5 }

fn worm_along(from: Junction, headings: [Heading], length: Length) -> Worm {
  Worm(samples.walk(six_by_five, from, headings), length)
}

fn held_from(traffic: Traffic) -> List<Junction> {
  samples.open_lanes(traffic.layout)
    .filter(lane => traffic.holder(lane) is not none)
    .map(lane => lane.from)
}

test "a worm holds each lane from when its head enters until its tail leaves" {
  var traffic = Traffic(Layout(six_by_five))
  _ = traffic.send(worm_along(4, [:east, :east, :east], 2))
  held: List<List<Junction>> = [[4], [4, 5], [0, 5], [0]]
  for junctions in held {
    expect traffic.tick().is_empty()
    expect held_from(traffic) == junctions
  }

  expect traffic.tick().size == 1
  expect held_from(traffic).is_empty() and traffic.worms.is_empty()
}

test "the older worm gets a lane that two want, and the other waits for its tail" {
  var traffic = Traffic(Layout(six_by_five))
  expect traffic.send(worm_along(6, [:east, :east, :east], 3)) == 0
  expect traffic.send(worm_along(1, [:south, :east, :south], 3)) == 1
  for _ in 0..4 { _ = traffic.tick() }
  expect traffic.blocker(1) == 0
  expect traffic.worms[1].progress == 1 and traffic.worms[1].waited == 3

  _ = traffic.tick()
  expect traffic.worms[1].progress == 2 and traffic.worms[1].waited == 0
}

// Worm 1 leaves the lane in the third tick, between the turns of the two that want it.
test "the older worm gets a lane that comes free after its own turn" {
  var traffic = Traffic(Layout(six_by_five))
  _ = traffic.send(worm_along(18, [:north, :north, :east, :east], 2))
  _ = traffic.send(worm_along(6, [:east, :east], 2))
  _ = traffic.send(worm_along(0, [:south, :east, :east], 2))
  wanted = Lane { from: 6, heading: :east }
  for holder in [some(1), some(1), none, some(0), some(0), some(2)] {
    _ = traffic.tick()
    expect traffic.holder(wanted) == holder
  }
}

test "a stream of younger worms can't keep an older one waiting" {
  var traffic = Traffic(Layout(six_by_five))
  _ = traffic.send(worm_along(18, [:north, :north, :east], 2))
  for _ in 0..20 { _ = traffic.send(worm_along(6, [:east, :east], 3)) }
  for _ in 0..7 { _ = traffic.tick() }
  expect not traffic.worms.has(0)
}

test "a route is refused if it takes a banned turn, turns back or has a gap" {
  var traffic = Traffic(layout_of(six_by_five, [:ban_at(2, 2, :east_south)]))
  expect traffic.send(worm_along(6, [:east, :south], 3)) is none
  expect traffic.send(worm_along(6, [:east, :west], 3)) is none
  expect traffic.send(Worm([Lane { from: 6, heading: :east }, Lane { from: 8, heading: :east }], 3))
    is none
  expect traffic.send(worm_along(6, [:east, :north], 3)) is not none
}

// Only the second worm's last segment is still round its turn.
test "a new ban dissolves the worm that has yet to clear that turn, and spares one that's past it" {
  var traffic = Traffic(Layout(six_by_five))
  _ = traffic.send(worm_along(0, [:east, :south, :south, :south], 2))
  _ = traffic.send(worm_along(2, [:east, :east, :south, :south], 2))
  for _ in 0..4 { _ = traffic.tick() }

  layout = layout_of(six_by_five, [:ban_everywhere(:east_south)])
  expect traffic.lay_out(Router(layout)).dissolved.size == 1
  expect traffic.worms.keys() == [0] and held_from(traffic) == [7, 13]
}
