// A worm is a message on its way. It's a train of segments that follow the head along a route, one
// to a lane. They come out of the sender one at a time, and go into the receiver in the same order.
import ./grid { Grid, Junction, Lane }

pub type Length = Int where 1 <= it <= 64

// `progress` counts the worm's moves, and `waited` counts the ticks since the last of them. It has
// wanted the same lane for `waited_for_lane` of those, which is all of them but for a detour. Its
// `birthmark` comes from the route that it was sent on, and outlasts that.
pub type Worm {
  pub readonly route: List<Lane>,
  pub readonly length: Length,
  pub readonly birthmark: Int,
  pub readonly progress: Size = 0,
  pub readonly waited: Size = 0,
  pub readonly waited_for_lane: Size = 0,
} where route.size > 0

pub fn Worm.new(take route: List<Lane>, length: Length) -> Worm {
  require route.size > 0

  birthmark = route[0].index() * 61 + route[route.size - 1].index() * 7 + length
  Worm { route, length, birthmark }
}

// The worm lies on `route[tail()..nose()]`, and through the junction that each of those leaves.
pub fn Worm.tail(self) -> Size { (@progress - @length).clamp(0, @route.size) }

pub fn Worm.nose(self) -> Size { min(@progress, @route.size) }

// The lane that it needs for its next move. Once its head is in the receiver, it needs no more.
pub fn Worm.wanted(self) -> Lane? { @route.get(@progress) }

// The links that its head has still to go along.
pub fn Worm.links_left(self) -> Size { @route.size - @nose() }

pub fn Worm.receiver(self, grid: Grid) -> Junction { grid.end_of(@route[@route.size - 1]) }

pub fn Worm.is_delivered(self) -> Bool { @progress >= @route.size + @length }

// How many of its segments have been through the lane at this step of its route, and left it.
pub fn Worm.segments_past(self, step: Size) -> Int { (@progress - 1 - step).clamp(0, @length) }

// The lane that a segment is in, counting from 0 at the head. It's none before the segment has left
// the sender, and after it has reached the receiver.
pub spec fn Worm.lane_of(self, segment: Int) -> Lane? {
  step = @progress - 1 - segment
  if 0 <= segment < @length and 0 <= step < @route.size { @route[step] } else { none }
}

pub fn Worm.crawl(edit self) {
  claim identical(self, Worm {
    ..old self,
    progress: old @progress + 1,
    waited: 0,
    waited_for_lane: 0,
  })

  // The head takes the lane that it wanted, and each other segment takes the place of the one
  // ahead.
  claim @lane_of(0) == (old self).wanted()
  claim every segment in 1..@length { @lane_of(segment) == (old self).lane_of(segment - 1) }

  @progress += 1
  (@waited, @waited_for_lane) = (0, 0)
}

pub fn Worm.wait(edit self) {
  @waited += 1
  @waited_for_lane += 1
}

// The same worm, as far along another route.
pub fn Worm.rerouted(self, take route: List<Lane>) -> Worm {
  require route.size > 0

  waited_for_lane = if route.get(@progress) == @wanted() { @waited_for_lane } else { 0 }
  Worm { ..self, route, waited_for_lane }
}
