// Sends messages between random junctions, to keep the grid as crowded as it's meant to be.
import random { Rng }
import ./grid { Seam }
import ./layout { Layout }
import ./router { Router }
import ./routes { Trip, is_stranded }
import ./settings { Settings }
import ./traffic { Traffic, only_adds_worms }
import ./worm { Worm }

// Finding a roundabout route is slow, and so is finding that the bans leave none. So on a poor
// layout fewer messages are sent, and the picture doesn't stutter.
const most_visits_per_tick = 8000

pub type Senders { pub readonly router: Router, rng: Rng }

pub fn Senders.new(layout: Layout, seed: Int) -> Senders {
  claim identical(result.router.moves.layout, layout)

  Senders { router: Router(layout), rng: random.new(seed) }
}

pub fn Senders.lay_out(edit self, layout: Layout) {
  claim identical(@router.moves.layout, layout)

  @router = Router(layout)
}

// The crowd is made up a little at a time, so that worms don't all set out and arrive together.
// Returns the trips of the messages that gave up.
pub fn Senders.send(edit self, edit traffic: Traffic, settings: Settings) -> List<Trip> {
  proved require identical(@router.moves.layout, traffic.layout)
  claim identical(@router.moves.layout, traffic.layout)
  claim only_adds_worms(old traffic, traffic)
  claim every trip in result { is_stranded(traffic.layout, trip) }

  first_lanes = traffic.layout.grid.junction_count() * 4
  crowd = (first_lanes * settings.crowding).ceil_div(100 * settings.length)
  walls = Seam.all.filter(seam => traffic.layout.is_seam_cut(seam))
  last_visit = @router.visit_count + most_visits_per_tick
  var gave_up = List<Trip>()
  for _ in 0..min(crowd - traffic.worms.size, crowd.ceil_div(10)) {
    if @router.visit_count > last_visit { break }
    if @send_one(edit traffic, settings, walls) is some(trip) { gave_up.push(trip) }
  }

  gave_up
}

// Returns the trip if its message gave up.
fn Senders.send_one(edit self, edit traffic: Traffic, settings: Settings, walls: [Seam]) -> Trip? {
  proved require identical(@router.moves.layout, traffic.layout)
  claim identical(@router.moves.layout, traffic.layout)
  claim only_adds_worms(old traffic, traffic)
  claim if result is some(trip) { is_stranded(traffic.layout, trip) }

  grid = traffic.layout.grid
  from = @rng.below(grid.junction_count())
  to = try settings.pattern.receiver(grid, from, walls, edit @rng)
  route = @router.plan(from, to, edit @rng) else return Trip { from, to }

  // A sender whose way out is taken tries again some other time.
  if traffic.holder(route[0]) is not none { return none }
  spread = settings.length / 3
  _ = traffic.send(Worm(route, settings.length - spread + @rng.below(2 * spread + 1)))
  none
}
