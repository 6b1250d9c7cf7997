// Finds the real knots in the traffic: rings of worms in which each waits for a lane that the next
// one holds.
import ./grid { Lane }
import ./traffic { Traffic, WormId }

// A ring is noticed once each of its worms is within this many moves of the next.
const foresight = 6

// `lanes` is the circle that the worms lie on. A knot that isn't tight yet will be within a few
// ticks, unless some other worm gets in between.
pub data Knot { worms: List<WormId>, lanes: List<Lane>, is_tight: Bool }

// Every one of these worms is blocked by one of them, so none of them will ever move again.
pub fn is_knot(traffic: Traffic, ids: [WormId]) -> Bool {
  claim result
    == (ids.size > 0 and every id in ids {
      traffic.worms.has(id) and traffic.blocker(id) is some(other) and ids.has(other)
    })

  not ids.is_empty()
    and ids.all(
      id => traffic.worms.has(id) and traffic.blocker(id) is some(other) and ids.has(other)
    )
}

// The first held lane on a worm's way, who holds it, and how many moves the worm has before then.
data Obstacle { lane: Lane, holder: WormId, gap: Size }

fn obstacle_ahead(traffic: Traffic, id: WormId) -> Obstacle? {
  worm = traffic.worms[id]
  for step in worm.progress..min(worm.progress + foresight, worm.route.size) {
    lane = worm.route[step]
    if traffic.holder(lane) is some(holder) {
      return Obstacle { lane, holder, gap: step - worm.progress }
    }
  }

  none
}

pub fn find(traffic: Traffic) -> List<Knot> {
  claim every knot in result { knot.is_tight == is_knot(traffic, knot.worms) }

  var knots = List<Knot>()
  for ring in rings(traffic) {
    lanes = circle_under(traffic, ring) else continue
    knots.push(Knot { is_tight: is_knot(traffic, ring), worms: ring, lanes })
  }

  knots
}

// A worm has one obstacle at most, so a trail from worm to worm either ends, joins an earlier
// trail, or comes back to itself. Each ring is given from its oldest worm, so that it's the same
// list from one tick to the next.
fn rings(traffic: Traffic) -> List<List<WormId>> {
  var found = List<List<WormId>>(), seen = Set<WormId>(), trail = List<WormId>()
  for start, _ in traffic.worms {
    trail.clear()
    var next: WormId? = start
    while next is some(id) and not seen.has(id) {
      seen.add(id)
      trail.push(id)
      next = obstacle_ahead(traffic, id)?.holder
    }

    if next is some(id) and trail.find(id) is some(at) { found.push(from_oldest(trail[at..])) }
  }

  found
}

fn from_oldest(ring: [WormId]) -> List<WormId> {
  at = ring.find_where(id => id == ring.min()) else 0
  ring[at..] + ring[..at]
}

// It's none if one of the worms will pull its tail clear before it has to stop.
fn circle_under(traffic: Traffic, ring: [WormId]) -> List<Lane>? {
  var lanes = List<Lane>()
  for id in ring {
    obstacle = try obstacle_ahead(traffic, id)
    holder = traffic.worms[obstacle.holder]
    stop = holder.progress + (try obstacle_ahead(traffic, obstacle.holder)).gap
    from = try holder.route[..holder.nose()].find_last_where(lane => lane == obstacle.lane)
    if from < stop - holder.length { return none }
    lanes.extend(holder.route[from..stop])
  }

  lanes
}

// The worms that are in a tight knot, and all those that are queued behind them.
pub fn stuck_behind(traffic: Traffic, knots: [Knot]) -> Set<WormId> {
  var to_visit = knots.filter(knot => knot.is_tight).flat_map(knot => knot.worms)
  var stuck = Set.of(to_visit)
  if to_visit.is_empty() { return stuck }

  var queues = Map<WormId, List<WormId>>()
  for id, _ in traffic.worms {
    if traffic.blocker(id) is some(blocker) { queues.get_or_insert(blocker, []).push(id) }
  }

  while to_visit.pop() is some(blocker) {
    for id in queues.get(blocker) else continue {
      if stuck.add(id) { to_visit.push(id) }
    }
  }

  stuck
}
