// Finds the real knots in the traffic: rings of worms in which each waits for a lane that the next
// one holds.
import ./grid { Lane }
import ./traffic { Traffic, WormId, has_moved, takes_its_turn }

part proofs/knots

// A ring is noticed once each of its worms is within this many moves of the next.
const foresight = 6

// `lanes` is the circle that the worms lie on. A knot that isn't tight yet will be within a few
// ticks, unless some other worm gets in between.
pub data Knot { worms: List<WormId>, lanes: List<Lane>, is_tight: Bool }

// Every one of these worms is blocked by one of them, so none of them will ever move again.
pub fn is_knot(traffic: Traffic, ids: [WormId]) -> Bool {
  claim result
    == (ids.size > 0 and every id in ids {
      traffic.worms.has(id) and traffic.blocker(id) is some(other) and ids.has(other)
    })

  not ids.is_empty()
    and ids.all(
      id => traffic.worms.has(id) and traffic.blocker(id) is some(other) and ids.has(other)
    )
}

// However many worms block each other, one of the tight knots is made of some of them. And a knot
// is only called tight if it's real.
pub spec fn are_all_found(traffic: Traffic, knots: [Knot]) -> Bool {
  (every knot in knots { knot.is_tight == is_knot(traffic, knot.worms) })
    and every ids: List<WormId> {
      if is_knot(traffic, ids) {
        any knot in knots { knot.is_tight and is_among(knot.worms, ids) }
      }
    }
}

// These are just the worms whose chain of waiting never ends: those in a ring, and its queues.
pub spec fn are_all_stuck(traffic: Traffic, stuck: Set<WormId>) -> Bool {
  block_each_other(traffic, stuck) and every ids: List<WormId> {
    if is_knot(traffic, ids) {
      every id in ids { stuck.has(id) }
    }
  }
}

// The knots, and the worms that are in them or behind them.
pub fn jams_in(traffic: Traffic) -> (List<Knot>, Set<WormId>) {
  claim are_all_found(traffic, result.0) and are_all_stuck(traffic, result.1)

  knots = find(traffic)
  stuck = stuck_behind(traffic, knots)

  prove every ids: List<WormId> {
    if is_knot(traffic, ids) {
      every id in ids { stuck.has(id) }
    }
  } by {
    none_is_left_out(traffic, knots, stuck, ids, ids.filter(id => not stuck.has(id)))
  }

  (knots, stuck)
}

// The set has the worms of each tight knot, and whoever waits for a worm that's in it.
pub spec fn holds_jams(traffic: Traffic, knots: [Knot], stuck: Set<WormId>) -> Bool {
  (every knot in knots {
    if knot.is_tight {
      every id in knot.worms { stuck.has(id) }
    }
  })
    and every id, _ in traffic.worms {
      if traffic.blocker(id) is some(other) and stuck.has(other) { stuck.has(id) }
    }
}

spec fn is_among(few: [WormId], all: [WormId]) -> Bool {
  every id in few { all.has(id) }
}

// The first held lane on a worm's way, who holds it, and how many moves the worm has before then.
data Obstacle { lane: Lane, holder: WormId, gap: Size }

fn obstacle_ahead(traffic: Traffic, id: WormId) -> Obstacle? {
  claim if traffic.worms.has(id) and traffic.blocker(id) is some(holder) {
    result is some(obstacle)
      and obstacle.holder == holder
      and obstacle.gap == 0
      and traffic.worms[id].wanted() == obstacle.lane
  }

  worm = traffic.worms[id]
  for step in worm.progress..min(worm.progress + foresight, worm.route.size) {
    lane = worm.route[step]
    if traffic.holder(lane) is some(holder) {
      return Obstacle { lane, holder, gap: step - worm.progress }
    }
  }

  none
}

pub fn find(traffic: Traffic) -> List<Knot> {
  claim are_all_found(traffic, result)

  var knots = List<Knot>()
  found = rings(traffic)
  for at, ring in found {
    invariant every k in 0..at {
      if is_knot(traffic, found[k]) {
        any knot in knots { knot.worms == found[k] }
      }
    }

    lanes = circle_under(traffic, ring) else continue
    knots.push(Knot { is_tight: is_knot(traffic, ring), worms: ring, lanes })
  }

  knots
}

// A worm has one obstacle at most, so a trail from worm to worm either ends, joins an earlier
// trail, or comes back to itself. Each ring is given from its oldest worm, so that it's the same
// list from one tick to the next.
fn rings(traffic: Traffic) -> List<List<WormId>> {
  claim every ids: List<WormId> {
    if is_knot(traffic, ids) { has_ring_among(traffic, result, ids) }
  }

  var found = List<List<WormId>>(), seen = Set<WormId>(), trail = List<WormId>()
  for start, _ in traffic.worms {
    invariant every id, _ in traffic.worms { _rest.has(id) or seen.has(id) }
    invariant every ids: List<WormId> {
      if is_knot(traffic, ids) {
        has_ring_among(traffic, found, ids) or every id in ids { not seen.has(id) }
      }
    }

    spec seen_before = seen
    spec found_before = found
    trail.clear()
    var next: WormId? = start
    while next is some(id) and not seen.has(id) {
      invariant every other: WormId {
        seen.has(other) == (seen_before.has(other) or trail.has(other))
      }

      invariant is_trail(traffic, trail)
      invariant if trail.last() is some(last) {
        trail[0] == start and leads_to(traffic, last, next)
      } else {
        next == start
      }

      seen.add(id)
      trail.push(id)
      next = obstacle_ahead(traffic, id)?.holder
    }

    if next is some(id) and trail.find(id) is some(at) { found.push(from_oldest(trail[at..])) }
    prove every ids: List<WormId> {
      if is_knot(traffic, ids) {
        has_ring_among(traffic, found, ids) or every id in ids { not seen.has(id) }
      }
    } by {
      if not has_ring_among(traffic, found_before, ids)
          and trail.find_where(id => ids.has(id)) is some(entry) {
        trail_stays_in_knot(traffic, trail, ids, entry)
        prove next is some(id) and ids.has(id) and trail.has(id)
        if next is some(id) and trail.find(id) is some(at) {
          trail_stays_in_knot(traffic, trail, ids, at)
          ring_is_knot(traffic, trail[at..], found[found.size - 1], ids)
        }
      }
    }
  }

  found
}

spec fn has_ring_among(traffic: Traffic, found: [List<WormId>], ids: [WormId]) -> Bool {
  any ring in found { is_knot(traffic, ring) and is_among(ring, ids) }
}

fn from_oldest(ring: [WormId]) -> List<WormId> {
  claim is_among(result, ring) and is_among(ring, result)

  at = ring.find_where(id => id == ring.min()) else 0
  ring[at..] + ring[..at]
}

// It's none if one of the worms will pull its tail clear before it has to stop.
fn circle_under(traffic: Traffic, ring: [WormId]) -> List<Lane>? {
  claim if is_knot(traffic, ring) { result is not none }

  var lanes = List<Lane>()
  for id in ring {
    obstacle = try obstacle_ahead(traffic, id)
    holder = traffic.worms[obstacle.holder]
    stop = holder.progress + (try obstacle_ahead(traffic, obstacle.holder)).gap
    from = try holder.route[..holder.nose()].find_last_where(lane => lane == obstacle.lane)
    if from < stop - holder.length { return none }
    lanes.extend(holder.route[from..stop])
  }

  lanes
}

// The worms that are in a tight knot, and all those that are queued behind them.
pub fn stuck_behind(traffic: Traffic, knots: [Knot]) -> Set<WormId> {
  proved require every knot in knots {
    if knot.is_tight { is_knot(traffic, knot.worms) }
  }

  claim block_each_other(traffic, result) and holds_jams(traffic, knots, result)

  var to_visit = knots.filter(knot => knot.is_tight).flat_map(knot => knot.worms)
  var stuck = Set.of(to_visit)
  prove every knot in knots {
    if knot.is_tight {
      every id in knot.worms { stuck.has(id) }
    }
  }

  prove block_each_other(traffic, stuck)
  if to_visit.is_empty() { return stuck }
  spec knotted = stuck

  var queues = Map<WormId, List<WormId>>()
  for id, _ in traffic.worms {
    invariant every blocker, queue in queues {
      every waiting in queue {
        traffic.worms.has(waiting) and traffic.blocker(waiting) == blocker
      }
    }

    invariant every waiting, _ in traffic.worms {
      if not _rest.has(waiting) and traffic.blocker(waiting) is some(blocker) {
        queues.get(blocker) is some(queue) and queue.has(waiting)
      }
    }

    if traffic.blocker(id) is some(blocker) { queues.get_or_insert(blocker, []).push(id) }
  }

  while to_visit.pop() is some(blocker) {
    invariant block_each_other(traffic, stuck)
    invariant every id in knotted { stuck.has(id) }
    invariant every id in to_visit { stuck.has(id) }
    invariant every id, _ in traffic.worms {
      if traffic.blocker(id) is some(other) and stuck.has(other) {
        stuck.has(id) or to_visit.has(other)
      }
    }

    queue = queues.get(blocker) else continue
    for at, id in queue {
      invariant block_each_other(traffic, stuck) and stuck.has(blocker)
      invariant every other in knotted { stuck.has(other) }
      invariant every other in to_visit { stuck.has(other) }
      invariant every k in 0..at { stuck.has(queue[k]) }
      invariant every waiting, _ in traffic.worms {
        if traffic.blocker(waiting) is some(other) and stuck.has(other) {
          stuck.has(waiting) or to_visit.has(other) or other == blocker
        }
      }

      if stuck.add(id) { to_visit.push(id) }
    }
  }

  stuck
}

pub spec fn block_each_other(traffic: Traffic, stuck: Set<WormId>) -> Bool {
  every id in stuck {
    traffic.worms.has(id) and traffic.blocker(id) is some(other) and stuck.has(other)
  }
}
