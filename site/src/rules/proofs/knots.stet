// The lemmas behind the search for knots. None of this runs.
part of knots

// Any that were left out would make a knot by themselves, and that would have been found.
proof fn none_is_left_out(
  traffic: Traffic,
  knots: [Knot],
  stuck: Set<WormId>,
  ids: [WormId],
  left_out: List<WormId>,
) {
  require are_all_found(traffic, knots)
    and is_knot(traffic, ids)
    and holds_jams(traffic, knots, stuck)
  require every id in left_out { ids.has(id) and not stuck.has(id) }
  require every id in ids { stuck.has(id) or left_out.has(id) }
  claim left_out.is_empty()

  if not left_out.is_empty() {
    prove is_knot(traffic, left_out)
    prove every knot in knots {
      if knot.is_tight { knot.worms.size > 0 and not left_out.has(knot.worms[0]) }
    }
  }
}

// Worms that block each other are all among the stuck.
pub proof fn takes_in(traffic: Traffic, stuck: Set<WormId>, some_stuck: Set<WormId>) {
  require are_all_stuck(traffic, stuck) and block_each_other(traffic, some_stuck)
  claim every id in some_stuck { stuck.has(id) }

  spec ids = traffic.worms.keys().filter(id => some_stuck.has(id))
  prove every id in some_stuck { ids.has(id) }
  if not ids.is_empty() { prove is_knot(traffic, ids) }
}

// A worm can only move after an older one that's in its way, and the oldest of these has none.
pub proof fn stuck_worm_stays(before: Traffic, after: Traffic, stuck: Set<WormId>, id: WormId) {
  require block_each_other(before, stuck) and stuck.has(id)
  require every other, _ in before.worms { takes_its_turn(before, after, other) }
  decreases id
  claim not has_moved(before, after, id)

  if before.blocker(id) is some(other) and other < id {
    stuck_worm_stays(before, after, stuck, other)
  }
}

// The trail goes on from a worm that's blocked to the one that blocks it.
spec fn leads_to(traffic: Traffic, id: WormId, next: WormId?) -> Bool {
  if traffic.worms.has(id) and traffic.blocker(id) is some(holder) { next == holder } else { true }
}

spec fn is_trail(traffic: Traffic, trail: [WormId]) -> Bool {
  every k in 1..trail.size { leads_to(traffic, trail[k - 1], trail[k]) }
}

proof fn trail_stays_in_knot(traffic: Traffic, trail: [WormId], ids: [WormId], from: Size) {
  require is_trail(traffic, trail)
    and is_knot(traffic, ids)
    and from < trail.size
    and ids.has(trail[from])
  decreases trail.size - from
  claim every k in from..trail.size { ids.has(trail[k]) }

  if from + 1 < trail.size { trail_stays_in_knot(traffic, trail, ids, from + 1) }
}

proof fn ring_is_knot(traffic: Traffic, trail: [WormId], ring: [WormId], ids: [WormId]) {
  require trail.size > 0
    and is_trail(traffic, trail)
    and leads_to(traffic, trail[trail.size - 1], trail[0])
  require is_knot(traffic, ids)
    and is_among(trail, ids)
    and is_among(ring, trail)
    and is_among(trail, ring)
  claim is_knot(traffic, ring) and is_among(ring, ids)
}
