// The lemmas behind a tick's claims. `ready` is the traffic once the new messages have been sent.
part of network

proof fn one_moves(before: Traffic, ready: Traffic, after: Traffic, stuck: Set<WormId>) {
  require are_all_stuck(before, stuck) and stuck.is_empty() and not before.worms.is_empty()
  require only_adds_worms(before, ready)
  require every id, _ in ready.worms { takes_its_turn(ready, after, id) }
  claim any id, _ in before.worms { has_moved(before, after, id) }

  spec ids = before.worms.keys()

  // If every worm were blocked, they would all be one knot, and so be stuck.
  if knots.is_knot(before, ids) { prove stuck.has(ids[0]) }

  prove any id in ids { before.blocker(id) is none }
  if ids.first_where(id => before.blocker(id) is none) is some(id) {
    traffic.free_lane_is_taken(ready, after, id)
  }
}

proof fn newcomers_change_no_turn(before: Traffic, ready: Traffic, after: Traffic) {
  require only_adds_worms(before, ready)
  require every id, _ in ready.worms { takes_its_turn(ready, after, id) }
  claim every id, _ in before.worms { takes_its_turn(before, after, id) }
}

proof fn stuck_worms_stay(before: Traffic, ready: Traffic, after: Traffic, stuck: Set<WormId>) {
  require knots.block_each_other(before, stuck) and only_adds_worms(before, ready)
  require every id, _ in ready.worms { takes_its_turn(ready, after, id) }
  require every id, worm in ready.worms {
    if after.worms.get(id) is some(later) { is_at_most_a_move_on(worm, later) }
  }

  claim knots.block_each_other(after, stuck)
    and every id in stuck { not has_moved(before, after, id) }

  prove knots.block_each_other(ready, stuck)
  prove every id in stuck { not has_moved(ready, after, id) } by {
    knots.stuck_worm_stays(ready, after, stuck, id)
  }

  prove every id in stuck {
    after.worms.has(id) and after.blocker(id) == ready.blocker(id)
  }
}
