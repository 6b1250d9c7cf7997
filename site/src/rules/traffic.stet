// The worms on a layout, and who holds each lane. Other modules can only change a Traffic through
// these methods, so its claims hold whatever they do.
import ./detours { Scout, is_detour }
import ./fate { Fate, can_finish, is_way_clear }
import ./grid { Lane }
import ./layout { Layout }
import ./router { Router }
import ./worm { Worm }

pub type WormId = Size

// The lane is at position `step` in that worm's route.
data Hold { worm: WormId, step: Size }

// `worms` is in order from the oldest, and `holds` is indexed as the lanes are.
pub type Traffic {
  pub readonly layout: Layout,
  pub readonly worms: Map<WormId, Worm> = Map(),
  holds: List<Hold?>,
  next_id: WormId = 0,
}
  claim @holds.size == @layout.grid.lane_count()
  claim every id, _ in @worms { id < @next_id }
  claim every later in 0..@worms.size {
    every earlier in 0..later {
      @worms.entry_list()[earlier].key < @worms.entry_list()[later].key
    }
  }
  // From its tail to its receiver, every worm's way is permitted.
  claim every _, worm in @worms { is_way_clear(@layout, worm) }
  // A worm holds every lane beneath it.
  claim every id, worm in @worms {
    every step in worm.tail()..worm.nose() {
      @holds[worm.route[step].index()] == Hold { worm: id, step }
    }
  }
  // And no lane is held by a worm that isn't in it.
  claim every index in 0..@holds.size {
    if @holds[index] is some(hold) {
      @worms.get(hold.worm) is some(worm)
        and worm.tail() <= hold.step < worm.nose()
        and worm.route[hold.step].index() == index
    }
  }

pub fn Traffic.new(take layout: Layout) -> Traffic {
  claim identical(result.layout, old layout) and result.worms.is_empty()

  Traffic { holds: List.filled(layout.grid.lane_count(), none), layout }
}

pub fn Traffic.holder(self, lane: Lane) -> WormId? { (try @holds[lane.index()]).worm }

// The worm that's in this one's way, if there is one.
pub fn Traffic.blocker(self, id: WormId) -> WormId? {
  require @worms.has(id)
  claim never panics

  @holder(try @worms[id].wanted())
}

// Puts a worm in line at the start of a route. It's refused if the layout doesn't permit the route.
pub fn Traffic.send(edit self, take worm: Worm) -> WormId? {
  proved require worm.progress == 0
  claim (result is none) == not is_way_clear(@layout, old worm)
  claim if result is some(id) { not (old @worms).has(id) and @worms.get(id) == old worm }

  // It adds no other worm, and leaves the layout and the rest of the traffic alone.
  claim every id, _ in @worms { (old @worms).has(id) or result == id }
  claim @worms.size == (old @worms).size + (if result is none { 0 } else { 1 })
  claim only_adds_worms(old self, self)

  if not can_finish(@layout, worm) { return none }
  @worms[@next_id] = worm
  @next_id += 1
  @next_id - 1
}

// The worms that were there are as they were, and any others are younger.
pub spec fn only_adds_worms(before: Traffic, after: Traffic) -> Bool {
  identical(after.layout, before.layout)
    and (every id, worm in before.worms { after.worms.get(id) == worm })
    and (every id, _ in after.worms { before.worms.has(id) or id >= before.next_id })
    and after.next_id >= before.next_id
    and after.holds == before.holds
}

// No later worm can be mistaken for one that has gone.
pub spec fn reuses_no_id(before: Traffic, after: Traffic) -> Bool {
  after.next_id >= before.next_id
}

// Gives each worm a chance to move, the oldest first, and returns those that are now delivered.
pub fn Traffic.tick(edit self) -> List<Worm> {
  // No worm loses a segment, changes its route, goes back, or goes before its tail has arrived.
  claim every id, before in old @worms {
    if @worms.get(id) is some(after) {
      is_at_most_a_move_on(before, after)
    } else {
      before.progress + 1 >= before.route.size + before.length
    }
  }

  // It adds no worm, and returns just those that it takes off, which are all that have arrived.
  claim every id, worm in @worms { (old @worms).has(id) and not worm.is_delivered() }
  claim result.size == (old @worms).size - @worms.size
  claim every worm in result {
    worm.is_delivered()
      and any id, before in old @worms { not @worms.has(id) and is_at_most_a_move_on(before, worm) }
  }

  claim every id, before in old @worms {
    @worms.has(id) or any worm in result { is_at_most_a_move_on(before, worm) }
  }

  claim every id, _ in old @worms { takes_its_turn(old self, self, id) }

  // Unless every worm was blocked, one of them has moved.
  claim (every id, _ in old @worms { (old self).blocker(id) is not none })
    or any id, _ in old @worms { has_moved(old self, self, id) }
  claim identical(@layout, old @layout)

  @move_worms()
  @take_delivered()
}

// Of the worms that want one lane, all but the oldest wait. That one moves if the lane is free, and
// otherwise only if the worm in its way has moved first.
pub spec fn takes_its_turn(before: Traffic, after: Traffic, id: WormId) -> Bool {
  moved = has_moved(before, after, id)
  if not before.worms.has(id) {
    false
  } else if has_older_rival(before.worms, id) {
    not moved
  } else if before.blocker(id) is some(other) {
    not moved or (other < id and has_moved(before, after, other))
  } else {
    moved
  }
}

// If the lane that a worm wants is free, then it moves, or else an older one does.
pub proof fn free_lane_is_taken(before: Traffic, after: Traffic, id: WormId) {
  require before.worms.has(id) and before.blocker(id) is none
  require every other, _ in before.worms { takes_its_turn(before, after, other) }
  decreases id
  claim any other, _ in before.worms { other <= id and has_moved(before, after, other) }

  prove every other, worm in before.worms {
    if other < id and worm.wanted() == before.worms[id].wanted() {
      any mover, _ in before.worms { mover <= id and has_moved(before, after, mover) }
    }
  } by {
    free_lane_is_taken(before, after, other)
  }
}

// A worm that was delivered has moved too.
pub spec fn has_moved(before: Traffic, after: Traffic, id: WormId) -> Bool {
  after.worms.get(id)?.progress != before.worms.get(id)?.progress
}

// Ids are given out in order, so the lower one is the older.
spec fn has_older_rival(worms: Map<WormId, Worm>, id: WormId) -> Bool {
  worms.get(id)?.wanted() is some(lane)
    and any other, worm in worms { other < id and worm.wanted() == lane }
}

pub spec fn is_at_most_a_move_on(before: Worm, after: Worm) -> Bool {
  after.route == before.route
    and after.length == before.length
    and before.progress <= after.progress <= before.progress + 1
}

fn Traffic.move_worms(edit self) {
  claim @worms.keys() == (old @worms).keys()
  claim every id, before in old @worms {
    @worms.get(id) is some(after) and is_at_most_a_move_on(before, after)
  }

  claim every id, _ in old @worms { takes_its_turn(old self, self, id) }
  claim (every id, _ in old @worms { (old self).blocker(id) is not none })
    or any id, _ in old @worms { has_moved(old self, self, id) }
  claim identical(@layout, old @layout)

  // A lane can come free partway through a tick, after an older worm has had its chance. So only
  // the first to ask for a lane may have it.
  var asked_for = Set<Size>()
  ids = @worms.keys()
  spec var mover: Int? = none
  for at, id in ids {
    invariant @worms.keys() == ids
    invariant every k in 0..ids.size {
      @worms.get(ids[k]) is some(worm)
        and if k < at {
          is_at_most_a_move_on((old @worms)[ids[k]], worm)
        } else {
          worm == (old @worms)[ids[k]]
        }
    }

    invariant every k in 0..at {
      if (old @worms)[ids[k]].wanted() is some(lane) { asked_for.has(lane.index()) }
    }

    invariant every index in asked_for {
      any k in 0..at { (old @worms)[ids[k]].wanted()?.index() == index }
    }

    invariant every index in 0..@holds.size {
      if @holds[index] is not none and (old @holds)[index] is none { asked_for.has(index) }
    }

    invariant every index in 0..@holds.size {
      if (old @holds)[index] is some(hold) and @holds[index] != hold {
        has_moved(old self, self, hold.worm)
      }
    }

    invariant every k in 0..at { takes_its_turn(old self, self, ids[k]) }
    invariant if mover is some(k) {
      0 <= k < at and has_moved(old self, self, ids[k])
    } else {
      (every index in asked_for { 0 <= index < @holds.size and (old @holds)[index] is not none })
        and every k in 0..at { (old self).blocker(ids[k]) is not none }
    }

    spec earlier = self
    prove every other, _ in old @worms {
      if has_moved(old self, self, other) { other < id }
    }

    prove has_older_rival(old @worms, id)
      == (@worms[id].wanted() is some(lane) and asked_for.has(lane.index()))
    spec mover = if mover is none and (old self).blocker(id) is none { at } else { mover }
    if @worms[id].wanted() is some(lane) and not asked_for.add(lane.index()) {
      @worms[id].wait()
    } else {
      @advance(id)
    }

    prove every other, _ in old @worms {
      other == id or has_moved(old self, self, other) == has_moved(old self, earlier, other)
    }

    prove takes_its_turn(old self, self, id)
  }
}

fn Traffic.take_delivered(edit self) -> List<Worm> {
  claim every id, worm in old @worms {
    @worms.get(id) == (if worm.is_delivered() { none } else { some(worm) })
  }

  claim every id, _ in @worms { (old @worms).has(id) }
  claim result.size == (old @worms).size - @worms.size
  claim every worm in result {
    worm.is_delivered() and any _, other in old @worms { other == worm }
  }

  claim every _, worm in old @worms {
    if worm.is_delivered() { result.has(worm) }
  }

  claim identical(@layout, old @layout)

  delivered = @worms.filter_map((_, worm) => if worm.is_delivered() { worm } else { none })
  @worms.retain((_, worm) => not worm.is_delivered())
  delivered
}

fn Traffic.advance(edit self, id: WormId) {
  proved require @worms.has(id)

  // A worm moves unless the lane that it wants is held.
  claim @worms.get(id) is some(worm)
    and is_at_most_a_move_on((old @worms)[id], worm)
    and (worm.progress > (old @worms)[id].progress) == ((old self).blocker(id) is none)
  claim every other, worm in old @worms { other == id or @worms.get(other) == worm }
  claim (old self).blocker(id) is none or @holds == old @holds
  claim @worms.keys() == (old @worms).keys()
  claim every index in 0..@holds.size {
    if @holds[index] is not none and (old @holds)[index] is none {
      (old @worms)[id].wanted()?.index() == index
    }
  }

  claim identical(@layout, old @layout)

  if @blocker(id) is not none { return @worms[id].wait() }
  edit worm = @worms[id]
  if worm.wanted() is some(lane) {
    @holds[lane.index()] = Hold { worm: id, step: worm.progress }
  }

  tail = worm.tail()
  worm.crawl()
  if worm.tail() > tail { @holds[worm.route[tail].index()] = none }
}

// Takes whole worms off the grid, and frees their lanes.
pub fn Traffic.take_off(edit self, ids: Set<WormId>) -> List<Worm> {
  claim every id, worm in old @worms {
    if ids.has(id) { not @worms.has(id) } else { @worms.get(id) == worm }
  }

  claim every id, _ in @worms { (old @worms).has(id) }
  claim are_those_gone(result, old @worms, @worms)
  claim identical(@layout, old @layout)

  gone = @worms.filter_map((id, worm) => if ids.has(id) { worm } else { none })
  @worms.retain((id, _) => not ids.has(id))
  for edit slot in @holds {
    if slot is some(hold) and ids.has(hold.worm) { slot = none }
  }

  gone
}

spec fn are_those_gone(gone: [Worm], before: Map<WormId, Worm>, after: Map<WormId, Worm>) -> Bool {
  (every id, worm in before { after.has(id) or gone.has(worm) }) and every worm in gone {
    any id, other in before { other == worm and not after.has(id) }
  }
}

// What a change of layout did to the worms whose way it closed.
pub data Upset { detoured: List<WormId>, dissolved: List<Worm> }

// Changes the layout under the worms to the router's, and gives each its fate.
pub fn Traffic.lay_out(edit self, router: Router) -> Upset {
  require router.moves.layout.grid == @layout.grid
  claim identical(@layout, router.moves.layout)
  claim only_closed_ways_change(old self, self)
  claim are_those_gone(result.dissolved, old @worms, @worms)
  claim every id: WormId {
    result.detoured.has(id) == (@worms.has(id) and not is_way_clear(@layout, (old @worms)[id]))
  }

  layout = router.moves.layout
  var scout = Scout(layout), detours = Map<WormId, Worm>(), dissolving = Set<WormId>()
  for id, worm in @worms {
    invariant every seen, other in @worms {
      (dissolving.has(seen) or detours.has(seen))
        == (not _rest.has(seen) and not is_way_clear(layout, other))
    }

    invariant every seen, detour in detours {
      not dissolving.has(seen)
        and @worms.get(seen) is some(other)
        and is_detour(layout.grid, other, detour)
        and is_way_clear(layout, detour)
    }

    match Fate.of(worm, router, edit scout) {
      :untouched => {}
      :detours(detour) => detours[id] = detour
      :dissolves => dissolving.add(id)
    }
  }

  dissolved = @take_off(dissolving)
  @layout = layout
  spec spared = @worms
  for id, detour in detours {
    invariant @worms.keys() == spared.keys()
    invariant every other, worm in spared {
      @worms.get(other)
        == (if detours.has(other) and not _rest.has(other) { detours[other] } else { worm })
    }

    @worms[id] = detour
  }

  Upset { detoured: detours.keys(), dissolved }
}

// A worm whose way is still open is exactly as it was, and any other that stays is on a detour.
// Each keeps its id, which is its age.
pub spec fn only_closed_ways_change(before: Traffic, after: Traffic) -> Bool {
  (every id, _ in after.worms { before.worms.has(id) }) and every id, worm in before.worms {
    if is_way_clear(after.layout, worm) {
      after.worms.get(id) == worm
    } else if after.worms.get(id) is some(detour) {
      is_detour(after.layout.grid, worm, detour)
    }
  }
}
