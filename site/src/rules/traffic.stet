// The worms on a layout, and who holds each lane. Other modules can only change a Traffic through
// these methods, so its claims hold whatever they do.
import ./grid { Lane }
import ./layout { Layout }
import ./worm { Worm }

pub type WormId = Size

// The lane is at position `step` in that worm's route.
data Hold { worm: WormId, step: Size }

// `worms` is in order from the oldest, and `holds` is indexed as the lanes are.
pub type Traffic {
  pub readonly layout: Layout,
  pub readonly worms: Map<WormId, Worm> = Map(),
  holds: List<Hold?>,
  next_id: WormId = 0,
}
  claim @holds.size == @layout.grid.lane_count()
  claim every id, _ in @worms { id < @next_id }
  // From its tail to its receiver, every worm's way is permitted.
  claim every _, worm in @worms { is_way_clear(@layout, worm) }
  // A worm holds every lane beneath it.
  claim every id, worm in @worms {
    every step in worm.tail()..worm.nose() {
      @holds[worm.route[step].index()] == Hold { worm: id, step }
    }
  }
  // And no lane is held by a worm that isn't in it.
  claim every index in 0..@holds.size {
    if @holds[index] is some(hold) {
      @worms.get(hold.worm) is some(worm)
        and worm.tail() <= hold.step < worm.nose()
        and worm.route[hold.step].index() == index
    }
  }

pub spec fn is_way_clear(layout: Layout, worm: Worm) -> Bool {
  (every step in worm.tail()..worm.route.size { layout.is_open(worm.route[step]) })
    and every step in worm.tail() + 1..worm.route.size {
      layout.permits(worm.route[step - 1], worm.route[step])
    }
}

fn can_finish(layout: Layout, worm: Worm) -> Bool {
  claim result == is_way_clear(layout, worm)

  for step in worm.tail()..worm.route.size {
    if not layout.is_open(worm.route[step]) { return false }
    if step > worm.tail() and not layout.permits(worm.route[step - 1], worm.route[step]) {
      return false
    }
  }

  true
}

pub fn Traffic.new(take layout: Layout) -> Traffic {
  Traffic { holds: List.filled(layout.grid.lane_count(), none), layout }
}

pub fn Traffic.holder(self, lane: Lane) -> WormId? { (try @holds[lane.index()]).worm }

// The worm that's in this one's way, if there is one.
pub fn Traffic.blocker(self, id: WormId) -> WormId? {
  require @worms.has(id)
  claim never panics

  @holder(try @worms[id].wanted())
}

// Puts a worm in line at the start of a route. It's refused if the layout doesn't permit the route.
pub fn Traffic.send(edit self, take worm: Worm) -> WormId? {
  proved require worm.progress == 0
  claim (result is none) == not is_way_clear(@layout, old worm)
  claim if result is some(id) { not (old @worms).has(id) and @worms.get(id) == old worm }
  claim every id, other in old @worms { @worms.get(id) == other }

  if not can_finish(@layout, worm) { return none }
  @worms[@next_id] = worm
  @next_id += 1
  @next_id - 1
}

// Gives each worm a chance to move, the oldest first, and returns those that are now delivered.
pub fn Traffic.tick(edit self) -> List<Worm> {
  // No worm loses a segment, changes its route, goes back, or goes before its tail has arrived.
  claim every id, before in old @worms {
    if @worms.get(id) is some(after) {
      is_at_most_a_move_on(before, after)
    } else {
      before.progress + 1 >= before.route.size + before.length
    }
  }

  // Unless every worm was blocked, one of them has moved.
  claim (every id, _ in old @worms { (old self).blocker(id) is not none })
    or any id, before in old @worms { @worms.get(id)?.progress != before.progress }
  claim identical(@layout, old @layout)

  // A lane can come free partway through a tick, after an older worm has had its chance. So only
  // the first to ask for a lane may have it.
  var asked_for = Set<Size>()
  ids = @worms.keys()
  spec var mover: Int? = none
  for at, id in ids {
    invariant if mover is some(k) {
      0 <= k < at
        and @worms.get(ids[k]) is some(worm)
        and worm.progress > (old @worms)[ids[k]].progress
    } else {
      @holds == old @holds and every k in 0..at { (old self).blocker(ids[k]) is not none }
    }

    invariant every k in 0..ids.size {
      @worms.get(ids[k]) is some(worm)
        and if k < at {
          is_at_most_a_move_on((old @worms)[ids[k]], worm)
        } else {
          worm == (old @worms)[ids[k]]
        }
    }

    spec mover = if @blocker(id) is none { at } else { mover }
    if @worms[id].wanted() is some(lane) and not asked_for.add(lane.index()) {
      @worms[id].wait()
    } else {
      @advance(id)
    }
  }

  delivered = @worms.filter_map((_, worm) => if worm.is_delivered() { worm } else { none })
  @worms.retain((_, worm) => not worm.is_delivered())
  delivered
}

spec fn is_at_most_a_move_on(before: Worm, after: Worm) -> Bool {
  after.route == before.route
    and after.length == before.length
    and before.progress <= after.progress <= before.progress + 1
}

fn Traffic.advance(edit self, id: WormId) {
  proved require @worms.has(id)

  // A worm moves unless the lane that it wants is held.
  claim @worms.get(id) is some(worm)
    and is_at_most_a_move_on((old @worms)[id], worm)
    and (worm.progress > (old @worms)[id].progress) == ((old self).blocker(id) is none)
  claim every other, worm in old @worms { other == id or @worms.get(other) == worm }
  claim (old self).blocker(id) is none or @holds == old @holds
  claim identical(@layout, old @layout)

  if @blocker(id) is not none { return @worms[id].wait() }
  edit worm = @worms[id]
  if worm.wanted() is some(lane) {
    @holds[lane.index()] = Hold { worm: id, step: worm.progress }
  }

  tail = worm.tail()
  worm.crawl()
  if worm.tail() > tail { @holds[worm.route[tail].index()] = none }
}

// Takes whole worms off the grid, and frees their lanes.
pub fn Traffic.recall(edit self, ids: Set<WormId>) -> List<Worm> {
  claim every id, worm in old @worms {
    if ids.has(id) { not @worms.has(id) } else { @worms.get(id) == worm }
  }

  claim every id, _ in @worms { (old @worms).has(id) }
  claim identical(@layout, old @layout)

  recalled = @worms.filter_map((id, worm) => if ids.has(id) { worm } else { none })
  @worms.retain((id, _) => not ids.has(id))
  for edit slot in @holds {
    if slot is some(hold) and ids.has(hold.worm) { slot = none }
  }

  recalled
}

// Changes the layout under the worms, and recalls just those whose way it closes.
pub fn Traffic.lay_out(edit self, take layout: Layout) -> List<Worm> {
  require layout.grid == @layout.grid
  claim identical(@layout, old layout)
  claim every id, worm in old @worms { @worms.has(id) == is_way_clear(@layout, worm) }

  var stranded = Set<WormId>()
  for id, worm in @worms {
    invariant every seen, other in @worms {
      stranded.has(seen) == (not _rest.has(seen) and not is_way_clear(layout, other))
    }

    if not can_finish(layout, worm) { stranded.add(id) }
  }

  recalled = @recall(stranded)
  @layout = layout
  recalled
}
