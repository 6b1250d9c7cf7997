// Slow, plain models of routes and detours, for tests to compare the real searches with. They share
// no code with those, so that one slip can't change both.
import ./grid { Junction, Lane }
import ./layout { Layout }
import ./samples { open_lanes }
import ./turns { Turn }
import ./worm { Worm }

// ## Routes

// The length of the shortest route, found slowly by trying every lane after every other.
pub fn fewest_links(layout: Layout, from: Junction, to: Junction) -> Int? {
  lanes = open_lanes(layout)
  var reached = lanes.filter(lane => lane.from == from and not lane.is_second), links = 1
  while not reached.any(lane => layout.grid.end_of(lane) == to) {
    further = lanes.filter(lane => reached.any(last => last == lane or layout.permits(last, lane)))
    if further.size == reached.size { return none }
    (reached, links) = (further, links + 1)
  }

  links
}

// For each lane's index, the junction that it ends at and the lanes that it may lead into.
pub fn onward_lanes(layout: Layout) -> List<(Junction, List<Size>)> {
  List.filled_by(layout.grid.lane_count(), index => {
    end = layout.grid.end_of(Lane.at(index))
    lanes = List.filled_by(8, k => Size(end * 8 + k))
    (end, lanes.filter(next => layout.permits(Lane.at(index), Lane.at(next))))
  })
}

// The same as fewest_links for each receiver, and quick enough for a large grid.
pub fn fewest_links_from(
  layout: Layout,
  onward: [(Junction, List<Size>)],
  from: Junction,
) -> List<Int?> {
  var front = layout.exits(from).map(lane => lane.index()), links = 1
  var is_seen = List.filled(onward.size, false)
  var fewest: List<Int?> = List.filled(layout.grid.junction_count(), none)
  while not front.is_empty() {
    for index in replace(edit front, []) {
      if fewest[onward[index].0] is none { fewest[onward[index].0] = links }
      for next in onward[index].1 {
        if not replace(edit is_seen[next], true) { front.push(next) }
      }
    }

    links += 1
  }

  fewest
}

// ## Detours

// Each segment lies through the junction that its lane leaves, and the last one is no exception.
fn lies_round_a_ban(layout: Layout, worm: Worm) -> Bool {
  for step in max(worm.tail(), 1)..worm.nose() {
    (from, to) = (worm.route[step - 1], worm.route[step])
    turn = Turn.all.first_where(it => it.from == from.heading and it.to == to.heading) else continue
    if layout.bans_at(to.from).has(turn) { return true }
  }

  false
}

// Whether a worm can keep to its route, from its tail to its receiver.
pub fn is_open_to(layout: Layout, worm: Worm) -> Bool {
  layout.is_open(worm.route[worm.tail()])
    and layout.permits_all(worm.route[worm.tail()..])
    and not lies_round_a_ban(layout, worm)
}

// The links in a shortest detour, found slowly by growing every route a lane at a time. Each lane
// is reached as soon as it can be, and never while the worm's own body is still in it.
pub fn fewest_links_left(layout: Layout, worm: Worm) -> Int? {
  if lies_round_a_ban(layout, worm) { return none }
  (lanes, gone) = (open_lanes(layout), worm.route[..worm.nose()])
  for step in worm.tail()..worm.nose() {
    if not lanes.has(gone[step]) { return none }
    if step > worm.tail() and not layout.permits(gone[step - 1], gone[step]) { return none }
  }

  receiver = layout.grid.end_of(worm.route[worm.route.size - 1])
  var routes: List<List<Lane>> = [gone], reached = Set<Lane>()
  for links in 0..=worm.route.size - gone.size + 8 {
    for route in replace(edit routes, []) {
      if route.last() is some(last) and layout.grid.end_of(last) == receiver { return links }
      for lane in lanes {
        is_permitted = if route.last() is some(last) {
          layout.permits(last, lane)
        } else {
          lane.from == worm.route[0].from and not lane.is_second
        }

        is_its_own = route[max(route.size - worm.length, 0)..].has(lane)
        if is_permitted and not is_its_own and reached.add(lane) { routes.push(route + [lane]) }
      }
    }
  }

  none
}
