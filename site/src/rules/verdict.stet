// Decides whether a layout's permitted moves could form a circle of waiting. Either answer comes
// with its evidence: the circle itself, or a height for each lane that every move goes down from.
import ./grid { Heading, Lane }
import ./layout { Layout, is_path }

// `heights` is indexed as the lanes are.
pub type Verdict = knot_free(heights: List<Size>) | circle(lanes: List<Lane>)

// Each lane leads into the next, and the last leads back into the first.
pub fn is_circle(layout: Layout, lanes: [Lane]) -> Bool {
  claim result
    == (lanes.size > 0
      and is_path(layout, lanes)
      and layout.permits(lanes[lanes.size - 1], lanes[0]))

  last = lanes.last() else return false
  layout.permits_all(lanes) and layout.permits(last, lanes[0])
}

pub spec fn is_downhill(layout: Layout, heights: [Size]) -> Bool {
  heights.size == layout.grid.lane_count() and every from: Lane {
    every to: Lane {
      if layout.permits(from, to) { heights[to.index()] < heights[from.index()] }
    }
  }
}

pub fn judge(layout: Layout) -> Verdict {
  claim terminates
  claim if result is :circle(lanes) { is_circle(layout, lanes) }
  claim if result is :knot_free(heights) { is_downhill(layout, heights) }
  claim every lanes: List<Lane> {
    if result is :knot_free(_) { not is_circle(layout, lanes) }
  } by {
    if result is :knot_free(heights) { downhill_has_no_circle(layout, heights, lanes) }
  }

  count = layout.grid.lane_count()
  var heights: List<Size> = List.filled(count, 0), was_entered = List.filled(count, false)
  for index in 0..count {
    invariant every done in 0..index { heights[done] > 0 }

    if heights[index] > 0 { continue }
    if explore(layout, Lane.at(index), edit heights, edit was_entered) is some(lanes) {
      return :circle(lanes)
    }
  }

  :knot_free(heights)
}

// A height of 0 means that the lane hasn't been given one yet.
spec fn is_downhill_so_far(layout: Layout, heights: [Size]) -> Bool {
  heights.size == layout.grid.lane_count() and every from: Lane {
    every to: Lane {
      if layout.permits(from, to) and heights[from.index()] > 0 {
        0 < heights[to.index()] < heights[from.index()]
      }
    }
  }
}

// A lane that has been entered either has its height, or is still on the search's path.
spec fn are_accounted_for(was_entered: [Bool], heights: [Size], path: [Lane]) -> Bool {
  was_entered.size == heights.size and every index in 0..heights.size {
    if was_entered[index] {
      heights[index] > 0 or any lane in path { lane.index() == index }
    }
  }
}

// A depth-first search. It gives a height to every lane that `start` leads to, unless it comes back
// to a lane that's on its own path, and then it returns that circle.
fn explore(
  layout: Layout,
  start: Lane,
  edit heights: List<Size>,
  edit was_entered: List<Bool>,
) -> List<Lane>? {
  proved require layout.grid.has(start.from) and is_downhill_so_far(layout, heights)
  proved require are_accounted_for(was_entered, heights, [])
  claim terminates
  claim if result is none { are_accounted_for(was_entered, heights, []) }
  claim if result is some(lanes) { is_circle(layout, lanes) }
  claim is_downhill_so_far(layout, heights)
  claim every index in 0..heights.size {
    if (old heights)[index] > 0 { heights[index] > 0 }
  }

  claim if result is none { heights[start.index()] > 0 }

  var path: List<Lane> = [start]
  was_entered[start.index()] = true
  while path.size > 0 {
    invariant is_downhill_so_far(layout, heights) and is_path(layout, path)

    invariant if path.size == 0 { heights[start.index()] > 0 } else { path[0] == start }

    invariant are_accounted_for(was_entered, heights, path)

    // Each step either enters a lane for the first time, or goes back from one.
    decreases (was_entered.count(it => not it), path.size)

    lane = path[path.size - 1]
    match look_ahead(layout, lane, heights) {
      :settled(height) => {
        if heights[lane.index()] == 0 { heights[lane.index()] = height }
        _ = path.pop()
      }
      :unsettled(next) => {
        if was_entered[next.index()] and path.find(next) is some(at) { return path[at..] }
        was_entered[next.index()] = true
        path.push(next)
      }
    }
  }

  none
}

type Outlook = settled(height: Size) | unsettled(next: Lane)

// Finds a height that's above all the lanes that this one leads into, or else one of those lanes
// that has no height yet.
fn look_ahead(layout: Layout, lane: Lane, heights: [Size]) -> Outlook {
  proved require heights.size == layout.grid.lane_count()
  claim if result is :unsettled(next) { layout.permits(lane, next) and heights[next.index()] == 0 }
  claim if result is :settled(height) {
    height > 0 and every to: Lane {
      if layout.permits(lane, to) { 0 < heights[to.index()] < height }
    }
  }

  var highest: Size = 0
  for heading in Heading.all {
    next = layout.next(lane, heading) else continue
    if heights[next.index()] == 0 { return :unsettled(next) }
    highest = max(highest, heights[next.index()])
  }

  :settled(highest + 1)
}

// A layout that has such heights has no circle, since no path can go downhill back to its start.
pub proof fn downhill_has_no_circle(layout: Layout, heights: [Size], lanes: [Lane]) {
  require is_downhill(layout, heights)
  claim not is_circle(layout, lanes)

  if lanes.size > 0 and is_path(layout, lanes) and layout.is_open(lanes[0]) {
    path_descends(layout, heights, lanes, lanes.size - 1)
  }
}

proof fn path_descends(layout: Layout, heights: [Size], lanes: [Lane], at: Size) {
  require is_downhill(layout, heights) and is_path(layout, lanes) and at < lanes.size
  require layout.is_open(lanes[0])
  claim layout.is_open(lanes[at]) and heights[lanes[at].index()] <= heights[lanes[0].index()]

  if at > 0 { path_descends(layout, heights, lanes, at - 1) }
}
