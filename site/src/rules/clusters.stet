// Gathers the lanes into clusters, in which each lane leads to all the others. The lanes of a
// cluster reach the same junctions, and the moves between clusters never go round in a circle. The
// search is Gabow's, from "Path-Based Depth-First Search for Strong and Biconnected Components".
import ./grid { Heading, LaneIndex }
import ./layout { Layout }
import ./moves { Moves }
import ./routes { leads_to }

// A move from one cluster to another.
pub data Step { from: LaneIndex, to: LaneIndex }

// A cluster goes by the index of one of its lanes, and `leaders` has that for each lane. A step
// into a cluster comes after all the steps out of it.
pub data Clusters { leaders: List<LaneIndex>, steps: List<Step> }

pub fn Clusters.of(moves: Moves) -> Clusters {
  claim are_leaders(moves.layout, result.leaders)
  claim every step in result.steps { leads_to(moves.layout, step.from, step.to) }

  (leaders, order) = gather(moves)
  var steps = List<Step>()
  for index in order {
    for heading in Heading.all {
      next = moves.next(index, heading) else continue
      if leaders[next] != leaders[index] {
        steps.push(Step { from: leaders[index], to: leaders[next] })
      }
    }
  }

  Clusters { leaders, steps }
}

pub spec fn are_leaders(layout: Layout, leaders: [LaneIndex]) -> Bool {
  leaders.size == layout.grid.lane_count() and every index in 0..leaders.size {
    leads_to(layout, index, leaders[index]) and leads_to(layout, leaders[index], index)
  }
}

type Progress = unseen | open(place: Size) | closed

// A cluster that may still grow. Its lanes start at this place among the open ones, and the lanes
// that it has yet to try start at `first_try`.
data Draft { leader: LaneIndex, first_lane: Size, first_try: Size }

// Returns each lane's leader, and the lanes in the order that their clusters were closed. Each
// draft on the path leads to the next, so a move back into one joins it to all that follow.
fn gather(moves: Moves) -> (List<LaneIndex>, List<LaneIndex>) {
  claim are_leaders(moves.layout, result.0)

  var leaders = List.filled_by(moves.lane_count(), index => LaneIndex(index))
  var progress = List.filled(moves.lane_count(), Progress.unseen), order = List<LaneIndex>()
  var path = List<Draft>(), open = List<LaneIndex>(), to_try = copy leaders
  loop {
    invariant are_leaders(moves.layout, leaders)
    invariant is_search(moves.layout, path, open, to_try)
    invariant every index in 0..progress.size {
      if progress[index] is :open(place) { open.get(place) == index }
    }

    if path.last() is some(draft) and draft.first_try == to_try.size {
      for at in draft.first_lane..open.size {
        invariant every index in 0..progress.size {
          if progress[index] is :open(place) {
            open.get(place) == index and not draft.first_lane <= place < at
          }
        }

        (leaders[open[at]], progress[open[at]]) = (draft.leader, :closed)
        order.push(open[at])
      }

      open.truncate(draft.first_lane)
      _ = path.pop()
      continue
    }

    index = to_try.pop() else return (leaders, order)
    match progress[index] {
      :unseen => {
        progress[index] = :open(open.size)
        path.push(Draft { leader: index, first_lane: open.size, first_try: to_try.size })
        open.push(index)
        for heading in Heading.all {
          if moves.next(index, heading) is some(next) { to_try.push(next) }
        }
      }
      :open(place) => while path[path.size - 1].first_lane > place {
        invariant is_search(moves.layout, path, open, to_try)
        invariant path.size > 0 and leads_to(moves.layout, path[path.size - 1].leader, index)

        _ = path.pop()
      }
      :closed => {}
    }
  }
}

// The drafts share out the open lanes and the lanes to try. A draft's leader leads to its share of
// both, and every open lane up to the end of that share leads back to it.
spec fn is_search(layout: Layout, path: [Draft], open: [LaneIndex], to_try: [LaneIndex]) -> Bool {
  (if path.is_empty() { open.is_empty() } else { path[0].first_lane == 0 })
    and every k in 0..path.size {
      draft = path[k]
      (next_lane, next_try) = if k + 1 < path.size {
        (path[k + 1].first_lane, path[k + 1].first_try)
      } else {
        (open.size, to_try.size)
      }

      draft.first_lane < next_lane <= open.size
        and draft.first_try <= next_try <= to_try.size
        and open[draft.first_lane] == draft.leader
        and (every at in 0..next_lane { leads_to(layout, open[at], draft.leader) })
        and (every at in draft.first_lane..next_lane { leads_to(layout, draft.leader, open[at]) })
        and every at in draft.first_try..next_try { leads_to(layout, draft.leader, to_try[at]) }
    }
}
