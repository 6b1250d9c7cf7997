// Small puzzles, each of which teaches one thing about knots.
import ./grid { Grid, Seam, Side }
import ./layout { Layout }
import ./reach { Reach }
import ./schemes { Scheme }
import ./survey { Survey }
import ./turns { Turn }

pub table Puzzle  | title: Str        | width: Side | height: Side | task: Str {
  one_each_way    | "One each way"    | 8           | 6            | "The seams are cut, so only turns can make a circle. Two bans are enough."
  loophole        | "The loophole"    | 8           | 6            | "Ban a right turn and a left turn, so that worms can still knot."
  round_the_world | "Round the world" | 8           | 6            | "These worms can knot without turning at all. Stop them, and keep every link."
  ragged_edge     | "A ragged edge"   | 5           | 4            | "There's nothing special about the seams. Click on links to cut the world open somewhere else."
  scissors        | "Scissors only"   | 4           | 3            | "Every turn stays allowed. What shape of network has no circles in it?"
  local_laws      | "Local laws"      | 3           | 3            | "Click on a junction to ban turns there alone. There are four blocks, and two ways round each."
}

pub fn Puzzle.start(self) -> Layout {
  var layout = Layout(Grid { width: @width, height: @height })
  match self {
    :one_each_way | :loophole | :local_laws => {
      for seam in Seam.all { layout.cut_seam(seam, true) }
    }
    :round_the_world | :ragged_edge => Scheme.across_first.apply(edit layout)
    :scissors => {}
  }

  layout
}

pub data Goal { label: Text, is_met: Bool }

pub fn Puzzle.goals(self, layout: Layout, survey: Survey) -> List<Goal> {
  knot_free = Goal {
    label: "Knot-free, with every trip possible",
    is_met: survey.is_knot_free() and Reach.of(layout).stranded is none,
  }

  no_cuts = Goal { label: "No links cut", is_met: layout.count_cuts() == 0 }
  one_lane = Goal { label: "No second lanes", is_met: not layout.has_second_lanes() }
  match self {
    :one_each_way => [knot_free, one_of_each_hand(layout), only_seams_cut(layout)]
    :loophole => [
      Goal { label: "Can knot", is_met: not survey.is_knot_free() },
      one_of_each_hand(layout),
      only_seams_cut(layout),
    ]
    :round_the_world => [knot_free, no_cuts]
    :ragged_edge => [knot_free, one_lane, few_cuts_off_the_seams(layout, 9)]
    :scissors => [knot_free, one_lane, few_bans(layout, 0)]
    :local_laws => [knot_free, few_bans(layout, 8), only_seams_cut(layout)]
  }
}

fn one_of_each_hand(layout: Layout) -> Goal {
  banned = Turn.all.filter(turn => layout.count_bans(turn) > 0)
  is_met = banned.size == 2
    and banned.count(turn => turn.is_clockwise()) == 1
    and banned.all(turn => layout.common_bans().has(turn))
  Goal { label: "One right and one left turn banned everywhere", is_met }
}

fn cuts_on_seams(layout: Layout) -> Int {
  Seam.all.sum(seam => layout.grid.links_across(seam).count(link => layout.is_cut(link)))
}

fn only_seams_cut(layout: Layout) -> Goal {
  is_met =
    Seam.all.all(seam => layout.is_seam_cut(seam)) and layout.count_cuts() == cuts_on_seams(layout)
  Goal { label: "The seams cut, and nothing else", is_met }
}

fn few_cuts_off_the_seams(layout: Layout, most: Int) -> Goal {
  count = layout.count_cuts()
  Goal {
    label: "At most {most} cuts, none at a seam ({count} so far)",
    is_met: count <= most and cuts_on_seams(layout) == 0,
  }
}

// A turn that's banned at two junctions counts as two bans.
fn few_bans(layout: Layout, most: Int) -> Goal {
  count = Turn.all.sum(turn => layout.count_bans(turn))
  Goal {
    label: if most == 0 {
      "No turns banned"
    } else {
      "At most {most} bans in all ({count} so far)"
    },
    is_met: count <= most,
  }
}
