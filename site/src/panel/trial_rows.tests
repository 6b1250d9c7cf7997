import ../rules/samples { Change, both_doubled, layout_of, small }
import ../rules/trial { trial_of }

fn words_for(changes: [Change]) -> Text {
  seams_and_cuts(layout_of(small, changes, scheme: :across_first))
}

test "a row gives each seam's state, and counts the cuts that aren't part of a whole seam" {
  expect words_for(both_doubled) == "second lanes at both seams, no cuts"
  expect words_for([:cut(12, 3, :east), :cut(4, 4, :south)]) == "plain seams, 2 cuts"
  expect words_for([:cut_seam(:top), :double(:side), :cut(12, 3, :east)])
    == "top seam cut, second lanes at side seam, 1 other cut"
}

test "bans that follow no scheme are called the student's own" {
  layout = layout_of(small, [:ban_at(6, 1, :east_south)])
  expect Summary.of(Row { number: 1, trial: trial_of(layout, :nearby) }).bans == "Own bans"
}

test "a layout that knots at the first load has no delay, and carries under 1%" {
  set_time_limit(2m)
  summary = Summary.of(Row { number: 1, trial: trial_of(Layout(samples.vast), :hot_spot) })
  expect [summary.delay, summary.carries, summary.remark] == ["–", "under 1%", "Knotted at 1%"]
}
