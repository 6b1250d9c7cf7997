import ./samples { Change, junction_in, layout_of, medium }

// It turns south at column 4, row 2, and has just given up the lane that leads south from there. It
// holds the next two, and its head is about to turn east at column 4, row 5.
fn turning_twice() -> Worm {
  from = junction_in(medium, 3, 2)
  var worm = Worm(samples.walk(medium, from, [:east, :south, :south, :south, :east, :east]), 2)
  for _ in 0..4 { worm.crawl() }
  worm
}

fn fate_after(changes: [Change]) -> Fate {
  layout = layout_of(medium, changes)
  var scout = Scout(layout)
  Fate.of(turning_twice(), Router(layout), edit scout)
}

test "a worm is untouched by a change behind it, dissolves on one beneath, and goes round one ahead" {
  expect fate_after([:cut(4, 2, :south), :ban_at(4, 2, :east_south)]) == :untouched
  expect fate_after([:cut(4, each(3, 4), :south)]) == :dissolves
  expect fate_after([each(Change.cut(4, 5, :east), Change.ban_at(4, 5, :south_east))])
    is :detours(_)
}

test "a change behind a moving worm counts just if its tail is still drawn on what was closed" {
  overhang = Overhang { is_round_turn: each(false, true), is_over_middle: each(false, true) }
  (change, is_drawn_on) = each(
    (Change.ban_at(4, 2, :east_south), overhang.is_round_turn),
    (Change.cut(4, 2, :south), overhang.is_over_middle),
    (Change.cut(3, 2, :east), false),
  )
  var worm = turning_twice()
  layout = layout_of(medium, [change])
  expect is_clear_behind(layout, worm, _ => overhang) == not is_drawn_on

  worm.wait()
  expect is_clear_behind(layout, worm, _ => overhang)
}
