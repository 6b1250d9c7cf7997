import ./samples { Change, both_cut, both_doubled, changed }

fn solves(puzzle: Puzzle, changes: [Change]) -> Bool {
  layout = changed(puzzle.start(), changes)
  puzzle.goals(layout, Survey.of(layout)).all(goal => goal.is_met)
}

test "no puzzle is solved at the start" { expect not solves(each(Puzzle.all), []) }

test "two bans solve either the first puzzle or the second" {
  (right, left) = (Turn.all[each(0..4)], Turn.all[each(4..8)])
  changes: List<Change> = [:ban_everywhere(right), :ban_everywhere(left)]
  expect solves(:one_each_way, changes) != solves(:loophole, changes)
  expect not solves(:loophole, changes[..1])
  expect not solves(:loophole, [:ban_everywhere(right), :ban_at(1, 1, left)])
}

test "round the world takes second lanes, and not cuts" {
  expect solves(:round_the_world, both_doubled)
  expect not solves(:round_the_world, [:double(:side), :cut_seam(:top)])
}

test "a ragged edge takes a cut in each row and each column" {
  rows: List<Change> = List.filled_by(4, k => :cut(u8(k + 1), u8(k + 1), :east))
  columns: List<Change> = List.filled_by(5, k => :cut(u8(k + 1), u8(k % 3 + 1), :south))
  expect solves(:ragged_edge, rows + columns)
  expect not solves(:ragged_edge, rows + columns[1..])
  expect not solves(:ragged_edge, both_cut)
}

test "scissors only takes a tree" {
  var comb = both_cut
  for column in 1..=3 {
    comb.extend([:cut(u8(column), 2, :east), :cut(u8(column), 3, :east)])
  }

  expect solves(:scissors, comb)
  expect not solves(:scissors, comb + [:cut(1, 1, :east)])
  expect not solves(:scissors, comb[..comb.size - 1])
}

test "local laws takes two bans for each block" {
  var west_first = List<Change>()
  for (column, row) in [(2, 1), (3, 1), (2, 2), (3, 2)] {
    west_first.extend([
      :ban_at(u8(column), u8(row), :north_west),
      :ban_at(u8(column), u8(row + 1), :south_west),
    ])
  }

  expect solves(:local_laws, west_first)
  expect not solves(:local_laws, [:ban_everywhere(:north_west), :ban_everywhere(:south_west)])
}

test "a puzzle isn't solved by a means that it rules out" {
  west_first: List<Change> = [:ban_everywhere(:north_west), :ban_everywhere(:south_west)]
  expect not solves(:one_each_way, west_first + [:ban_everywhere(:north_east)])
  expect not solves(:loophole, [
    :ban_everywhere(:east_south), :ban_everywhere(:south_east), :cut(1, 1, :east),
  ])
  expect not solves(:ragged_edge, both_doubled)
  expect not solves(:scissors, west_first + both_cut)
  expect not solves(:local_laws, [
    :cut(1, 2, :east), :cut(2, 2, :east), :cut(1, 3, :east), :cut(2, 3, :east),
  ])
}
