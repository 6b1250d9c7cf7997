import ./grid { Heading }
import ./samples { junction_in, layout_of, medium, small }

// What the student can choose for a whole grid.
data Rules { scheme: Scheme, turns: List<(Turn, Bool)>, cut: List<Seam>, doubled: List<Seam> }

fn Rules.on(self, grid: Grid) -> Layout {
  var layout = layout_of(grid, [], scheme: @scheme)
  for (turn, is_banned) in @turns { layout.ban_everywhere(turn, is_banned) }
  for seam in @cut { layout.cut_seam(seam, true) }
  for seam in @doubled { layout.double(seam, true) }
  layout
}

// One junction, with a turn and a link that are the other way from the rules.
data Exception { column: u8, row: u8, turn: Turn, heading: Heading }

fn Exception.apply(self, edit layout: Layout) {
  junction = junction_in(layout.grid, @column, @row)
  link = layout.grid.link(junction, @heading)
  layout.ban_at(junction, @turn, not layout.bans_at(junction).has(@turn))
  layout.cut(link, not layout.is_cut(link))
}

test "another grid gets all the rules, and none of the exceptions" (
  rules: Rules,
  exceptions: [Exception?; 3],
) {
  for (from, to) in [(small, medium), (medium, small)] {
    var layout = rules.on(from)
    for exception in exceptions {
      if exception is some(made) { made.apply(edit layout) }
    }

    expect carried_over(layout, to) == rules.on(to)
  }
}
