// The turning rules from the textbooks, for the student to start from.
import ./grid { Grid, Junction, Seam }
import ./layout { Layout }
import ./turns { Turn }

pub table Scheme | label: Str       | rule: Str {
  anything_goes  | "Anything goes"  | "No turn is banned."
  across_first   | "Across first"   | "A worm that's going north or south never turns."
  west_first     | "West first"     | "No worm turns to the west."
  north_last     | "North last"     | "A worm that's going north never turns."
  negative_first | "Negative first" | "A worm does all its going west and south before any going east or north."
  odd_even       | "Odd and even"   | "Even columns ban turning off the way east, and odd ones ban turning to the west."
}

table bans(scheme: Scheme, turn: Turn, is_even_column: Bool) -> Bool {
  :across_first   | :north_east or :north_west or :south_east or :south_west | _ => true
  :west_first     | :north_west or :south_west | _                               => true
  :north_last     | :north_east or :north_west | _                               => true
  :negative_first | :north_west or :east_south | _                               => true
  :odd_even       | :east_north or :east_south | true                            => true
  :odd_even       | :north_west or :south_west | false                           => true
  _               | _                          | _                               => false
}

fn is_in_even_column(grid: Grid, junction: Junction) -> Bool {
  grid.column_number(junction) % 2 == 0
}

// Replaces all of the layout's bans, and leaves its cuts and lanes as they are.
pub fn Scheme.apply(self, edit layout: Layout) {
  for junction in 0..layout.grid.junction_count() {
    is_even_column = is_in_even_column(layout.grid, junction)
    for turn in Turn.all {
      layout.ban_at(junction, turn, bans(self, turn, is_even_column))
    }
  }
}

pub fn Scheme.is_followed_by(self, layout: Layout) -> Bool {
  for junction in 0..layout.grid.junction_count() {
    (banned, is_even_column) = (layout.bans_at(junction), is_in_even_column(layout.grid, junction))
    if Turn.all.any(turn => banned.has(turn) != bans(self, turn, is_even_column)) { return false }
  }

  true
}

// The same rules on another grid, without those that were about one junction or one link. A ban is
// a rule if most junctions in the odd columns have it, or most in the even ones.
pub fn carried_over(layout: Layout, grid: Grid) -> Layout {
  var carried = Layout(grid)
  for is_even in [false, true] {
    (from, to) = (junctions_in(layout.grid, is_even), junctions_in(grid, is_even))
    for turn in Turn.all {
      is_banned = holds_for_most(from, junction => layout.bans_at(junction).has(turn))
      for junction in to { carried.ban_at(junction, turn, is_banned) }
    }
  }

  for seam in Seam.all {
    is_cut = holds_for_most(layout.grid.links_across(seam), link => layout.is_cut(link))
    carried.cut_seam(seam, is_cut)
    carried.double(seam, layout.is_doubled(seam))
  }

  carried
}

fn junctions_in(grid: Grid, is_even_column: Bool) -> List<Junction> {
  List
    .filled_by(grid.junction_count(), index => Junction(index))
    .filter(junction => is_in_even_column(grid, junction) == is_even_column)
}

fn holds_for_most<T>(items: [T], holds: fn(T) -> Bool) -> Bool {
  items.count(holds) > items.size / 2
}
