// A layout's permitted moves as a table, for searches that go over them many times.
import ./grid { Heading, Lane }
import ./layout { Layout }

// For each lane's index, the indexes of the lanes that it leads into.
pub type Moves = List<List<Size>>

pub fn table_of(layout: Layout) -> Moves {
  List.filled_by(
    layout.grid.lane_count(),
    index => Heading.all.filter_map(heading => layout.next(Lane.at(index), heading)?.index()),
  )
}
