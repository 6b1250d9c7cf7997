// A layout's permitted moves as a table, for searches that go over them many times.
import ./grid { Heading, Junction, Lane, LaneIndex }
import ./layout { Layout }

// `onward` has four places for each lane, one for each heading, and `ends` has one. They're flat,
// since a list for each lane takes several times as long to search.
pub type Moves { pub readonly layout: Layout, onward: List<LaneIndex?>, ends: List<Junction> }
  claim @onward.size == @layout.grid.lane_count() * 4 and @ends.size == @layout.grid.lane_count()
  claim every at in 0..@onward.size { @onward[at] == move_at(@layout, at) }
  claim every index in 0..@ends.size { @ends[index] == @layout.grid.end_of(Lane.at(index)) }

pub fn Moves.new(layout: Layout) -> Moves {
  claim identical(result.layout, layout)

  count = layout.grid.lane_count()
  Moves {
    layout,
    onward: List.filled_by(count * 4, at => move_at(layout, at)),
    ends: List.filled_by(count, index => layout.grid.end_of(Lane.at(index))),
  }
}

fn move_at(layout: Layout, at: Size) -> LaneIndex? {
  (try layout.next(Lane.at(at / 4), Heading.all[at % 4])).index()
}

pub fn Moves.lane_count(self) -> Size { @ends.size }

// These two are Layout.next and Grid.end_of, for a lane's index.
pub fn Moves.next(self, index: LaneIndex, heading: Heading) -> LaneIndex? {
  require index < @lane_count()
  claim result == @layout.next(Lane.at(index), heading)?.index()

  @onward[index * 4 + Int(heading)]
}

pub fn Moves.end_of(self, index: LaneIndex) -> Junction {
  require index < @lane_count()
  claim result == @layout.grid.end_of(Lane.at(index))

  @ends[index]
}
