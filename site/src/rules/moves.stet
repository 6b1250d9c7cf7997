// A layout's permitted moves as a table, for searches that go over them many times.
import ./grid { Heading, Junction, Lane, LaneIndex }
import ./layout { Layout }

pub const no_move: i32 = -1

// `onward` has four places for each lane, one for each heading, and `ends` has one. In a browser,
// flat lists of small numbers are several times as quick to search as any others.
pub type Moves {
  pub readonly layout: Layout,
  pub readonly onward: List<i32>,
  pub readonly ends: List<u16>,
}
  claim @onward.size == @layout.grid.lane_count() * 4 and @ends.size == @layout.grid.lane_count()
  claim every at in 0..@onward.size {
    @onward[at] == (@layout.next(Lane.at(at / 4), Heading.all[at % 4])?.index() else no_move)
  }
  claim every index in 0..@ends.size { @ends[index] == @layout.grid.end_of(Lane.at(index)) }

pub fn Moves.new(layout: Layout) -> Moves {
  claim identical(result.layout, layout)

  count = layout.grid.lane_count()
  var onward = List.filled(count * 4, no_move), ends = List.filled(count, u16(0))
  for index in 0..count {
    lane = Lane.at(index)
    ends[index] = u16(layout.grid.end_of(lane))
    if not layout.is_open(lane) { continue }
    for heading in Heading.all {
      next = layout.next(lane, heading) else continue
      onward[index * 4 + Int(heading)] = i32(next.index())
    }
  }

  Moves { layout, onward, ends }
}

pub fn Moves.lane_count(self) -> Size { @ends.size }

// This is Layout.next, for a lane's index.
pub fn Moves.next(self, index: LaneIndex, heading: Heading) -> LaneIndex? {
  require index < @lane_count()
  claim result == @layout.next(Lane.at(index), heading)?.index()

  next = @onward[index * 4 + Int(heading)]
  if next == no_move { none } else { LaneIndex(next) }
}

pub proof fn Moves.has_every_move(self, from: Lane, to: Lane) {
  require @layout.permits(from, to)
  claim @onward[from.index() * 4 + Int(to.heading)] == to.index()
}
