// Layouts and worms for tests: small ones of every kind to generate, and large ones to work on by
// hand. Columns and rows count from 1, as they do on the page.
import ./grid { Grid, Heading, Junction, Lane, Seam }
import ./layout { Layout }
import ./schemes { Scheme }
import ./settings { Settings }
import ./turns { Turn }
import ./worm { Length, Worm }

pub const tiny = Grid { width: 5, height: 4 }
pub const small = Grid { width: 12, height: 8 }
pub const medium = Grid { width: 24, height: 16 }
pub const large = Grid { width: 56, height: 36 }
pub const vast = Grid { width: 128, height: 80 }

// The grid wraps around, so any column and row will do.
pub fn junction_in(grid: Grid, column: Int, row: Int) -> Junction {
  grid.junction_at(column - 1, row - 1)
}

pub type Change =
  | ban_everywhere(Turn)
  | ban_at(column: u8, row: u8, turn: Turn)
  | cut(column: u8, row: u8, heading: Heading)
  | cut_seam(Seam)
  | double(Seam)

pub const both_cut: List<Change> = [:cut_seam(:side), :cut_seam(:top)]
pub const both_doubled: List<Change> = [:double(:side), :double(:top)]

// Cuts both of the vast grid's seams, and so many of the links between its two halves.
pub fn down_the_middle(rows: Size) -> List<Change> {
  both_cut + List.filled_by(rows, k => Change.cut(64, u8(k + 1), :east))
}

pub fn banning(turns: [Turn]) -> List<Change> { turns.map(turn => Change.ban_everywhere(turn)) }

pub fn changed(take layout: Layout, changes: [Change]) -> Layout {
  grid = layout.grid
  for change in changes {
    match change {
      :ban_everywhere(turn) => layout.ban_everywhere(turn, true)
      :ban_at(column, row, turn) => layout.ban_at(junction_in(grid, column, row), turn, true)
      :cut(column, row, heading) =>
        layout.cut(grid.link(junction_in(grid, column, row), heading), true)
      :cut_seam(seam) => layout.cut_seam(seam, true)
      :double(seam) => layout.double(seam, true)
    }
  }

  layout
}

// A fresh layout, which is given the scheme and then the changes.
pub fn layout_of(grid: Grid, changes: [Change], scheme: Scheme = :anything_goes) -> Layout {
  var layout = Layout(grid)
  scheme.apply(edit layout)
  changed(layout, changes)
}

// A test that has a Sample or a LongSample as a parameter is tried on many layouts.
pub type SmallSide = Int where 3 <= it <= 5
pub data Sample { width: SmallSide, height: SmallSide, changes: List<Change> }

pub fn Sample.grid(self) -> Grid { Grid { width: @width, height: @height } }

pub fn Sample.layout(self) -> Layout { layout_of(@grid(), @changes) }

// A grid that's long enough for routes of over a hundred links, with a scheme to start from.
pub data LongSample { is_upright: Bool, breadth: SmallSide, scheme: Scheme, changes: List<Change> }

pub fn LongSample.layout(self) -> Layout {
  (width, height) = if @is_upright { (Int(@breadth), 113) } else { (113, Int(@breadth)) }
  layout_of(Grid { width, height }, @changes, scheme: @scheme)
}

pub fn open_lanes(layout: Layout) -> List<Lane> {
  List
    .filled_by(layout.grid.lane_count(), index => Lane.at(index))
    .filter(lane => layout.is_open(lane))
}

// The first lanes from a junction along these headings, whether or not a layout would permit them.
pub fn walk(grid: Grid, from: Junction, headings: [Heading]) -> List<Lane> {
  var lanes = List<Lane>(), at = from
  for heading in headings {
    lanes.push(Lane { from: at, heading })
    at = grid.neighbor(at, heading)
  }

  lanes
}

// Four worms that each go along one side of the square south-east of `corner`, and turn right.
pub fn chasing_round_a_square(
  grid: Grid,
  corner: Junction,
  side: Size,
  length: Length,
) -> List<Worm> {
  round = walk(
    grid,
    corner,
    [Heading.all, Heading.all].flat_map(lap => lap.flat_map(heading => List.filled(side, heading))),
  )
  List.filled_by(4, k => Worm(round[k * side..k * side + side + 1], length))
}

// With these settings, no more worms are sent.
pub const no_more = Settings { crowding: 0 }
