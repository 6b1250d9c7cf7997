// The shape of the world: a grid of junctions that wraps around both ways, and the lanes that join
// them. Junctions are numbered in rows from the top left, and south is down the screen.

pub const longest_side = 128

// With fewer than three junctions to a side, two links would join the same pair.
pub type Side = Int where 3 <= it <= longest_side
pub type Junction = Int where 0 <= it < longest_side * longest_side

pub table Heading | dx: Int | dy: Int {
  east            | 1       | 0
  south           | 0       | 1
  west            | -1      | 0
  north           | 0       | -1
}

pub table Heading.opposite(self) -> Heading {
  :east  => :west
  :south => :north
  :west  => :east
  :north => :south
}

claim every heading: Heading {
  heading.opposite().dx == -heading.dx and heading.opposite().dy == -heading.dy
}

// The side seam joins the last column to the first, and the top seam joins the last row to the
// first.
pub type Seam = side | top

// A link carries traffic both ways, in lanes of its own for each. A lane leaves the junction
// `from`.
pub data Lane { from: Junction, heading: Heading, is_second: Bool = false }

pub const lanes_per_junction = 8

pub type LaneIndex = Int where 0 <= it < longest_side * longest_side * lanes_per_junction

// Where to find this lane in a list that has an item for each.
pub fn Lane.index(self) -> Size {
  @from * lanes_per_junction + Int(@heading) * 2 + (if @is_second { 1 } else { 0 })
}

pub fn Lane.at(index: Size) -> Lane {
  require index < longest_side * longest_side * lanes_per_junction
  claim result.index() == index

  Lane {
    from: index / lanes_per_junction,
    heading: Heading.all[index / 2 % 4],
    is_second: index % 2 == 1,
  }
}

// No two lanes have the same index.
claim every lane: Lane { Lane.at(lane.index()) == lane }

pub data Grid { width: Side, height: Side }

pub fn Grid.junction_count(self) -> Size { @width * @height }

pub fn Grid.lane_count(self) -> Size { @junction_count() * lanes_per_junction }

pub fn Grid.has(self, junction: Junction) -> Bool { junction < @junction_count() }

pub fn Grid.column(self, junction: Junction) -> Int { junction % @width }

pub fn Grid.row(self, junction: Junction) -> Int { junction / @width }

// The student counts columns and rows from 1.
pub fn Grid.column_number(self, junction: Junction) -> Int { @column(junction) + 1 }

pub fn Grid.row_number(self, junction: Junction) -> Int { @row(junction) + 1 }

// Any column and row will do, since the grid repeats for ever.
pub fn Grid.junction_at(self, column: Int, row: Int) -> Junction {
  claim @has(result)
  claim @column(result) == column.floor_mod(@width) and @row(result) == row.floor_mod(@height)

  row.floor_mod(@height) * @width + column.floor_mod(@width)
}

pub fn Grid.center(self) -> Junction { @junction_at(@width / 2, @height / 2) }

pub fn Grid.neighbor(self, junction: Junction, heading: Heading) -> Junction {
  claim @has(result)

  // It's one step that way, and what leaves one side comes back on the other.
  claim @column(result) == stepped(@column(junction), heading.dx, @width)
  claim if @has(junction) { @row(result) == stepped(@row(junction), heading.dy, @height) }

  @junction_at(@column(junction) + heading.dx, @row(junction) + heading.dy)
}

spec fn stepped(at: Int, step: Int, side: Int) -> Int {
  if at + step == side { 0 } else if at + step == -1 { side - 1 } else { at + step }
}

// The junction that a lane leads to.
pub fn Grid.end_of(self, lane: Lane) -> Junction { @neighbor(lane.from, lane.heading) }

pub fn Grid.lanes_into(self, junction: Junction) -> List<Lane> {
  claim every lane in result {
    @has(lane.from) and (not @has(junction) or @end_of(lane) == junction)
  }

  Heading.all.flat_map(heading => {
    lane = Lane { from: @neighbor(junction, heading.opposite()), heading }
    [lane, Lane { ..lane, is_second: true }]
  })
}

// The seam that's crossed by leaving a junction this way, if any is.
pub fn Grid.seam_crossed(self, from: Junction, heading: Heading) -> Seam? {
  claim (result == :side) == not (0 <= @column(from) + heading.dx < @width)
  claim if @has(from) {
    (result == :top) == not (0 <= @row(from) + heading.dy < @height)
  }

  match heading {
    :east if @column(from) == @width - 1 => :side
    :west if @column(from) == 0 => :side
    :south if @row(from) == @height - 1 => :top
    :north if @row(from) == 0 => :top
    else => none
  }
}

// The fewest links between two junctions, if nothing is banned or cut.
pub fn Grid.distance(self, a: Junction, b: Junction) -> Int {
  across = (@column(a) - @column(b)).abs()
  down = (@row(a) - @row(b)).abs()
  min(across, @width - across) + min(down, @height - down)
}

// A link is named from its west or north end, so that both directions give it the same name.
pub data Link { from: Junction, is_vertical: Bool }

// Each junction names the link to its east and the link to its south.
const links_per_junction = 2

// Where to find this link in a list that has an item for each.
pub fn Link.index(self) -> Size {
  @from * links_per_junction + (if @is_vertical { 1 } else { 0 })
}

pub fn Link.at(index: Size) -> Link {
  require index < longest_side * longest_side * links_per_junction
  claim result.index() == index

  Link { from: index / links_per_junction, is_vertical: index % links_per_junction == 1 }
}

// No two links have the same index.
claim every link: Link { Link.at(link.index()) == link }

pub fn Grid.link_count(self) -> Size { @junction_count() * links_per_junction }

pub fn Grid.link(self, from: Junction, heading: Heading) -> Link {
  claim if @has(from) { @has(result.from) }

  match heading {
    :east => Link { from, is_vertical: false }
    :south => Link { from, is_vertical: true }
    :west => Link { from: @neighbor(from, :west), is_vertical: false }
    :north => Link { from: @neighbor(from, :north), is_vertical: true }
  }
}

// Two lanes are on the same link just when they join the same two junctions, either way round.
pub proof fn links_join_junctions(grid: Grid, a: Lane, b: Lane) {
  require grid.has(a.from) and grid.has(b.from)
  claim (grid.link(a.from, a.heading) == grid.link(b.from, b.heading))
    == ((a.from == b.from and grid.end_of(a) == grid.end_of(b))
      or (a.from == grid.end_of(b) and grid.end_of(a) == b.from))
}

pub fn Grid.links_across(self, seam: Seam) -> List<Link> {
  match seam {
    :side => List.filled_by(@height, row => @link(@junction_at(0, row), :west))
    :top => List.filled_by(@width, column => @link(@junction_at(column, 0), :north))
  }
}

pub fn Grid.lanes_of(self, link: Link) -> List<Lane> {
  heading: Heading = if link.is_vertical { :south } else { :east }
  there = Lane { from: link.from, heading }
  back = Lane { from: @end_of(there), heading: heading.opposite() }
  [there, back, Lane { ..there, is_second: true }, Lane { ..back, is_second: true }]
}
