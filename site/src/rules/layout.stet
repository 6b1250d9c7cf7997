// A layout is all that the student chooses: the turns that are banned at each junction, the links
// that are cut, and the seams that have second lanes. It decides which moves are permitted.
import ./grid { Grid, Heading, Junction, Lane, Link, Seam }
import ./turns { Turn, Turns, turn_between }

pub type Layout {
  pub readonly grid: Grid,
  bans: List<Turns>,
  cuts: List<Bool>,
  doubled: [Bool; 2] = [false, false],
} where bans.size == grid.junction_count() and cuts.size == grid.link_count()

// A layout with nothing banned, cut or doubled.
pub fn Layout.new(grid: Grid) -> Layout {
  claim result.grid == grid and every seam: Seam { not result.is_doubled(seam) }
  claim every junction in 0..grid.junction_count() { result.bans_at(junction) == Turns() }
  claim every link: Link {
    if grid.has(link.from) { not result.is_cut(link) }
  }

  Layout {
    grid,
    bans: List.filled(grid.junction_count(), Turns()),
    cuts: List.filled(grid.link_count(), false),
  }
}

// ## The student's choices

pub fn Layout.bans_at(self, junction: Junction) -> Turns { @bans[junction] }

// The number of junctions at which a turn is banned.
pub fn Layout.count_bans(self, turn: Turn) -> Int { @bans.count(banned => banned.has(turn)) }

// The turns that are banned at every junction.
pub fn Layout.common_bans(self) -> Turns {
  var common = Turns()
  for turn in Turn.all {
    common.set(turn, @count_bans(turn) == @grid.junction_count())
  }

  common
}

pub fn Layout.is_cut(self, link: Link) -> Bool { @cuts[link.index()] }

pub fn Layout.count_cuts(self) -> Int { @cuts.count(is_cut => is_cut) }

pub fn Layout.is_seam_cut(self, seam: Seam) -> Bool {
  @grid.links_across(seam).all(link => @is_cut(link))
}

pub fn Layout.is_doubled(self, seam: Seam) -> Bool { @doubled[Int(seam)] }

pub fn Layout.has_second_lanes(self) -> Bool {
  claim result == any seam: Seam { @is_doubled(seam) }

  @is_doubled(:side) or @is_doubled(:top)
}

pub fn Layout.ban_at(edit self, junction: Junction, turn: Turn, is_banned: Bool) {
  require @grid.has(junction)
  claim @bans_at(junction).has(turn) == is_banned

  // Each of these changes leaves all the student's other choices alone.
  claim identical(self, Layout { ..old self, bans: @bans })
  claim every at in 0..@grid.junction_count() {
    every other: Turn {
      (at == junction and other == turn) or @bans_at(at).has(other) == old @bans_at(at).has(other)
    }
  }

  @bans[junction].set(turn, is_banned)
}

pub fn Layout.ban_everywhere(edit self, turn: Turn, is_banned: Bool) {
  claim every junction in 0..@grid.junction_count() { @bans_at(junction).has(turn) == is_banned }
  claim identical(self, Layout { ..old self, bans: @bans })
  claim every at in 0..@grid.junction_count() {
    every other: Turn {
      other == turn or @bans_at(at).has(other) == old @bans_at(at).has(other)
    }
  }

  for edit banned in @bans { banned.set(turn, is_banned) }
}

pub fn Layout.cut(edit self, link: Link, is_cut: Bool) {
  require @grid.has(link.from)
  claim @is_cut(link) == is_cut
  claim identical(self, Layout { ..old self, cuts: @cuts })
  claim every other: Link {
    if @grid.has(other.from) and other != link { @is_cut(other) == old @is_cut(other) }
  }

  @cuts[link.index()] = is_cut
}

pub fn Layout.cut_seam(edit self, seam: Seam, is_cut: Bool) {
  for link in @grid.links_across(seam) { @cut(link, is_cut) }
}

pub fn Layout.double(edit self, seam: Seam, is_doubled: Bool) {
  claim identical(self, Layout { ..old self, doubled: @doubled })
  claim every other: Seam {
    @is_doubled(other) == (if other == seam { is_doubled } else { old @is_doubled(other) })
  }

  @doubled[Int(seam)] = is_doubled
}

// ## The moves that they permit

// Whether a worm may be in this lane at all.
pub fn Layout.is_open(self, lane: Lane) -> Bool {
  @grid.has(lane.from)
    and not @is_cut(@grid.link(lane.from, lane.heading))
    and (not lane.is_second or (@has_second_lanes() and not @crosses_doubled_seam(lane)))
}

fn Layout.crosses_doubled_seam(self, lane: Lane) -> Bool {
  @grid.seam_crossed(lane.from, lane.heading) is some(seam) and @is_doubled(seam)
}

// A worm that crosses a doubled seam goes on in the second lanes, and stays in them. They stop
// short of every doubled seam, so they can't lead it round again.
pub fn Layout.leads_to_second(self, lane: Lane) -> Bool {
  lane.is_second or @crosses_doubled_seam(lane)
}

// Whether a worm may go straight from one lane into another. If so, the first lane depends on the
// second, since a worm may hold the one while it waits for the other.
pub fn Layout.permits(self, from: Lane, to: Lane) -> Bool {
  // No permitted move takes a banned turn.
  claim if result {
    every turn: Turn {
      if turn.from == from.heading and turn.to == to.heading { not @bans_at(to.from).has(turn) }
    }
  }

  // Nor does it jump a gap or turn back.
  claim if result {
    to.from == @grid.end_of(from) and to.heading != from.heading.opposite()
  }

  // Without second lanes, every other move between links that aren't cut is permitted. So a layout
  // is never called knot-free just because a move was overlooked.
  claim if not @has_second_lanes() {
    result == (is_unhindered(self, from, to) and not from.is_second and not to.is_second)
  }

  // Second lanes take away only one move, which is to cross a doubled seam after crossing one.
  claim if @has_second_lanes() {
    result
      == (is_unhindered(self, from, to)
        and to.is_second == (from.is_second or is_on_doubled_seam(self, from))
        and every lane in [from, to] { not (lane.is_second and is_on_doubled_seam(self, lane)) })
  }

  @is_open(from)
    and @is_open(to)
    and to.from == @grid.end_of(from)
    and to.is_second == @leads_to_second(from)
    and @may_turn(to.from, from.heading, to.heading)
}

spec fn is_unhindered(layout: Layout, from: Lane, to: Lane) -> Bool {
  grid = layout.grid
  grid.has(from.from)
    and to.from == grid.end_of(from)
    and to.heading != from.heading.opposite()
    and not layout.is_cut(grid.link(from.from, from.heading))
    and not layout.is_cut(grid.link(to.from, to.heading))
    and every turn: Turn {
      if turn.from == from.heading and turn.to == to.heading {
        not layout.bans_at(to.from).has(turn)
      }
    }
}

spec fn is_on_doubled_seam(layout: Layout, lane: Lane) -> Bool {
  any seam: Seam {
    layout.is_doubled(seam) and layout.grid.seam_crossed(lane.from, lane.heading) == seam
  }
}

fn Layout.may_turn(self, at: Junction, from: Heading, to: Heading) -> Bool {
  turn = turn_between(from, to) else return from == to
  not @bans_at(at).has(turn)
}

// Whether a route comes into the lane at this step by a turn that it may not take, whether or not
// the links on either side are cut.
pub fn Layout.bans_turn_into(self, route: [Lane], step: Int) -> Bool {
  0 < step < route.size
    and not @may_turn(route[step].from, route[step - 1].heading, route[step].heading)
}

// The lane that a worm enters if it leaves `lane` with this heading, or none if it may not.
pub fn Layout.next(self, lane: Lane, heading: Heading) -> Lane? {
  claim if result is some(to) { @permits(lane, to) and to.heading == heading }
  claim every to: Lane {
    if to.heading == heading and @permits(lane, to) { result == to }
  }

  if not @is_open(lane) { return none }
  to = Lane { from: @grid.end_of(lane), heading, is_second: @leads_to_second(lane) }
  if @may_turn(to.from, lane.heading, heading) and @is_open(to) { to } else { none }
}

// The lanes by which a message may set out from a junction.
pub fn Layout.exits(self, from: Junction) -> List<Lane> {
  Heading.all.map(heading => Lane { from, heading }).filter(lane => @is_open(lane))
}

// Each of these lanes leads into the next by a permitted move.
pub spec fn is_path(layout: Layout, lanes: [Lane]) -> Bool {
  every k in 1..lanes.size { layout.permits(lanes[k - 1], lanes[k]) }
}

pub fn Layout.permits_all(self, lanes: [Lane]) -> Bool {
  claim result == is_path(self, lanes)

  for k in 1..lanes.size {
    if not @permits(lanes[k - 1], lanes[k]) { return false }
  }

  true
}
