// In this grid, junction 7 is in the middle of the second row, and 9 is at that row's east end.
fn open_layout() -> Layout { Layout(Grid { width: 5, height: 4 }) }

fn ways_out(layout: Layout, lane: Lane) -> List<Heading> {
  Heading.all.filter(heading => layout.next(lane, heading) is not none)
}

const into_the_middle = Lane { from: 6, heading: :east }
const over_the_side = Lane { from: 9, heading: :east }

test "a worm may go any way but back" {
  expect ways_out(open_layout(), into_the_middle) == [:east, :south, :north]
  expect open_layout().next(into_the_middle, :south) == Lane { from: 7, heading: :south }
}

test "a ban stops one turn, at one junction" {
  var layout = open_layout()
  layout.ban_at(7, :east_south, true)
  expect ways_out(layout, into_the_middle) == [:east, :north]
  expect ways_out(layout, Lane { from: 7, heading: :east }) == [:east, :south, :north]
  expect ways_out(layout, Lane { from: 8, heading: :west }) == [:south, :west, :north]

  layout.ban_everywhere(:east_south, false)
  expect layout == open_layout()
}

test "a cut closes a link in both directions" {
  var layout = open_layout()
  layout.cut(layout.grid.link(7, :east), true)
  expect ways_out(layout, into_the_middle) == [:south, :north]
  expect ways_out(layout, Lane { from: 9, heading: :west }) == [:south, :north]
  expect ways_out(layout, Lane { from: 7, heading: :east }).is_empty()
}

test "a doubled seam moves a worm to the second lanes, which never cross it" {
  var layout = open_layout()
  expect layout.next(over_the_side, :east) == Lane { from: 5, heading: :east }
  expect not layout.is_open(Lane { ..into_the_middle, is_second: true })

  layout.double(:side, true)
  expect layout.next(over_the_side, :east) == Lane { from: 5, heading: :east, is_second: true }
  expect layout.next(into_the_middle, :east) == Lane { from: 7, heading: :east }
  expect ways_out(layout, Lane { from: 8, heading: :east, is_second: true }) == [:south, :north]
}

test "the second lanes do cross a seam that isn't doubled" {
  var layout = open_layout()
  layout.double(:side, true)
  climbing = Lane { from: 7, heading: :north, is_second: true }
  expect layout.next(climbing, :north) == Lane { from: 2, heading: :north, is_second: true }

  layout.double(:top, true)
  expect layout.next(climbing, :north) is none
}

test "cutting a seam cuts just its own links, and mending it leaves other cuts alone" {
  (seam, count) = each((Seam.side, 4), (Seam.top, 5))
  var layout = open_layout()
  layout.cut(layout.grid.link(7, :east), true)
  before = copy layout
  layout.cut_seam(seam, true)
  expect layout.count_cuts() == count + 1
    and Seam.all.filter(it => layout.is_seam_cut(it)) == [seam]

  layout.cut(layout.grid.links_across(seam)[count - 1], false)
  expect not layout.is_seam_cut(seam)
  layout.cut_seam(seam, false)
  expect layout == before
}
