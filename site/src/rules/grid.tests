const five_by_four = Grid { width: 5, height: 4 }

test "what leaves one side comes back on the other" {
  expect five_by_four.neighbor(9, :east) == 5
  expect five_by_four.neighbor(5, :west) == 9
  expect five_by_four.neighbor(2, :north) == 17
  expect five_by_four.neighbor(17, :south) == 2
  expect five_by_four.neighbor(7, :south) == 12
}

test "a step back undoes a step, over the same link and seam" (
  grid: Grid,
  column: i16,
  row: i16,
  heading: Heading,
) {
  here = grid.junction_at(column, row)
  there = grid.neighbor(here, heading)
  expect grid.neighbor(there, heading.opposite()) == here
  expect grid.link(there, heading.opposite()) == grid.link(here, heading)
  expect grid.seam_crossed(there, heading.opposite()) == grid.seam_crossed(here, heading)
  expect grid.distance(here, there) == 1
}

test "a seam is crossed by its own links, and by no others" {
  (seam, junction, heading) = (each(Seam.all), each(0..20), each(Heading.all))
  is_listed = five_by_four.links_across(seam).has(five_by_four.link(junction, heading))
  expect is_listed == (five_by_four.seam_crossed(junction, heading) == seam)
}

test "the short way between opposite corners is over the seams" {
  expect five_by_four.distance(0, 19) == 2
  expect five_by_four.distance(0, 12) == 4
}

test "a lane is found again from its index" (lane: Lane) { expect Lane.at(lane.index()) == lane }

test "a grid's links have the indexes from 0 up to their count" {
  links = List.filled_by(five_by_four.link_count(), index => Link.at(index))
  expect links.size == 40 and Set.of(links).size == 40
  expect links.has(five_by_four.link(each(0..20), each(Heading.all)))
}

test "each lane is one of its link's four" {
  lane = Lane.at(each(0..160))
  expect five_by_four.lanes_of(five_by_four.link(lane.from, lane.heading)).has(lane)
}
