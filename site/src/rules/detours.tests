import random
import ./fate { Fate }
import ./grid { Heading, Junction, Lane }
import ./models { fewest_links_left, is_open_to }
import ./network { Network }
import ./patterns { Pattern }
import ./samples {
  Change, Sample, banning, both_doubled, changed, junction_in, layout_of, medium, vast,
}
import ./schemes { Scheme }
import ./settings { Settings }
import ./traffic { Traffic }
import ./turns { Turn }
import ./worm { Length }

fn after_moves(route: List<Lane>, length: Length, moves: Int) -> Worm {
  var worm = Worm(route, length)
  for _ in 0..moves { worm.crawl() }
  worm
}

// The detour that a change gives a worm. One that it leaves untouched is searched for all the same.
fn detour_for(edit scout: Scout, router: Router, worm: Worm) -> Worm? {
  match Fate.of(worm, router, edit scout) {
    :untouched => scout.detour(router, worm)
    :detours(detour) => detour
    :dissolves => none
  }
}

fn detour_on(layout: Layout, worm: Worm) -> Worm? {
  var scout = Scout(layout)
  detour_for(edit scout, Router(layout), worm)
}

fn headings_left(worm: Worm) -> List<Heading> {
  worm.route[worm.nose()..].map(lane => lane.heading)
}

// It has 3 segments, sets out from column 1, row 2, and has made this many moves.
fn going(headings: [Heading], moves: Int) -> Worm {
  after_moves(samples.walk(medium, junction_in(medium, 1, 2), headings), 3, moves)
}

fn going_east(moves: Int) -> Worm { going(List.filled(5, Heading.east), moves) }

test "a detour keeps straight on for as long as it can" {
  expect detour_on(layout_of(medium, [:cut(4, 2, :east)]), going_east(1)).map(headings_left)
    == [Heading.east, :east, :north, :east, :east, :south]
}

test "a worm that hasn't left its sender may set out any way, and one that has can't turn back" {
  layout = layout_of(medium, [:cut(2, 2, :north), :cut(2, 2, :east), :cut(2, 2, :south)])
  expect detour_on(layout, going_east(0))?.links_left() == 7
  expect detour_on(layout, going_east(1)) is none
}

test "there's no detour for a worm that lies on a cut link, or round a banned turn" {
  expect detour_on(layout_of(medium, [:cut(each(1, 2, 3), 2, :east)]), going_east(3)) is none
  turning = going([:east, :south, :south, :south], 2)
  expect detour_on(layout_of(medium, [:ban_at(2, 2, :east_south)]), turning) is none
}

// A worm that's sent round a figure of eight, to tie it, can pass its own receiver.
test "a head that's at its receiver goes straight in" {
  passing = going([:east, :east, :south, :west, :north], 1)
  expect detour_on(layout_of(medium, [:cut(2, 2, :east)]), passing)?.route == passing.route[..1]
}

// The only turn that's left is one that the head has just passed. So it has to go round the world,
// which is 6 links, and back into the lane that leads there.
test "a worm goes back into one of its own lanes only if its tail will have left" {
  grid = Grid { width: 6, height: 4 }
  var layout = layout_of(grid, banning(Turn.all))
  layout.ban_at(junction_in(grid, 2, 1), :east_south, false)
  route = samples.walk(grid, junction_in(grid, 1, 1), [:east, :east, :south, :west])
  expect detour_on(layout, after_moves(route, 5, 2))?.links_left() == 6
  expect detour_on(layout, after_moves(route, 6, 2)) is none
}

// On an empty grid, it has to go the whole way without waiting once.
fn expect_to_arrive_alone(layout: Layout, worm: Worm) {
  var traffic = Traffic(layout)
  expect traffic.send(Worm(worm.route[worm.tail()..], worm.length)) is not none
  for _ in 0..worm.route.size - worm.tail() + worm.length { _ = traffic.tick() }
  expect traffic.worms.is_empty()
}

type ShortLength = Int where 1 <= it <= 9

test "a detour is as short as the slow model's, and leads on from the head to the receiver" (
  before: Sample,
  later: List<Change>,
  length: ShortLength,
  seed: u8,
) {
  expect_the_models_detours(before, later, length, seed)
}

// Sends a worm to each junction, moves it some way, and then changes the layout to a fresh one.
fn expect_the_models_detours(before: Sample, later: List<Change>, length: Length, seed: u8) {
  layout = layout_of(before.grid(), later)
  var planner = Router(before.layout()), rng = random.new(seed), scout = Scout(layout)
  router = Router(layout)
  for to in 0..layout.grid.junction_count() {
    route = planner.plan(rng.below(layout.grid.junction_count()), to, edit rng) else continue
    worm = after_moves(route, length, rng.below(route.size))
    found = detour_for(edit scout, router, worm)
    expect found?.links_left() == fewest_links_left(layout, worm)

    detour = found else continue
    expect detour.route[..worm.nose()] == route[..worm.nose()] and detour.progress == worm.progress
    expect detour.route[0].from == route[0].from and detour.receiver(layout.grid) == to
    expect_to_arrive_alone(layout, detour)
  }
}

test "a detour is found over one of two doubled seams" {
  before = Sample {
    width: 3,
    height: 5,
    changes: [:cut_seam(:side), :double(:top), :cut(1, 2, :north)],
  }

  expect_the_models_detours(before, [:cut(1, 5, :east), :double(:top), :double(:side)], 1, 26)
}

// The mean number of lanes that a search visits, among the worms whose way the later layout closes.
fn work_per_worm(earlier: Layout, later: Layout, pattern: Pattern) -> Int {
  var network = Network(earlier, 1), scout = Scout(later)
  for _ in 0..16 { network.tick(Settings { pattern }) }
  router = Router(later)
  closed =
    network.traffic.worms.filter((_, worm) => not later.permits_all(worm.route[worm.tail()..]))
  for _, worm in closed { _ = detour_for(edit scout, router, worm) }
  expect closed.size > 20
  scout.visit_count() / closed.size
}

test "on Vast, a closed seam or a receiver that's cut off takes little searching" {
  set_time_limit(2m)
  (pattern, earlier, later): (Pattern, List<Change>, List<Change>) = each(
    (:transpose, [], [:cut_seam(:top)]),
    (:transpose, [:double(:side)], both_doubled),
    (:hot_spot, [], Heading.all.map(heading => Change.cut(65, 41, heading))),
  )
  expect work_per_worm(layout_of(vast, earlier), layout_of(vast, later), pattern) < 100
}

// After 150 ticks, over a thousand worms are on their way to the hot spot.
test "on a crowded Vast, cutting three of the hot spot's links takes little searching" {
  set_time_limit(2m)
  var layout = layout_of(vast, [], scheme: :west_first), network = Network(layout, 1)
  for _ in 0..150 {
    network.tick(Settings { pattern: :hot_spot, crowding: 80, length: 2 })
  }

  for heading in [Heading.west, :north, :south] {
    layout = changed(layout, [:cut(65, 41, heading)])
    var scout = Scout(layout)
    router = Router(layout)
    closed = network.traffic.worms.filter((_, worm) => not is_open_to(layout, worm))
    for _, worm in closed { _ = detour_for(edit scout, router, worm) }
    expect closed.size > 300 and scout.visit_count() < 300_000
    network.lay_out(layout)
  }
}

// The receiver is in column 2, row 2, and these close some of the ways in at it and beside it.
type Near = u8 where 1 <= it <= 3
type Obstacle = cut(Near, Near, Heading) | ban(Near, Near, Turn)

fn Obstacle.change(self) -> Change {
  match self {
    :cut(column, row, heading) => :cut(column, row, heading)
    :ban(column, row, turn) => :ban_at(column, row, turn)
  }
}

// One from each junction that has a route there, some way along it.
fn worms_bound_for(layout: Layout, to: Junction, length: Length, seed: u8) -> List<Worm> {
  var planner = Router(layout), rng = random.new(seed), worms = List<Worm>()
  for from in 0..layout.grid.junction_count() {
    route = planner.plan(from, to, edit rng) else continue
    worms.push(after_moves(route, length, rng.below(min(route.size, 4))))
  }

  worms
}

test "a crowd for one receiver costs a few looks at the grid, and little more than its own ways" (
  scheme: Scheme,
  seams: List<Change>,
  obstacles: List<Obstacle>,
  seed: u8,
) {
  set_time_limit(2m)
  at_seams = seams.filter(change => change is :double(_) | :cut_seam(_))
  earlier = layout_of(medium, at_seams, scheme: scheme)
  later = changed(earlier, obstacles.map(obstacle => obstacle.change()))
  var scout = Scout(later), links = 0
  router = Router(later)
  for worm in worms_bound_for(earlier, junction_in(medium, 2, 2), 2, seed) {
    _ = detour_for(edit scout, router, worm)
    links += worm.links_left() + 8
  }

  expect scout.visit_count() <= 3 * medium.lane_count() + links
}

// It goes over the crowd many times, so that what the scout has learned from some is used on all.
test "each of a crowd for one receiver gets a detour as short as the slow model's" (
  before: Sample,
  later: List<Change>,
  length: ShortLength,
  seed: u8,
) {
  set_time_limit(2m)
  layout = layout_of(before.grid(), later)
  worms = worms_bound_for(before.layout(), 4, length, seed)
  (router, fewest) = (Router(layout), worms.map(worm => fewest_links_left(layout, worm)))
  var scout = Scout(layout)
  for _ in 0..20 {
    for k, worm in worms {
      expect detour_for(edit scout, router, worm)?.links_left() == fewest[k]
    }
  }

  for worm in worms {
    if detour_for(edit scout, router, worm) is some(detour) {
      expect_to_arrive_alone(layout, detour)
    }
  }
}
