import shading { Vec2, direction, vec2 }
import test_tabs { css, open_tab, wait }
import ./clicking { click_all }
import ./look/track { Track }
import ./look/worms
import ./looking {
  Screen, brightness, is_gold, is_gray, is_orange, is_pale, is_red, is_violet, is_worm,
}
import ./rules/grid { Grid, Lane, Seam }
import ./rules/layout { Layout }
import ./rules/network { Network, Settings }
import ./rules/puzzles { Puzzle }
import ./rules/schemes { Scheme }
import ./rules/turns { Turn }
import ./rules/worm { Worm }

with test_tabs

// The network that the page opens with, as it is during the first tick.
fn opening_network() -> Network {
  var network = Network(Layout(Grid { width: 24, height: 16 }), 1)
  for _ in 0..16 { network.tick(Settings {}) }
  network
}

test "worms are drawn in the lanes that they hold, and free lanes are dark" {
  set_time_limit(5m)
  screen = looking.open()
  screen.draw()
  traffic = opening_network().traffic
  stretched = traffic.worms.values().filter(worm => worm.nose() - worm.tail() >= 5)
  for worm in stretched[..8] { expect is_worm(screen.color_of(worm.route[worm.nose() - 3])) }

  on_a_route = Set.of(traffic.worms.values().flat_map(worm => worm.route))
  free = List
    .filled_by(20, k => Lane { from: 100 + 7 * k, heading: :west })
    .filter(lane => not on_a_route.has(lane))
  expect free.size > 5 and free.all(lane => brightness(screen.color_of(lane)) < 90)
}

test "between ticks, a moving worm's head glides into its new lane" {
  set_time_limit(5m)
  screen = looking.open()
  screen.tab.click("Traffic")
  screen.tab.type("Speed", "1")
  moving = opening_network().traffic.worms
    .values()
    .filter(worm => worm.waited == 0 and 3 <= worm.progress < worm.route.size)
  entered = moving[..5].map(worm => worm.route[worm.progress - 1])
  screen.draw()
  expect not entered.any(lane => is_worm(screen.color_of(lane, along: 0.42)))

  wait(850ms)
  screen.draw()
  expect entered.all(lane => brightness(screen.color_of(lane, along: 0.42)) > 110)
}

test "the world repeats, dimly, beyond the seams" {
  set_time_limit(5m)
  screen = looking.open()
  screen.draw()
  on_the_left = opening_network().traffic.worms
      .values()
      .filter(worm => worm.nose() - worm.tail() >= 5)
      .flat_map(worm => worm.route[worm.tail() + 1..worm.nose() - 2])
      .first_where(lane => lane.from % 24 == 0 and lane.heading == :east)
    else panic("a worm is there")
  y = F64(on_the_left.from / 24) + 0.625
  expect 60 < brightness(screen.color_at(25.0, y)) < brightness(screen.color_at(1.0, y)) * 2 / 3
}

test "a drag brings the seam into the middle" {
  set_time_limit(5m)
  screen = looking.open()
  screen.draw()
  expect brightness(screen.color_at(12.0, 3.0)) < 50

  screen.point_at(6.0, 8.0)
  screen.tab.pointer_down()
  screen.point_at(18.0, 8.0)
  screen.tab.pointer_up()
  screen.draw()
  expect brightness(screen.color_at(12.0, 3.0)) > 90
}

test "pointing at a link outlines it, a click cuts it, and another mends it" {
  set_time_limit(5m)
  screen = looking.open()
  screen.tap(20.0, 3.5)
  wait(2s)
  screen.draw()
  expect screen.has_sign_at(20.0, 3.5)
  expect is_pale(screen.color_at(20.0, 3.2))

  screen.tap(20.0, 3.5)
  screen.point_at(2.0, 2.0)
  screen.draw()
  expect not is_red(screen.color_at(20.0, 3.35)) and not is_pale(screen.color_at(20.0, 3.2))
}

test "an arrow key brings a link to the middle, and outlines it until the focus leaves" {
  set_time_limit(5m)
  screen = looking.open()
  screen.tab.press_in(css("canvas"), "down")
  screen.draw()
  expect is_pale(screen.color_at(12.0, 8.3))

  screen.tab.press("tab")
  screen.draw()
  expect not is_pale(screen.color_at(12.0, 8.3))
}

test "a chosen junction is ringed" {
  set_time_limit(5m)
  screen = looking.open()
  screen.tap(12.5, 8.5)
  screen.point_at(2.0, 2.0)
  screen.draw()
  expect is_pale(screen.color_at(12.5 + 0.255, 8.5 - 0.255))
}

test "second lanes are drawn beside the first, and their seam turns violet" {
  set_time_limit(5m)
  screen = looking.open()
  screen.draw()
  beside_links =
    List.filled_by(12, k => Lane { from: 50 + 25 * k, heading: :east, is_second: true })
  expect not is_violet(screen.color_at(0.0, 3.0))
  expect beside_links.count(lane => brightness(screen.color_of(lane)) < 45) > 8

  screen.tab.click("Second lanes at the side seam")
  screen.draw()
  expect is_violet(screen.color_at(0.0, 3.0)) and not is_violet(screen.color_at(3.0, 0.0))
  expect beside_links.all(lane => brightness(screen.color_of(lane)) >= 45)
}

// One lane from each side of the circle that's shown at first, which is a square of three links by
// three. When it's tied, these lanes have the middles of the four worms.
const middle_square = [
  Lane { from: 7 * 24 + 12, heading: :east },
  Lane { from: 8 * 24 + 14, heading: :south },
  Lane { from: 10 * 24 + 13, heading: :west },
  Lane { from: 9 * 24 + 11, heading: :north },
]

test "a possible circle is drawn in gold, and moves when the rules change" {
  set_time_limit(5m)
  screen = looking.open()
  screen.draw()
  expect middle_square.all(lane => is_gold(screen.color_of(lane)))

  screen.tab.click("Across first")
  screen.draw()
  expect not is_gold(screen.color_of(middle_square[0]))
  expect [0, 5, 15].all(row => is_gold(screen.color_of(Lane {
    from: row * 24 + 12,
    heading: :south,
  })))
}

test "tying the circle makes a red knot there, which a ban undoes" {
  set_time_limit(5m)
  screen = looking.open()
  screen.tab.click("Tie it")
  wait(2s)
  screen.draw()
  expect middle_square.all(lane => is_red(screen.color_of(lane)))

  // The whites of the first worm's eyes are in the last lane before the corner.
  expect is_pale(screen.color_of(Lane { from: 7 * 24 + 13, heading: :east }))

  screen.tab.click("Across first")
  wait(3s)
  screen.draw()
  expect not middle_square.any(lane => is_red(screen.color_of(lane)))
}

// Runs the network on until it's ready, and the page on to the middle of that tick. The page moves
// five ticks a second, and this and a draw take a whole number of them, to keep the two in step.
fn run_until(screen: Screen, edit network: Network, is_ready: fn(Network) -> Bool) {
  var ticks = 0
  while not is_ready(network) {
    _ = network.take_events()
    network.tick(Settings {})
    ticks += 1
  }

  wait(200ms * ticks + 80ms)
  screen.draw()
  wait(80ms)
  network.tick(Settings {})
}

// The lane behind a worm's head, if it's well out of its burrow.
fn neck_of(worm: Worm) -> Lane? {
  if worm.nose() - worm.tail() >= 4 { worm.route[worm.nose() - 2] } else { none }
}

test "the first knot is corded as it closes, turns red, grays its queue, and snaps into embers" {
  set_time_limit(5m)
  screen = looking.open()
  var network = opening_network()
  run_until(screen, edit network, it => it.knots.any(knot => not knot.is_tight))
  knot = network.knots[0]
  lane = knot.lanes.first_where(it => it.heading == :south) else panic("it's a circle")
  outside =
    screen.colors_between(screen.beside(lane, 0.0, -0.05), screen.beside(lane, 1.0, -0.05), 16)
  expect outside.any(is_red)

  run_until(screen, edit network, it => it.age_of(it.knots[0]) == 25)
  (knotted, queued) = (
    network.knots[0].worms,
    network.traffic.worms.filter((id, worm) => network.stuck.has(id) and worm.waited > 15),
  )
  necks = queued.filter_map((id, worm) => if knotted.has(id) { none } else { neck_of(worm) })
  expect knotted
      .filter_map(id => neck_of(network.traffic.worms[id]))
      .count(neck => is_red(screen.color_of(neck)))
    >= 2
  expect necks.count(neck => is_gray(screen.color_of(neck))) > necks.size * 2 / 3 > 2

  run_until(screen, edit network, it => it.knots.is_empty())
  expect necks.count(
    neck => screen.colors_between(
      screen.beside(neck, 0.0, 0.125),
      screen.beside(neck, 1.0, 0.125),
      8,
    ).any(is_red)
  ) > necks.size / 2
}

test "a worm that's coming out has a black burrow with a bright rim" {
  set_time_limit(5m)
  screen = looking.open()
  screen.draw()
  worms = opening_network().traffic.worms.values()

  // Another worm that's passing the junction would cover the burrow.
  emerging = worms.filter(
    worm => 2 <= worm.progress < worm.length - 1
      and worms.count(other => passes(other, worm.route[0].from)) == 1
  )
  expect not emerging.is_empty()
  for worm in emerging {
    colors = screen.colors_between(
      screen.beside(worm.route[0], -0.06, 0.125),
      screen.beside(worm.route[0], -0.22, 0.125),
      6,
    )
    expect brightness(colors[0]) < 30 and colors.any(color => brightness(color) > 80)
  }
}

fn passes(worm: Worm, junction: Int) -> Bool {
  worm.route[max(worm.tail() - 1, 0)..worm.nose()].any(
    lane => lane.from == junction or Grid { width: 24, height: 16 }.end_of(lane) == junction
  )
}

fn figures(screen: Screen) -> List<Text> { screen.tab.texts(css(".gauges dd")) }

test "the figures and the alarm follow the network, and stop while it's paused" {
  set_time_limit(5m)
  screen = looking.open()
  var network = opening_network()
  for _ in 0..40 { network.tick(Settings {}) }
  wait(8100ms)
  screen.tab.click("Pause")
  wait(3s)

  (tally, knotted) = (network.tally, network.knots[0].worms.size)

  // Nothing arrives in the first of the 56 ticks, which is where the mean starts from.
  flow = F64(tally.delivered) / 55.0
  expect figures(screen)
    == ["{network.traffic.worms.size}", "{tally.delivered}", flow.to_fixed(1), "1"]
  expect screen.tab.texts(css(".alarm"))
    == ["{knotted} worms are knotted, with {network.stuck.size - knotted} stuck behind."]

  screen.tab.press(".")
  wait(1s)
  network.tick(Settings {})
  expect figures(screen)[..2] == ["{network.traffic.worms.size}", "{network.tally.delivered}"]

  screen.tab.click("Across first")
  wait(50ms)
  expect screen.tab.count(css(".alarm")) == 0
}

// The figures depend on every worm's route, so they'd soon differ on any other layout.
fn expect_to_run_on(
  screen: Screen,
  edit network: Network,
  layout: Layout,
  verdict: Str,
  settings: Settings = Settings {},
) {
  expect screen.tab.texts(css(".verdict h2")) == [verdict]
  network.lay_out(layout)
  for _ in 0..6 {
    screen.tab.press(".")
    wait(40ms)
    network.tick(settings)
    expect figures(screen)[..2] == ["{network.traffic.worms.size}", "{network.tally.delivered}"]
  }
}

test "the worms run on the layout that the panel judges, through undo, redo and starting over" {
  set_time_limit(5m)
  screen = looking.open()
  screen.tab.click("Pause")
  var network = opening_network(), open = copy network.traffic.layout, safe = copy open
  Scheme.across_first.apply(edit safe)
  for seam in Seam.all { safe.cut_seam(seam, true) }

  click_all(screen.tab, ["Across first", "Cut the side seam", "Cut the top seam"])
  expect_to_run_on(screen, edit network, safe, "Knot-free")
  screen.tab.click("Start over")
  expect_to_run_on(screen, edit network, open, "Can knot")
  screen.tab.click("Undo")
  expect_to_run_on(screen, edit network, safe, "Knot-free")
  screen.tab.press("ctrl+shift+z")
  expect_to_run_on(screen, edit network, open, "Can knot")

  // A change that's only to the bans.
  screen.tab.click("West first")
  Scheme.west_first.apply(edit open)
  expect_to_run_on(screen, edit network, open, "Can knot")
}

test "a change of pattern leaves the worms under way alone, and the new ones follow it" {
  set_time_limit(5m)
  screen = looking.open()
  click_all(screen.tab, ["Pause", "Traffic", "Transpose"])
  var network = opening_network()
  for _ in 0..3 {
    layout = copy network.traffic.layout
    expect_to_run_on(screen, edit network, layout, "Can knot", settings: Settings {
      pattern: :transpose,
    })
  }
}

test "the hot spot is marked at column 13, row 9, just while that's the pattern" {
  set_time_limit(5m)
  screen = looking.open()
  click_all(screen.tab, ["Pause", "Across first", "Traffic", "Hot spot"])
  ring = [(0.47, 0.47), (-0.47, 0.47), (0.47, -0.47), (-0.47, -0.47)]
  screen.draw()
  expect ring.all(((x, y)) => is_orange(screen.color_at(12.5 + x, 8.5 + y)))

  screen.tab.click("Nearby")
  screen.draw()
  expect not ring.any(((x, y)) => is_orange(screen.color_at(12.5 + x, 8.5 + y)))
}

// These two puzzles have the same grid, so the stage keeps its world from one to the other.
test "the worms follow the layout into a puzzle and on to another, and a change of grid is undone" {
  set_time_limit(5m)
  screen = looking.open()
  click_all(screen.tab, ["Pause", "Puzzles", "One each way"])
  wait(40ms)
  gentle = Settings { length: 3, crowding: 50 }
  var network = Network(Puzzle.one_each_way.start(), 1)
  for _ in 0..16 { network.tick(gentle) }

  click_all(screen.tab, ["Puzzles", "Round the world"])
  expect_to_run_on(
    screen,
    edit network,
    Puzzle.round_the_world.start(),
    "Can knot",
    settings: gentle,
  )

  click_all(screen.tab, ["Traffic", "Small", "Undo"])
  wait(40ms)
  network = opening_network()
  expect_to_run_on(screen, edit network, copy network.traffic.layout, "Can knot")
}

test "while it's paused, pointing at a worm shows the rest of its route" {
  set_time_limit(5m)
  screen = looking.open()
  screen.tab.click("Pause")
  worm = opening_network().traffic.worms
      .values()
      .first_where(it => it.nose() >= 3 and it.route.size - it.nose() >= 4)
    else panic("one has far to go")
  ahead = worm.route[worm.nose()..]
  screen.draw()
  expect not ahead.any(lane => is_pale(screen.color_of(lane)))

  (x, y) = screen.beside(worm.route[worm.nose() - 1], 0.45, 0.125)
  screen.point_at(x, y)
  screen.draw()
  expect ahead.all(lane => is_pale(screen.color_of(lane)))
}

test "a paused worm's route shows when it's pointed at in a junction" {
  set_time_limit(5m)
  screen = looking.open()
  screen.tab.click("Pause")
  worm = opening_network().traffic.worms.values().first_where(has_far_to_go) else panic("one has")
  point_at_worm(screen, worm, worm.nose() - 2, 0.35)
  expect worm.route[worm.nose()..].all(lane => is_pale(screen.color_of(lane)))
}

test "a paused worm's route shows from all along its body, in either set of lanes" {
  set_time_limit(5m)
  screen = looking.open()
  click_all(screen.tab, ["Pause", "Second lanes at the side seam"])
  var network = opening_network(), layout = copy network.traffic.layout
  layout.double(:side, true)
  while far_to_go_in(network, true) is none {
    expect_to_run_on(screen, edit network, layout, "Can knot")
  }

  for is_second in [true, false] {
    worm = far_to_go_in(network, is_second) else panic("each set of lanes has one")
    ahead = worm.route[worm.nose() + 2]
    screen.tab.hover("Play")
    screen.draw()
    expect not is_pale(screen.color_of(ahead))
    for (behind, share) in [(2, F32(0.85)), (2, 0.35), (3, 0.6), (3, 0.1)] {
      point_at_worm(screen, worm, worm.nose() - behind, share)
      expect is_pale(screen.color_of(ahead))
    }
  }
}

fn has_far_to_go(worm: Worm) -> Bool { worm.nose() >= 3 and worm.route.size - worm.nose() >= 4 }

fn far_to_go_in(network: Network, is_second: Bool) -> Worm? {
  network.traffic.worms.values()
    .first_where(it => has_far_to_go(it) and it.route[it.nose() - 3].is_second == is_second)
}

// A step of a route goes through a junction and then along a lane, as `share` goes from 0 to 1.
fn point_at_worm(screen: Screen, worm: Worm, step: Size, share: F32) {
  track = Track.along(screen.grid, worm.route, step)
  point = track.junction + track.point_at(share).0
  screen.point_at(F64(point.x), F64(point.y))
  screen.draw()
}

test "a worm that has crossed a doubled seam is drawn in the second lane" {
  set_time_limit(5m)
  screen = looking.open()
  screen.tab.click("Second lanes at the side seam")
  var network = opening_network(), layout = copy network.traffic.layout
  layout.double(:side, true)
  network.lay_out(layout)
  run_until(screen, edit network, it => it.tally.delivered > 70)
  necks = network.traffic.worms.filter_map((_, worm) => if worm.nose() - worm.tail() >= 5 {
    worm.route[worm.nose() - 3]
  } else {
    none
  })

  in_second = necks.filter(lane => lane.is_second)
  expect in_second.size >= 3 and in_second.all(lane => brightness(screen.color_of(lane)) > 80)
}

test "the world comes back after the GPU is lost, with the same layout" {
  set_time_limit(5m)
  screen = looking.open()
  screen.tab.click("Across first")
  screen.tab.lose_gpu(missing_for: 1s)
  wait(5s)
  screen.draw()
  expect is_gold(screen.color_of(Lane { from: 12, heading: :south }))
}

// While the page is paused the worms stay put, so only a spark can make any of these points
// brighter now than it is later.
fn flashes_at(screen: Screen, points: [(F64, F64)]) -> Bool {
  wait(250ms)
  screen.draw()
  soon = points.map(((x, y)) => screen.color_at(x, y))
  wait(2s)
  screen.draw()
  for k, (x, y) in points {
    later = screen.color_at(x, y)
    if soon[k].r + soon[k].g + soon[k].b > later.r + later.g + later.b + 60 { return true }
  }

  false
}

test "a ripple spreads from where a message arrives" {
  set_time_limit(5m)
  screen = looking.open()
  var network = opening_network()
  _ = network.take_events()
  network.tick(Settings {})
  some(:delivered(worm)) = network.take_events().first() else panic("one arrives in this tick")
  last = worm.route[worm.route.size - 1]
  screen.tab.press(".")

  // By the time that it's looked at, the ring is about 0.4 of a link from the burrow.
  expect flashes_at(
    screen,
    List.filled_by(10, k => screen.beside(last, 1.25 + F64(k) * 0.03, 0.125)),
  )
}

test "a worm whose link is cut dissolves into motes" {
  set_time_limit(5m)
  screen = looking.open()
  screen.tab.click("Pause")
  worm = opening_network().traffic.worms.values().first_where(it => it.nose() - it.tail() >= 5)
    else panic("one is that long")
  (x, y) = screen.beside(worm.route[worm.tail()], 0.5, 0.0)
  screen.tap(x, y)
  expect flashes_at(
    screen,
    List.filled_by(12, k => screen.beside(worm.route[worm.tail() + 2], F64(k) / 12.0, 0.125)),
  )
}

// Whether there's light all round a point, where a ring is drawn soon after a detour.
fn has_ring_at(screen: Screen, head: Vec2) -> Bool {
  List
    .filled_by(8, k => head + direction(F32(k) * 0.785) * 0.39)
    .all(at => brightness(screen.color_at(F64(at.x), F64(at.y))) > 130)
}

test "a paused worm dodges a cut with a brief ring, shows its new way, and keeps that after Undo" {
  set_time_limit(5m)
  screen = looking.open()
  screen.tab.click("Pause")
  var network = opening_network(), layout = copy network.traffic.layout
  id = network.traffic.worms.keys().first_where(it => has_far_to_go(network.traffic.worms[it]))
    else panic("one has")
  worm = copy network.traffic.worms[id]
  cut = worm.route[worm.nose() + 2]
  layout.cut(screen.grid.link(cut.from, cut.heading), true)
  network.lay_out(layout)
  detour = network.traffic.worms[id]
  head = worms.head_of(screen.grid, worm, 1)

  (x, y) = screen.beside(cut, 0.5, 0.0)
  screen.tap(x, y)
  wait(250ms)
  screen.draw()
  expect has_ring_at(screen, head) and figures(screen)[0] == "{network.traffic.worms.size}"

  wait(1s)
  screen.tab.click("Undo")
  wait(250ms)
  screen.draw()
  expect not has_ring_at(screen, head)

  point_at_worm(screen, detour, detour.nose() - 2, 0.35)
  expect detour.route[detour.nose()..].all(lane => is_pale(screen.color_of(lane)))
  expect not is_pale(screen.color_of(cut))
}

// The teal worm is moving, and the purple one is waiting.
test "a paused worm dissolves if the turn that its last segment lies round is banned" {
  set_time_limit(5m)
  (column, row, turn) = each((4, 10, "east to south"), (13, 5, "north to east"))
  screen = looking.open()
  screen.tab.click("Pause")
  screen.tap_junction(column, row)
  screen.tab.click("Ban {turn}")
  wait(50ms)
  expect figures(screen)[..2] == ["83", "15"]
}

// The blue worm is going west along row 10, to column 5.
test "a paused worm goes round a cut just beyond the junction that its head is drawn short of" {
  set_time_limit(5m)
  screen = looking.open()
  screen.tab.click("Pause")
  screen.draw()
  ahead = [10, 9, 8]
      .map(column => Lane { from: 9 * 24 + column, heading: :west })
      .first_where(lane => not is_worm(screen.color_of(lane)))
    else panic("its head is in column 9 or 10")
  (x, y) = screen.beside(ahead, 0.5, 0.0)
  screen.tap(x, y)
  wait(250ms)
  screen.draw()
  expect figures(screen)[0] == "84"

  (head_x, head_y) = screen.beside(ahead, -0.36, 0.125)
  expect has_ring_at(screen, vec2(F32(head_x), F32(head_y)))

  var network = opening_network(), layout = copy network.traffic.layout
  layout.cut(screen.grid.link(ahead.from, :west), true)
  network.lay_out(layout)
  expect network.traffic.worms[12].route.size == opening_network().traffic.worms[12].route.size + 2
}

// As a tick begins, a moving worm's tail is still drawn in the lane that it has just given up. The
// pause lets it finish leaving.
test "a paused worm's tail isn't left lying across a link that's cut" {
  set_time_limit(5m)
  screen = looking.open()
  worm = opening_network().traffic.worms
      .values()
      .first_where(it => it.waited == 0 and it.tail() >= 2 and it.nose() - it.tail() >= 3)
    else panic("one is under way")
  lane = worm.route[worm.tail() - 1]
  screen.draw()
  expect brightness(screen.color_of(lane)) > 110

  screen.tab.click("Pause")
  (x, y) = screen.beside(lane, 0.5, 0.0)
  screen.tap(x, y)
  screen.tab.hover("Play")
  wait(2s)
  screen.draw()
  expect screen.has_sign_at(x, y) and is_red(screen.color_of(lane, along: 0.4))
}

test "a cross marks a sender that has no route, and the figures count it" {
  set_time_limit(5m)
  screen = looking.open()
  screen.tab.click("Pause")
  click_all(screen.tab, [
    "Across first", "Ban east to south", "Ban west to south", "Cut the top seam",
  ])

  wait(7s)

  var network = opening_network(), layout = copy network.traffic.layout
  Scheme.across_first.apply(edit layout)
  for turn in [Turn.east_south, Turn.west_south] { layout.ban_everywhere(turn, true) }
  layout.cut_seam(:top, true)
  network.lay_out(layout)
  network.tick(Settings {})
  senders = network.take_events()
    .filter_map(event => if event is :no_route(trip) { trip.from } else { none })
  screen.tab.press(".")
  expect flashes_at(screen, [screen.beside(Lane { from: senders[0], heading: :east }, 0.0, 0.0)])
  expect figures(screen)[4] == "{senders.size}"
}

// With these bans some messages give up, so every figure is showing.
test "whatever has a tooltip can take the keyboard's focus" {
  set_time_limit(5m)
  screen = looking.open()
  click_all(screen.tab, [
    "Across first", "Ban east to south", "Ban west to south", "Cut the top seam",
  ])

  wait(500ms)
  expect screen.tab.count(css(".gauges [data-tip]")) == 2
  expect screen.tab.attribute(css(".gauges dl [data-tip]"), "data-tip")
    == "Messages that had no permitted route to their receivers."
  expect screen.tab.count(css("[data-tip]:not(button, [tabindex='0'])")) == 0
}

test "the sliders change the traffic" {
  set_time_limit(5m)
  screen = looking.open()
  screen.tab.click("Traffic")
  screen.tab.type("Crowding", "0")
  screen.tab.type("Speed", "30")
  wait(5s)
  expect figures(screen)[0] == "0"
}

test "the vast grid has thousands of worms" {
  set_time_limit(5m)
  screen = Screen { ..looking.open(), grid: Grid { width: 128, height: 80 } }
  click_all(screen.tab, ["Traffic", "Vast"])
  wait(100ms)
  screen.draw()
  expect figures(screen)[0].replace(",", "").to_int() is some(count) and count > 2000
  expect screen.colors_between((100.0, 70.3), (128.0, 79.0), 30)
      .count(color => brightness(color) > 90)
    > 5
}

test "without a GPU, the page says what it needs" {
  tab = open_tab("/")
  wait(100ms)
  expect tab.is_visible("This page needs WebGPU.")
}
