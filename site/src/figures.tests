// These read the figures over the grid, and compare them with a network of their own.
import test_tabs { css, wait }
import ./clicking { click_all }
import ./looking
import ./opening { expect_to_run_on, figures, opening_network }
import ./rules/grid { Lane }
import ./rules/network { Network }
import ./rules/puzzles { Puzzle }
import ./rules/samples { Change, banning, both_cut, layout_of, medium }
import ./rules/settings { Settings }

with test_tabs

test "the figures and the alarm follow the network, and stop while it's paused" {
  set_time_limit(5m)
  screen = looking.open()
  var network = opening_network()
  for _ in 0..40 { network.tick(Settings {}) }
  wait(8100ms)
  screen.tab.click("Pause")
  wait(3s)

  (tally, knotted) = (network.tally, network.knots[0].worms.size)

  // Nothing arrives in the first of the 56 ticks, which is where the mean starts from.
  flow = F64(tally.delivered) / 55.0
  expect figures(screen)
    == ["{network.traffic.worms.size}", "{tally.delivered}", flow.to_fixed(1), "1"]
  expect screen.tab.texts(css(".alarm"))
    == ["{knotted} worms are knotted, with {network.stuck.size - knotted} stuck behind."]

  screen.tab.press(".")
  wait(1s)
  network.tick(Settings {})
  expect figures(screen)[..2] == ["{network.traffic.worms.size}", "{network.tally.delivered}"]

  screen.tab.click("Across first")
  wait(50ms)
  expect screen.tab.count(css(".alarm")) == 0
}

test "the sliders change the traffic" {
  set_time_limit(5m)
  screen = looking.open()
  screen.tab.click("Traffic")
  screen.tab.type("Crowding", "0")
  screen.tab.type("Speed", "30")
  wait(5s)
  expect figures(screen)[0] == "0"
}

test "the worms run on the layout that the panel judges, through undo, redo and starting over" {
  set_time_limit(5m)
  screen = looking.open()
  screen.tab.click("Pause")
  var network = opening_network()
  (open, safe) = (layout_of(medium, []), layout_of(medium, both_cut, scheme: :across_first))

  click_all(screen.tab, ["Across first", "Cut the side seam", "Cut the top seam"])
  expect_to_run_on(screen, edit network, safe, "Knot-free")
  screen.tab.click("Start over")
  expect_to_run_on(screen, edit network, open, "Can knot")
  screen.tab.click("Undo")
  expect_to_run_on(screen, edit network, safe, "Knot-free")
  screen.tab.press("ctrl+shift+z")
  expect_to_run_on(screen, edit network, open, "Can knot")

  // A change that's only to the bans.
  screen.tab.click("West first")
  expect_to_run_on(screen, edit network, layout_of(medium, [], scheme: :west_first), "Can knot")
}

test "a change of pattern leaves the worms under way alone, and the new ones follow it" {
  set_time_limit(5m)
  screen = looking.open()
  click_all(screen.tab, ["Pause", "Traffic", "Transpose"])
  var network = opening_network()
  for _ in 0..3 {
    layout = copy network.traffic.layout
    expect_to_run_on(screen, edit network, layout, "Can knot", settings: Settings {
      pattern: :transpose,
    })
  }
}

// These two puzzles have the same grid, so the stage keeps its world from one to the other.
test "the worms follow the layout into a puzzle and on to another, and a change of grid is undone" {
  set_time_limit(5m)
  screen = looking.open()
  click_all(screen.tab, ["Pause", "Puzzles", "One each way"])
  wait(40ms)
  gentle = Settings { length: 3, crowding: 50 }
  var network = Network(Puzzle.one_each_way.start(), 1)
  for _ in 0..16 { network.tick(gentle) }

  click_all(screen.tab, ["Puzzles", "Round the world"])
  expect_to_run_on(
    screen,
    edit network,
    Puzzle.round_the_world.start(),
    "Can knot",
    settings: gentle,
  )

  click_all(screen.tab, ["Traffic", "Small", "Undo"])
  wait(40ms)
  network = opening_network()
  expect_to_run_on(screen, edit network, copy network.traffic.layout, "Can knot")
}

test "a cross marks a sender that has no route, and the figures count it" {
  set_time_limit(5m)
  screen = looking.open()
  screen.tab.click("Pause")
  click_all(screen.tab, [
    "Across first", "Ban east to south", "Ban west to south", "Cut the top seam",
  ])

  wait(7s)

  var network = opening_network()
  changes = banning([:east_south, :west_south]) + [Change.cut_seam(:top)]
  network.lay_out(layout_of(medium, changes, scheme: :across_first))
  network.tick(Settings {})
  senders = network.take_events()
    .filter_map(event => if event is :gave_up(trip) { trip.from } else { none })
  screen.tab.press(".")
  expect screen.flashes_at([screen.beside(Lane { from: senders[0], heading: :east }, 0.0, 0.0)])
  expect figures(screen)[4] == "{senders.size}"
}

// With these bans some messages give up, so every figure is showing.
test "whatever has a tooltip can take the keyboard's focus" {
  set_time_limit(5m)
  screen = looking.open()
  click_all(screen.tab, [
    "Across first", "Ban east to south", "Ban west to south", "Cut the top seam",
  ])

  wait(500ms)
  expect screen.tab.count(css(".gauges [data-tip]")) == 2
  expect screen.tab.attribute(css(".gauges dl [data-tip]"), "data-tip")
    == "Messages that had no permitted route to their receivers."
  expect screen.tab.count(css("[data-tip]:not(button, [tabindex='0'])")) == 0
}
