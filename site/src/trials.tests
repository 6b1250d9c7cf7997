import test_tabs { BrowserTab, becomes_true, css, open_tab, wait }
import ./clicking { click_all, cut_seams, second_lanes, wall_in }
import ./looking { Screen }
import ./rules/grid { Grid, Link }
import ./rules/layout { Layout }
import ./rules/puzzles { Puzzle }
import ./rules/run { Point }
import ./rules/samples { both_cut, junction_in, layout_of, medium, small }
import ./rules/schemes { Scheme }
import ./rules/trial { trial_of }

with test_tabs

fn finish(tab: BrowserTab) { expect becomes_true(10s, () => not tab.is_visible("Stop")) }

fn run_trial(tab: BrowserTab) {
  tab.click("Run a trial")
  finish(tab)
}

// The words in a row of the table, counting from 1 at the top.
fn row_in(tab: BrowserTab, place: Int) -> List<Text> {
  tab.texts(css(".trial-rows tbody tr:nth-child({place}) td > *"))
}

fn titles_in(tab: BrowserTab) -> List<Text> { tab.texts(css(".trial-rows strong")) }

fn note_in(tab: BrowserTab) -> List<Text> { tab.texts(css("#trial-note")) }

fn first_delay(trial: Trial) -> Text { trial.points[0].mean_delay()?.to_fixed(1) else "none" }

test "a row has a trial's figures, which are the same at another Speed and Crowding" {
  set_time_limit(2m)
  tab = open_tab("/")
  wall_in(tab, medium)
  run_trial(tab)
  trial = trial_of(layout_of(medium, both_cut, scheme: :across_first), :nearby)
  expect row_in(tab, 1) == [
    "1 Across first",
    "Knot-free",
    "Medium, Nearby, Length 7, both seams cut, no other cuts",
    first_delay(trial),
    "{trial.carried()}%",
  ]

  tab.click("Traffic")
  tab.type("Crowding", "75")
  tab.type("Speed", "22")
  run_trial(tab)
  expect row_in(tab, 1)[1..] == row_in(tab, 2)[1..]
}

test "with both seams cut, a textbook scheme has exactly these figures" {
  set_time_limit(2m)
  (grid, pattern, scheme, delay, carries) = each(
    (small, "Transpose", "Negative first", "13.8", "20%"),
    (small, "Transpose", "Across first", "13.7", "15%"),
    (medium, "Nearby", "West first", "21.4", "5%"),
  )
  tab = open_tab("/")
  wall_in(tab, grid, pattern: pattern)
  tab.click(scheme)
  run_trial(tab)
  expect row_in(tab, 1)[0] == "1 {scheme}" and row_in(tab, 1)[3..] == [delay, carries]
}

test "a trial that knots says so, and leaves the paused worms and their figures as they were" {
  set_time_limit(5m)
  tab = looking.open().tab
  tab.click("Pause")
  before = tab.texts(css(".gauges dd"))
  run_trial(tab)
  trial = trial_of(Layout(medium), :nearby)
  expect row_in(tab, 1) == [
    "1 Anything goes",
    "Can knot",
    "Medium, Nearby, Length 7, plain seams, no cuts",
    first_delay(trial),
    "{trial.carried()}%",
    "Knotted at {trial.carried() + 1}%",
  ]

  expect tab.texts(css(".gauges dd")) == before and before[0] != "0"
}

test "the live worms go on just as they would without a trial" {
  set_time_limit(5m)
  var figures = List<List<Text>>()
  for has_trial in [false, true] {
    tab = looking.open().tab
    if has_trial { tab.click("Run a trial") }
    wait(3100ms)
    figures.push(tab.texts(css(".gauges dd")))
    expect titles_in(tab).is_empty() != has_trial
    tab.close()
  }

  expect figures[0] == figures[1]
}

test "a layout that can knot is called that, even if it didn't" {
  tab = open_tab("/")
  click_all(tab, ["Across first", "Traffic", "Small", "Transpose"])
  tab.type("Length", "12")
  run_trial(tab)
  expect row_in(tab, 1)[1..3] == ["Can knot", "Small, Transpose, Length 12, plain seams, no cuts"]
  expect tab.count(css(".remark")) == 0
}

test "a trial can't be run while trips are stranded, or in a puzzle" {
  set_time_limit(2m)
  screen = Screen { ..looking.open(), grid: small }
  tab = screen.tab
  click_all(tab, ["Traffic", "Small", "Layout", "Across first"])
  click_all(tab, second_lanes)
  screen.tap(6.0, 3.5)
  screen.tap(8.5, 5.0)
  expect tab.is_disabled("Run a trial") and note_in(tab) == ["Some trips have no route."]

  click_all(tab, second_lanes)
  for puzzle in Puzzle.all {
    expect tab.is_enabled("Run a trial")
    click_all(tab, ["Puzzles", puzzle.title])
    expect tab.is_disabled("Run a trial") and note_in(tab) == ["Leave the puzzle to run a trial."]
    tab.click("Leave")
  }
}

test "a trial on Vast goes on unchanged beside the live worms, until Stop discards it alone" {
  set_time_limit(5m)
  tab = looking.open().tab
  wall_in(tab, small)
  run_trial(tab)
  earlier = row_in(tab, 1)
  click_all(tab, ["Traffic", "Vast", "Layout"])
  expect tab.is_disabled("Run a trial") and note_in(tab) == ["The trips are still being counted."]

  wait(50ms)
  delivered = tab.texts(css(".gauges dd"))[1]
  tab.click("Run a trial")
  expect tab.is_disabled("Run a trial") and note_in(tab) == ["A trial is running."]
  tab.click("West first")
  expect tab.texts(css(".verdict h2, .reach")) == ["Knot-free", "Counting the trips…"]
  wait(20ms)
  expect tab.texts(css(".reach")) == ["Every junction can reach every other."]

  expect becomes_true(5s, () => tab.is_visible("Trying 2%…"))
  expect row_in(tab, 1) == [
    "2 Across first",
    "Knot-free",
    "Vast, Nearby, Length 7, both seams cut, no other cuts",
    "30.9",
    "–",
    "Trying 2%…",
  ]

  expect tab.texts(css(".gauges dd"))[1] != delivered

  tab.click("Stop")
  wait(500ms)
  expect titles_in(tab).size == 1 and row_in(tab, 1) == earlier and tab.is_enabled("Run a trial")
}

test "the last six trials are kept, and one that's stopped pushes none out" {
  set_time_limit(2m)
  tab = open_tab("/")
  click_all(tab, ["Traffic", "Small"])
  for _ in 0..6 { run_trial(tab) }
  click_all(tab, ["Run a trial", "Stop"])
  wait(1s)
  expect titles_in(tab) == [6, 5, 4, 3, 2, 1].map(number => "{number} Anything goes")

  run_trial(tab)
  expect titles_in(tab) == [7, 6, 5, 4, 3, 2].map(number => "{number} Anything goes")
  tab.reload()
  expect titles_in(tab).is_empty()
}

fn curves_in(tab: BrowserTab) -> List<Text> { tab.texts(css(".curve text")) }

test "the chart has the trials of the present size, pattern and Length, and the rest keep their rows" {
  set_time_limit(2m)
  tab = open_tab("/")
  wall_in(tab, small, pattern: "Transpose")
  run_trial(tab)
  tab.click("Negative first")
  run_trial(tab)
  expect curves_in(tab) == ["1", "2"]
  expect tab.texts(css(".axis-name")) == ["Load", "Mean delay, in ticks"]

  tab.click("Traffic")
  match each(0..3) {
    0 => tab.click("Nearby")
    1 => tab.click("Medium")
    else => tab.type("Length", "8")
  }

  expect curves_in(tab).is_empty() and titles_in(tab) == ["2 Negative first", "1 Across first"]
  expect tab.is_visible("No trial has this size, pattern and Length.")
}

test "points appear as they're measured, and go when the trial is stopped" {
  tab = open_tab("/")
  wall_in(tab, small)
  tab.click("Run a trial")
  expect becomes_true(1s, () => tab.is_visible("Trying 4%…")) and tab.count(css(".curve .dot")) == 3
  tab.click("Stop")
  expect tab.count(css(".curve .dot")) == 0
}

test "a load that knotted has a cross, and no dot" {
  tab = open_tab("/")
  run_trial(tab)
  expect tab.count(css(".curve .cross")) == 1
  expect tab.count(css(".curve .dot")) == trial_of(Layout(medium), :nearby).carried()
}

fn figures_in(tab: BrowserTab) -> List<Text> { tab.texts(css(".load-figures td")) }

fn figures_of(title: Text, point: Point) -> List<Text> {
  counts = [point.made, point.delivered, point.left].map(count => count.with_commas())
  [title] + counts + [point.mean_delay()?.to_fixed(1) else "knotted"]
}

test "the keyboard shows each load's figures, for each trial that tried it" {
  set_time_limit(2m)
  tab = open_tab("/")
  click_all(tab, ["Traffic", "Small"])
  run_trial(tab)
  wall_in(tab, small)
  run_trial(tab)
  (open, safe) = (
    trial_of(Layout(small), :nearby),
    trial_of(layout_of(small, both_cut, scheme: :across_first), :nearby),
  )
  expect figures_in(tab).is_empty() and open.points[open.carried()].is_knotted

  tab.press_in("Hide results", "tab")
  for k, point in safe.points {
    expect tab.texts(css(".load-figures th"))
      == ["At {k + 1}%", "Made", "Delivered", "Left", "Mean delay"]
    older = open.points.get(k).map(it => figures_of("1 Anything goes", it)) else []
    expect figures_in(tab) == figures_of("2 Across first", point) + older
    tab.press("right")
  }

  // It stops at the last load, and at the first.
  tab.press("left")
  expect tab.is_visible("At {safe.carried()}%")
  for key in ["home", "left", "right"] { tab.press(key) }
  expect tab.is_visible("At 2%")
  tab.press("shift+tab")
  expect figures_in(tab).is_empty()
}

test "pointing at a dot or a cross shows that load's figures" {
  set_time_limit(2m)
  tab = open_tab("/")
  tab.resize(1366, 768)
  run_trial(tab)
  trial = trial_of(Layout(medium), :nearby)
  tab.hover(css(".curve .dot:nth-of-type(2)"))
  expect figures_in(tab) == figures_of("1 Anything goes", trial.points[1])
  tab.hover(css(".curve .cross"))
  expect figures_in(tab) == figures_of("1 Anything goes", trial.points[trial.carried()])
  tab.hover("Run a trial")
  expect figures_in(tab).is_empty()
}

test "in a laptop's window, three curves are apart on one chart beside the grid" {
  set_time_limit(5m)
  tab = open_tab("/")
  tab.resize(1366, 768)
  wall_in(tab, medium)
  run_trial(tab)
  for scheme in ["Across first", "West first"] {
    click_all(tab, cut_seams[..] + second_lanes + [scheme])
    run_trial(tab)
  }

  (grid, chart) = (tab.bounding_box(css("canvas")), tab.bounding_box(css(".chart")))
  listed = tab.bounding_box(css(".trial-rows"))
  expect grid.width > 600.0 and chart.x >= grid.x + grid.width and chart.x + chart.width <= 1366.0
  expect chart.y >= 0.0 and listed.y + listed.height <= 768.0

  // At 5%, the second trial is the quickest and the third is the slowest.
  heights = tab.bounding_boxes(css(".curve .dot:nth-of-type(5)")).map(box => box.y)
  expect heights is [cut, doubled, west] and doubled - 8.0 > cut > west + 8.0
}

test "the results fit a phone" {
  tab = open_tab("/")
  tab.resize(390, 800)
  run_trial(tab)
  expect not tab.overflows_horizontally(css(".panel"))
    and not tab.overflows_horizontally(css(".trial-rows"))
}

fn chosen_in(tab: BrowserTab) -> List<Text> { tab.texts(css(".row-link[aria-pressed=true]")) }

// How much light there is in the middle of a link.
fn light_on(screen: Screen, link: Link) -> Int {
  (x, y) = (F64(screen.grid.column(link.from)), F64(screen.grid.row(link.from)))
  color = if link.is_vertical {
    screen.color_at(x + 0.5, y + 1.0)
  } else {
    screen.color_at(x + 1.0, y + 0.5)
  }

  color.r + color.g + color.b
}

// In this window the results have a column of their own.
fn open_wide(grid: Grid) -> Screen {
  screen = looking.open_empty(grid)
  screen.tab.resize(1366, 600)
  screen
}

test "with a Transpose row chosen, links glow by their crossings, and none east of column 8" {
  set_time_limit(5m)
  screen = open_wide(small)
  scheme = each(Scheme.across_first, Scheme.negative_first)
  wall_in(screen.tab, small, pattern: "Transpose")
  screen.tab.click(scheme.label)
  run_trial(screen.tab)
  screen.tab.click("1 {scheme.label}")
  screen.draw()

  trial = trial_of(layout_of(small, both_cut, scheme: scheme), :transpose)
  expect screen.tab.has_text(css(".glow-note"), "crossed it at {trial.carried()}%.")
  var seen = List<(Int, Int)>()
  for column in 0..11 {
    for link in [small.link(column + 12, :east), small.link(column + 72, :south)] {
      count = trial.crossings[link.index()]
      expect (light_on(screen, link) > 130) == (count > 0) and (column < 8 or count == 0)
      seen.push((count, light_on(screen, link)))
    }
  }

  for (count, light) in seen {
    expect seen.all(other => other.0 <= count * 3 / 2 or other.1 > light)
  }
}

test "a Hot spot row brings back its layout, glowing brightest in column 13, until a link is cut" {
  set_time_limit(5m)
  screen = open_wide(medium)
  tab = screen.tab
  wall_in(tab, medium, pattern: "Hot spot")
  run_trial(tab)
  tab.click("1 Across first")

  // The worms that the page opened with have to arrive first.
  wait(15s)
  screen.draw()
  above = medium.link(junction_in(medium, 13, 8), :north)
  light = light_on(screen, above)
  for column in 1..24 by 2 {
    expect light > light_on(screen, medium.link(junction_in(medium, column, 7), :east))
    expect light > light_on(screen, medium.link(junction_in(medium, column + 1, 8), :north))
  }

  screen.tap(4.0, 3.5)
  wait(7s)
  screen.draw()
  expect chosen_in(tab).is_empty() and screen.has_sign_at(4.0, 3.5)
  expect light_on(screen, above) < light / 3

  click_all(tab, ["Traffic", "Small", "1 Across first"])
  wait(50ms)
  screen.draw()
  expect tab.is_visible("24 by 16 junctions") and not screen.has_sign_at(4.0, 3.5)
  expect light_on(screen, above) == light
  tab.click("Undo")
  expect tab.is_visible("12 by 8 junctions") and chosen_in(tab).is_empty()
}

test "choosing a row leaves a puzzle, and brings back just its pattern, Length and layout" {
  tab = open_tab("/")
  wall_in(tab, small, pattern: "Hot spot")
  tab.click("Traffic")
  tab.type("Length", "11")
  run_trial(tab)
  tab.type("Length", "4")
  tab.type("Crowding", "15")
  click_all(tab, ["Transpose", "Layout", "North last", "Puzzles", "Local laws", "1 Across first"])
  expect tab.count(css(".puzzle")) == 0 and chosen_in(tab) == ["1 Across first"]
  expect tab.texts(css(".schemes [aria-pressed=true]")) == ["Across first"]

  tab.click("Undo")
  expect tab.texts(css(".schemes [aria-pressed=true]")) == ["North last"]
  tab.click("Traffic")
  expect tab.texts(css(".patterns [aria-pressed=true], output"))
    == ["Hot spot", "15%", "11 lanes", "5 ticks/s"]
}

test "the glow goes for good if the layout, pattern or Length changes, or the row is chosen again" {
  tab = open_tab("/")
  click_all(tab, ["Traffic", "Small"])
  run_trial(tab)
  tab.click("1 Anything goes")
  tab.type("Crowding", "15")
  tab.type("Speed", "9")
  expect chosen_in(tab) == ["1 Anything goes"]

  match each(0..5) {
    0 => click_all(tab, ["Layout", "West first", "Undo"])
    1 => click_all(tab, ["Transpose", "Nearby"])
    2 => for length in ["8", "7"] { tab.type("Length", length) }
    3 => click_all(tab, ["Puzzles", "Local laws", "Leave"])
    else => tab.click("1 Anything goes")
  }

  expect chosen_in(tab).is_empty()
}

test "a row that's chosen and then stopped doesn't pass its glow on to the next" {
  tab = open_tab("/")
  click_all(tab, ["Run a trial", "1 Anything goes"])
  expect chosen_in(tab) == ["1 Anything goes"]
  tab.click("Stop")
  run_trial(tab)
  expect chosen_in(tab).is_empty() and titles_in(tab) == ["1 Anything goes"]
}

test "the whole of a row can be clicked" {
  tab = open_tab("/")
  tab.resize(1366, 768)
  run_trial(tab)
  tab.point_at(css(".trial-rows tbody tr"), 340.0, 45.0)
  tab.pointer_down()
  tab.pointer_up()
  expect chosen_in(tab) == ["1 Anything goes"]
}

test "the results can be hidden, and come back for the next trial" {
  tab = open_tab("/")
  run_trial(tab)
  tab.click("Hide results")
  expect titles_in(tab).is_empty()
  tab.click(each("Show results", "Run a trial"))
  expect titles_in(tab).has("1 Anything goes")
}
