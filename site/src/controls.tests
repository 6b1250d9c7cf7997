// The panel works without a GPU, so these tests are quick.
import test_tabs { BrowserTab, css, open_tab, wait }
import ./clicking { click_all, second_lanes, wall_in }
import ./looking { Screen }
import ./rules/samples { large, small, vast }
import ./rules/schemes { Scheme }
import ./rules/turns { Turn }

with test_tabs

fn verdict_in(tab: BrowserTab) -> List<Text> { tab.texts(css(".verdict h2, .verdict p")) }

test "banning turns changes the circle that's described" {
  tab = open_tab("/")
  expect verdict_in(tab) == [
    "Can knot",
    "Worms could wait on each other in these 12 gold lanes, going round clockwise. Ban one of its turns, or cut one of its links.",
    "Every junction can reach every other.",
  ]

  tab.click("Ban east to south")
  expect tab.has_text(css(".reason"), "these 12 gold lanes, going round anticlockwise")
  tab.click("Ban south to east")
  expect tab.has_text(css(".reason"), "these 24 gold lanes, in a figure of eight")
  tab.click("Across first")
  expect tab.has_text(css(".reason"), "these 16 gold lanes, all the way round the world")
}

test "the dials and the schemes follow each other" {
  tab = open_tab("/")
  tab.click("Ban north to west")
  tab.click("Ban south to west")
  expect tab.texts(css(".schemes [aria-pressed=true]")) == ["West first"]

  tab.click("Odd and even")
  expect tab.attribute("Ban north to west", "aria-pressed") == "mixed"
  expect tab.attribute("Ban north to east", "aria-pressed") == "false"
  tab.click("Ban north to west")
  expect tab.attribute("Ban north to west", "aria-pressed") == "true"
}

// A junction reaches only the 23 others in its row and the 15 in its column, out of 383.
test "too many bans strand most trips" {
  tab = open_tab("/")
  click_all(tab, [
    "Across first", "Ban east to south", "Ban east to north", "Ban west to south",
    "Ban west to north",
  ])

  expect tab.texts(css(".reach")) == ["No route for 91% of trips, like ○ to □."]
}

const all_joined = "Every junction can reach every other."
const few_stranded = "No route for 1% of trips, like ○ to □."

// Straight after a change, the verdict is in and the count isn't.
fn expect_a_slow_count(tab: BrowserTab, answer: Str) {
  expect tab.texts(css(".verdict h2, .reach")) == ["Knot-free", "Counting the trips…"]
  wait(50ms)
  expect tab.texts(css(".reach")) == [answer]
}

test "one cut on a large grid strands trips, and the panel says so" {
  set_time_limit(2m)
  screen = Screen { tab: open_tab("/"), grid: each(large, vast) }
  wall_in(screen.tab, screen.grid)
  wait(50ms)
  screen.tap(10.0, 1.5)
  expect_a_slow_count(screen.tab, few_stranded)
  screen.tab.click("Undo")
  expect_a_slow_count(screen.tab, all_joined)
  screen.tab.click("Redo")
  expect_a_slow_count(screen.tab, few_stranded)
}

// In a test, a worker's job takes 10 ms.
test "a count that's overtaken by a change is never shown" {
  set_time_limit(2m)
  screen = Screen { tab: open_tab("/"), grid: large }
  wall_in(screen.tab, large)
  screen.tap(10.0, 1.5)
  wait(50ms)
  screen.tab.click("Undo")
  wait(each(0ms, 5ms, 50ms))
  screen.tab.press("ctrl+shift+z")
  always(() => screen.tab.texts(css(".reach")) != [all_joined], () => wait(50ms))
  expect screen.tab.texts(css(".reach")) == [few_stranded]
}

test "if second lanes at both seams may be what strands trips, the panel adds why" {
  set_time_limit(2m)
  tab = looking.open().tab
  click_all(tab, ["Traffic", "Small", "Layout", "Across first"])
  click_all(tab, second_lanes)
  expect verdict_in(tab)[2..] == [all_joined]

  click_all(tab, second_lanes)
  screen = Screen { tab, grid: small }
  screen.tap(6.0, 3.5)
  screen.tap(8.5, 5.0)
  expect verdict_in(tab)[2..] == [all_joined]

  place = tab.bounding_box("Second lanes at the top seam")
  click_all(tab, second_lanes)
  expect verdict_in(tab)[2..] == [few_stranded, "A trip can cross only one seam with second lanes."]
  expect tab.bounding_box("Second lanes at the top seam") == place

  click_all(tab, second_lanes)
  expect verdict_in(tab)[2..] == [all_joined]

  // Trips are stranded again, but just one seam has second lanes.
  click_all(tab, [each(second_lanes), "Ban east to south"])
  expect verdict_in(tab)[2..] is [line] and line.starts_with("No route")
}

// The small grid has no junction at that column and row.
test "undoing or redoing a change of size lets go of the chosen junction" {
  tab = open_tab("/")
  (way_back, keys) = each(("Medium", "ctrl+z"), ("Undo", "ctrl+shift+z"))
  click_all(tab, ["Traffic", "Small", way_back])
  Screen { tab }.tap_junction(13, 9)
  expect tab.texts(css(".scope")) == ["at column 13, row 9"]

  tab.press_in("Start over", keys)
  expect tab.texts(css(".scope")) == ["click one to ban it everywhere"]
}

test "a click on a junction narrows the dials to it" {
  tab = open_tab("/")
  tab.click("Traffic")
  Screen { tab }.tap_junction(13, 9)
  expect tab.texts(css(".scope")) == ["at column 13, row 9"]

  tab.click("Ban east to south")
  expect tab.attribute("Ban east to south", "aria-pressed") == "true"
  tab.click("Everywhere")
  expect tab.attribute("Ban east to south", "aria-pressed") == "mixed"
}

// The middle of this puzzle's grid is on a link.
test "a click with the right button doesn't cut a link" {
  tab = open_tab("/")
  click_all(tab, ["Puzzles", "A ragged edge"])
  tab.right_click(css("canvas"))
  expect tab.has_text(css(".puzzle"), "(0 so far)")
  tab.click(css("canvas"))
  expect tab.has_text(css(".puzzle"), "(1 so far)")
}

// Whether the layout is untouched, and which junction is chosen.
fn choices_in(tab: BrowserTab) -> (Bool, List<Text>) {
  (tab.is_disabled("Undo"), tab.texts(css(".scope")))
}

// The middles of these grids are a link that runs down, one that runs across, and a junction.
test "the right button changes nothing where the main one would" {
  tab = open_tab("/")
  click_all(tab, ["Puzzles", each("A ragged edge", "Scissors only", "Local laws")])
  untouched = choices_in(tab)
  tab.right_click(css("canvas"))
  expect choices_in(tab) == untouched
  tab.click(css("canvas"))
  expect choices_in(tab) != untouched
}

test "a link can be cut with the keyboard alone" {
  tab = open_tab("/")
  click_all(tab, ["Puzzles", "A ragged edge"])
  tab.press_in("Cut the top seam", "tab")
  expect tab.is_focused(css("canvas"))
  tab.press("enter")
  expect tab.has_text(css(".puzzle"), "(1 so far)")
}

// The grid is 5 by 4, and the walk starts on the link above column 3 of row 3.
test "the arrow keys reach every junction and every link, over both seams" {
  tab = open_tab("/")
  click_all(tab, ["Puzzles", "A ragged edge"])
  (across, columns) = each(("right", [3, 4, 5, 1, 2]), ("left", [3, 2, 1, 5, 4]))
  (onward, rows, pick) = each(("down", [3, 4, 1, 2], "enter"), ("up", [2, 1, 4, 3], "space"))
  tab.press_in("Cut the top seam", "tab")
  for row in rows {
    tab.press(onward)
    for column in columns {
      for key in [pick, across, pick, across] { tab.press(key) }
      expect tab.texts(css(".scope")) == ["at column {column}, row {row}"]
    }

    tab.press(onward)
    for _ in columns {
      for key in [pick, across] { tab.press(key) }
    }
  }

  expect tab.has_text(css(".puzzle"), "(40 so far)")
}

test "under Odd and even, column 13 has an odd column's bans" {
  tab = open_tab("/")
  tab.click("Odd and even")
  Screen { tab }.tap_junction(13, 9)
  expect tab.texts(css(".scope")) == ["at column 13, row 9"]
  expect tab.attribute("Ban north to west", "aria-pressed") == "true"
  expect tab.attribute("Ban east to south", "aria-pressed") == "false"
}

// Each scheme's rule as its tooltip words it, for a column as the panel numbers it.
fn is_ruled_out(scheme: Scheme, turn: Turn, column: Int) -> Bool {
  match scheme {
    :anything_goes => false
    :across_first => turn.from is :north | :south
    :west_first => turn.to == :west
    :north_last => turn.from == :north
    :negative_first => (turn.from is :east | :north) and (turn.to is :west | :south)
    :odd_even => if column % 2 == 0 { turn.from == :east } else { turn.to == :west }
  }
}

test "at a junction, each scheme bans just the turns that its words rule out" {
  set_time_limit(2m)
  tab = open_tab("/")
  column = each(1, 2, 24)
  Screen { tab }.tap_junction(column, 9)
  expect tab.texts(css(".scope")) == ["at column {column}, row 9"]
  for scheme in Scheme.all {
    tab.click(scheme.label)
    banned = Turn.all.filter(
      turn => tab.attribute("Ban {turn.from.name} to {turn.to.name}", "aria-pressed") == "true"
    )
    expect banned == Turn.all.filter(turn => is_ruled_out(scheme, turn, column))
  }
}

test "a scheme is knot-free once both seams have second lanes or are cut" {
  tab = open_tab("/")
  tab.click("West first")
  tab.click("Second lanes at the top seam")
  expect tab.has_text(css(".reason"), "these 24 gold lanes, all the way round the world")
  tab.click("Cut the side seam")
  expect verdict_in(tab)[0] == "Knot-free"
    and verdict_in(tab)[2] == "Every junction can reach every other."
  expect tab.texts(css(".seam [aria-pressed=true]")) == ["Cut", "Second lanes"]

  tab.click("Cut the side seam")
  expect verdict_in(tab)[0] == "Can knot"
}

test "another size of grid keeps the rules" {
  tab = open_tab("/")
  scheme = each("Odd and even", "North last")
  click_all(tab, [scheme, "Cut the top seam", "Second lanes at the side seam", "Traffic", "Small"])
  expect tab.is_visible("12 by 8 junctions") and verdict_in(tab)[0] == "Knot-free"

  tab.click("Layout")
  expect tab.texts(css(".panel [aria-pressed=true].small")) == [scheme, "Second lanes", "Cut"]
}

test "another size of grid keeps Odd and even with a further ban" {
  tab = open_tab("/")
  click_all(tab, ["Odd and even", "Ban west to north", "Cut the side seam", "Cut the top seam"])
  expect verdict_in(tab)[0] == "Knot-free"
  click_all(tab, ["Traffic", "Small"])
  expect verdict_in(tab)[0] == "Knot-free"
}

test "a puzzle's goals are ticked off, and leaving it brings back the layout from before" {
  tab = open_tab("/")
  click_all(tab, ["North last", "Puzzles", "One each way", "Ban north to west"])
  expect tab.texts(css(".puzzle li.met")) == ["Done: The seams cut, and nothing else"]
  expect not tab.is_visible("Next puzzle")

  tab.click("Ban south to west")
  expect tab.count(css(".puzzle li.met")) == 3
    and tab.has_text(css(".toast"), "You solved “One each way”.")
  tab.click("Next puzzle")
  expect tab.texts(css(".puzzle h2")) == ["The loophole"]

  tab.click("Traffic")
  expect tab.texts(css("output")) == ["50%", "3 lanes", "2 ticks/s"]

  tab.click("Leave")
  expect tab.texts(css("output")) == ["40%", "7 lanes", "5 ticks/s"]
  tab.click("Layout")
  expect tab.texts(css(".schemes [aria-pressed=true]")) == ["North last"]
  tab.click("Puzzles")
  expect tab.is_visible("One each way, solved") and tab.is_visible("The loophole")
}

test "a puzzle stays solved after starting over, and Undo brings back its answer" {
  tab = open_tab("/")
  click_all(tab, ["Puzzles", "Round the world"])
  click_all(tab, second_lanes)
  expect tab.has_text(css(".toast"), "You solved “Round the world”.")

  tab.click("Start over")
  expect tab.texts(css(".schemes [aria-pressed=true], .seam [aria-pressed=true]"))
    == ["Across first"]
  expect verdict_in(tab)[0] == "Can knot" and tab.is_visible("Next puzzle")
  tab.click("Puzzles")
  expect tab.is_visible("Round the world, solved")

  tab.click("Undo")
  expect verdict_in(tab)[0] == "Knot-free"
}

test "Crowding goes up to 80, Length to 24 and Speed to 30" {
  tab = open_tab("/")
  tab.click("Traffic")
  (slider, most) = each(("Crowding", "80"), ("Length", "24"), ("Speed", "30"))
  expect tab.attribute(slider, "max") == most
}

test "a puzzle always uses Nearby, and leaving it brings back the pattern" {
  tab = open_tab("/")
  chosen = css(".patterns [aria-pressed=true]")
  tab.click("Traffic")
  expect tab.texts(chosen) == ["Nearby"]

  click_all(tab, ["Hot spot", "Puzzles", "Local laws", "Traffic"])
  expect tab.texts(chosen) == ["Nearby"] and tab.is_disabled("Transpose")
  tab.click("Leave")
  expect tab.texts(chosen) == ["Hot spot"] and tab.is_enabled("Transpose")
}

test "a look at a puzzle keeps what Undo could bring back, and leaving it keeps the attempt" {
  tab = open_tab("/")
  click_all(tab, ["West first", "Start over", "Puzzles", "Local laws", "North last", "Leave"])
  expect not tab.is_disabled("Undo")
  tab.click("Undo")
  expect tab.texts(css(".schemes [aria-pressed=true]")) == ["West first"]

  click_all(tab, ["Puzzles", "Local laws"])
  expect tab.texts(css(".schemes [aria-pressed=true]")) == ["North last"]
}

test "a change can be undone and redone, and so can starting over" {
  tab = open_tab("/")
  expect tab.is_disabled("Undo")
  click_all(tab, ["West first", "North last", "Undo"])
  expect tab.texts(css(".schemes [aria-pressed=true]")) == ["West first"]
  tab.press("ctrl+shift+z")
  expect tab.texts(css(".schemes [aria-pressed=true]")) == ["North last"]

  tab.click("Start over")
  expect tab.texts(css(".schemes [aria-pressed=true]")) == ["Anything goes"]
  tab.press("ctrl+z")
  expect tab.texts(css(".schemes [aria-pressed=true]")) == ["North last"]
}

test "the last 200 changes can be undone, and no more" {
  set_time_limit(2m)
  tab = open_tab("/")
  tab.click("West first")
  for _ in 0..200 { tab.click("Cut the side seam") }
  for _ in 0..200 {
    expect tab.is_enabled("Undo")
    tab.click("Undo")
  }

  expect tab.is_disabled("Undo")
  expect tab.texts(css(".schemes [aria-pressed=true]")) == ["West first"]
  expect tab.attribute("Cut the side seam", "aria-pressed") == "false"
}

test "Redo is enabled just while there's something to redo" {
  screen = Screen { tab: open_tab("/") }
  expect screen.tab.is_disabled("Redo")
  screen.tap(20.0, 3.5)
  screen.tab.click("Undo")
  expect screen.tab.is_enabled("Redo")
  screen.tap(4.0, 3.5)
  expect screen.tab.is_disabled("Redo")
}

test "the help explains the colors" {
  tab = open_tab("/")
  tab.press("?")
  expect tab.has_text(css("dialog"), "Gray worms are stuck behind a knot.")
  expect tab.has_text(css("dialog"), "A no-entry sign stands on a link that's cut")
  expect tab.has_text(css("dialog"), "A red rail is a turn that's banned at that junction.")
  expect tab.has_text(css("dialog"), "A cross is a message that gave up, because it had none.")
  tab.click("Close")
  expect tab.count(css("dialog")) == 0
}

test "the help explains patterns, trials and the glow" {
  tab = open_tab("/")
  tab.click("Help")
  for words in [
    "Column c, row r sends to column r, row c",
    "Two orange rings mark the hot spot",
    "The layout carries the load before that.",
    "each link glows by how many segments crossed it",
  ] {
    expect tab.has_text(css("dialog"), words)
  }
}

test "the help explains detours" {
  tab = open_tab("/")
  tab.click("Help")
  expect tab.has_text(css("dialog"), "A worm whose way ahead is closed takes a detour")
}

test "the help opens at its title in a laptop's window" {
  tab = open_tab("/")
  tab.resize(1366, 768)
  tab.click("Help")
  expect tab.bounding_box(css("dialog h2", text: "What you're looking at")).y
    > tab.bounding_box(css("dialog")).y
}

test "no run of clicks breaks the page" {
  set_time_limit(2m)
  open_tab("/").run_random_steps(60)
}

test "the page fits a phone, with the canvas above the panel" {
  tab = open_tab("/")
  tab.resize(390, 800)
  expect not tab.overflows_horizontally(css(".panel"))
  expect tab.bounding_box(css(".gauges")).x >= 0.0
  expect tab.bounding_box(css("canvas")).height <= tab.bounding_box(css(".panel")).y + 1.0
}
