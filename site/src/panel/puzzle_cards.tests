import test_tabs { BrowserTab, css, open_tab }
import ../clicking { click_all }

with test_tabs

// The card has the title, the task, the goals and Leave. The trial's bar may lie over the panel.
fn expect_in_sight(tab: BrowserTab, puzzle: Puzzle) {
  expect tab.texts(css(".puzzle h2")) == [puzzle.title]
  (card, panel) = (tab.bounding_box(css(".puzzle")), tab.bounding_box(css(".panel")))
  expect panel.y <= card.y and card.y + card.height <= panel.y + panel.height
  expect not card.overlaps(tab.bounding_box(css(".trial-controls")))
}

fn open_from_list(tab: BrowserTab, puzzle: Puzzle) { click_all(tab, ["Puzzles", puzzle.title]) }

test "the last two puzzles open with their titles in sight in a laptop's window" {
  tab = open_tab("/")
  tab.resize(1366, 768)
  puzzle = each(Puzzle.scissors, Puzzle.local_laws)
  open_from_list(tab, puzzle)
  expect_in_sight(tab, puzzle)
}

// A laptop, a low window, and a phone.
const windows = [(1366, 768), (1100, 560), (390, 800)]

fn scroll_to_the_foot(tab: BrowserTab) { tab.scroll_by(css(".panel"), 0.0, 5000.0) }

test "every puzzle opens in sight from the list, even if it's the one that's open" {
  set_time_limit(2m)
  tab = open_tab("/")
  (width, height) = each(windows)
  tab.resize(width, height)
  for puzzle in Puzzle.all {
    for _ in 0..2 {
      tab.click("Puzzles")
      scroll_to_the_foot(tab)
      tab.click(puzzle.title)
      expect_in_sight(tab, puzzle)
    }
  }
}

// The panel is scrolled until the button is at its very top.
test "the next puzzle opens in sight" {
  set_time_limit(2m)
  tab = open_tab("/")
  (width, height) = each(windows)
  tab.resize(width, height)
  open_from_list(tab, :one_each_way)
  click_all(tab, ["Ban north to west", "Ban south to west"])
  above = tab.bounding_box("Next puzzle").y - tab.bounding_box(css(".panel")).y
  tab.scroll_by(css(".panel"), 0.0, above + 4.0)
  tab.click("Next puzzle")
  expect_in_sight(tab, :loophole)
}
