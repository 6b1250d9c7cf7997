import test_tabs { BrowserTab, css, open_tab }

with test_tabs

// The card has the title, the task, the goals and Leave. The trial's bar may lie over the panel.
fn expect_in_sight(tab: BrowserTab, puzzle: Puzzle) {
  expect tab.texts(css(".puzzle h2")) == [puzzle.title]
  (card, panel) = (tab.bounding_box(css(".puzzle")), tab.bounding_box(css(".panel")))
  expect panel.y <= card.y and card.y + card.height <= panel.y + panel.height
  expect not card.overlaps(tab.bounding_box(css(".trial-controls")))
}

fn open_from_list(tab: BrowserTab, puzzle: Puzzle) {
  for label in ["Puzzles", puzzle.title] { tab.click(label) }
}

test "the last two puzzles open with their titles in sight in a laptop's window" {
  tab = open_tab("/")
  tab.resize(1366, 768)
  puzzle = each(Puzzle.scissors, Puzzle.local_laws)
  open_from_list(tab, puzzle)
  expect_in_sight(tab, puzzle)
}
