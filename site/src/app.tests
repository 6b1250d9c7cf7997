// The page as a whole, with and without a GPU. Its other tests are in files named for their
// subjects.
import test_tabs { becomes_true, css, open_tab, wait }
import ./clicking { click_all, cut_seams }
import ./looking { is_gold }
import ./rules/grid { Lane }

with test_tabs

test "the example in README.md goes from the opening page to a trial's figures" {
  set_time_limit(5m)
  tab = looking.open().tab
  expect tab.is_visible("Can knot") and tab.has_text(css(".reason"), "these 12 gold lanes")
  tab.click("Across first")
  expect tab.is_visible("Can knot") and tab.has_text(css(".reason"), "all the way round the world")
  click_all(tab, cut_seams)
  expect tab.texts(css(".verdict h2, .reach"))
    == ["Knot-free", "Every junction can reach every other."]

  tab.click("Run a trial")
  expect becomes_true(10s, () => not tab.is_visible("Stop"))
  expect tab.texts(css(".trial-rows strong, .delay, .carries")) == ["1 Across first", "21.3", "9%"]
}

test "without a GPU, the page says what it needs" {
  tab = open_tab("/")
  wait(100ms)
  expect tab.is_visible("This page needs WebGPU.")
}

test "the world comes back after the GPU is lost, with the same layout" {
  set_time_limit(5m)
  screen = looking.open()
  screen.tab.click("Across first")
  screen.tab.lose_gpu(missing_for: 1s)
  wait(5s)
  screen.draw()
  expect is_gold(screen.color_of(Lane { from: 12, heading: :south }))
}
