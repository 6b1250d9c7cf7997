// The page as a whole, with and without a GPU. Its other tests are in files named for their
// subjects.
import test_tabs { open_tab, wait }
import ./looking { is_gold }
import ./rules/grid { Lane }

with test_tabs

test "without a GPU, the page says what it needs" {
  tab = open_tab("/")
  wait(100ms)
  expect tab.is_visible("This page needs WebGPU.")
}

test "the world comes back after the GPU is lost, with the same layout" {
  set_time_limit(5m)
  screen = looking.open()
  screen.tab.click("Across first")
  screen.tab.lose_gpu(missing_for: 1s)
  wait(5s)
  screen.draw()
  expect is_gold(screen.color_of(Lane { from: 12, heading: :south }))
}
