// Helpers for tests that work the panel. A slider is set by its label, as in
// `tab.type("Crowding", "80")`.
import test_tabs { BrowserTab }
import ./rules/grid { Grid }
import ./rules/samples { large, medium, small, vast }

pub const cut_seams = ["Cut the side seam", "Cut the top seam"]
pub const second_lanes = ["Second lanes at the side seam", "Second lanes at the top seam"]

const sizes = [("Small", small), ("Medium", medium), ("Large", large), ("Vast", vast)]

pub fn click_all(tab: BrowserTab, labels: [Str]) {
  for label in labels { tab.click(label) }
}

// The label of the button that chooses this grid.
pub fn label_of(grid: Grid) -> Str {
  sizes.first_where(size => size.1 == grid)?.0 else panic("it's one of the four sizes")
}

// Chooses Across first with both seams cut, on this grid. The Layout tab is left open.
pub fn wall_in(tab: BrowserTab, grid: Grid, pattern: Str = "Nearby") {
  click_all(tab, ["Layout", "Across first"])
  click_all(tab, cut_seams)
  click_all(tab, ["Traffic", label_of(grid), pattern, "Layout"])
}
