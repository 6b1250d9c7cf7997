// Helpers for tests that look at the picture.
import test_tabs { BrowserTab, TestColor, css, open_blank_tab, wait }
import ./clicking { click_all }
import ./rules/grid { Grid, Lane }
import ./rules/samples { medium }

// A tab, and the grid that its canvas shows whole.
pub data Screen { tab: BrowserTab, grid: Grid = medium }

pub fn open() -> Screen {
  tab = open_blank_tab()
  tab.add_gpu()
  tab.resize(1100, 560)
  tab.set_gpu_drawing(false)
  tab.visit("/")
  Screen { tab }
}

// No worms are sent. On Medium, those that the page opened with have still to arrive.
pub fn open_empty(grid: Grid) -> Screen {
  tab = open().tab
  tab.click("Traffic")
  tab.type("Crowding", "0")
  click_all(tab, [clicking.label_of(grid), "Layout"])
  Screen { tab, grid }
}

// The GPU is slow in a test, so it only draws when it's asked to.
pub fn Screen.draw(self) {
  @tab.set_gpu_drawing(true)
  wait(40ms)
  @tab.set_gpu_drawing(false)
}

// Where a point of the world is on the canvas.
pub fn Screen.pixel_of(self, x: F64, y: F64) -> (F64, F64) {
  box = @tab.bounding_box(css("canvas"))
  (width, height) = (F64(@grid.width), F64(@grid.height))
  scale = min(box.width / max(width, 5.0), box.height / max(height, 5.0)) * 0.88
  (box.width / 2.0 + (x - width / 2.0) * scale, box.height / 2.0 + (y - height / 2.0) * scale)
}

pub fn Screen.color_at(self, x: F64, y: F64) -> TestColor {
  (left, top) = @pixel_of(x, y)
  @tab.color_at(css("canvas"), left, top)
}

// The point that's `along` a lane's link from its start, and `aside` to the right of its middle.
pub fn Screen.beside(self, lane: Lane, along: F64, aside: F64) -> (F64, F64) {
  (dx, dy) = (F64(lane.heading.dx), F64(lane.heading.dy))
  (
    F64(@grid.column(lane.from)) + 0.5 + dx * along - dy * aside,
    F64(@grid.row(lane.from)) + 0.5 + dy * along + dx * aside,
  )
}

// The color in the middle of a lane's width.
pub fn Screen.color_of(self, lane: Lane, along: F64 = 0.5) -> TestColor {
  (x, y) = @beside(lane, along, if lane.is_second { 0.335 } else { 0.125 })
  @color_at(x, y)
}

// The colors at even steps from one point to another.
pub fn Screen.colors_between(
  self,
  from: (F64, F64),
  to: (F64, F64),
  count: Size,
) -> List<TestColor> {
  List.filled_by(count, k => {
    share = F64(k) / F64(count)
    @color_at(from.0 + (to.0 - from.0) * share, from.1 + (to.1 - from.1) * share)
  })
}

pub fn brightness(color: TestColor) -> Int { max(color.r, max(color.g, color.b)) }

pub fn is_pale(color: TestColor) -> Bool { color.r > 130 and color.g > 130 and color.b > 130 }

pub fn is_violet(color: TestColor) -> Bool { color.b > 150 and color.b > color.r > color.g + 10 }

pub fn is_gold(color: TestColor) -> Bool {
  color.r > 200 and color.g > 170 and color.b < color.g - 40
}

pub fn is_red(color: TestColor) -> Bool {
  color.r > 170 and color.r > color.g + 60 and color.r > color.b + 60
}

pub fn is_orange(color: TestColor) -> Bool {
  color.r > 200 and color.r - 50 > color.g > color.b + 30
}

pub fn is_gray(color: TestColor) -> Bool { 55 < color.r <= color.g <= color.b < color.r * 3 / 2 }

pub fn is_pink(color: TestColor) -> Bool { color.r > 200 and color.r >= color.b > color.g + 25 }

pub fn is_mint(color: TestColor) -> Bool { color.g > 130 and color.g > color.b > color.r + 25 }

pub fn is_worm(color: TestColor) -> Bool { brightness(color) > 110 and color.r < brightness(color) }

// A red disc, with a white bar across it.
pub fn Screen.has_sign_at(self, x: F64, y: F64) -> Bool {
  is_pale(@color_at(x, y)) and [-0.125, 0.125].all(down => is_red(@color_at(x, y + down)))
}

// While the page is paused the worms stay put, so only a spark can make any of these points
// brighter now than it is later.
pub fn Screen.flashes_at(self, points: [(F64, F64)]) -> Bool {
  wait(250ms)
  @draw()
  soon = points.map(((x, y)) => @color_at(x, y))
  wait(2s)
  @draw()
  for k, (x, y) in points {
    later = @color_at(x, y)
    if soon[k].r + soon[k].g + soon[k].b > later.r + later.g + later.b + 60 { return true }
  }

  false
}

pub fn Screen.point_at(self, x: F64, y: F64) {
  (left, top) = @pixel_of(x, y)
  @tab.point_at(css("canvas"), left, top)
}

pub fn Screen.tap(self, x: F64, y: F64) {
  @point_at(x, y)
  @tab.pointer_down()
  @tab.pointer_up()
}

// Where a junction is on the canvas. Columns and rows count from 1, as they do on the page.
pub fn Screen.pixel_of_junction(self, column: Int, row: Int) -> (F64, F64) {
  @pixel_of(F64(column) - 0.5, F64(row) - 0.5)
}

pub fn Screen.tap_junction(self, column: Int, row: Int) { @tap(F64(column) - 0.5, F64(row) - 0.5) }
