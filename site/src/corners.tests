// These look closely at the circle in "Local laws", which is four tight turns round one block.
import test_tabs { TestColor, css, wait }
import ./look/track { Track }
import ./looking { Screen, is_gold }
import ./rules/grid { Grid, Lane }

with test_tabs

fn local_laws() -> Screen {
  screen = Screen { ..looking.open(), grid: Grid { width: 3, height: 3 } }
  screen.tab.resize(1366, 768)
  for label in ["Puzzles", "Local laws", "Traffic"] { screen.tab.click(label) }
  screen.tab.type(css("input[max='80']"), "0")
  wait(10s)
  screen
}

// The colors along a quarter of the circle, this far to the right of it. The others are the same.
fn colors_round(screen: Screen, aside: F32) -> List<TestColor> {
  track = Track(screen.grid, Lane { from: 4, heading: :east }, Lane { from: 5, heading: :south })
  List.filled_by(110, k => {
    (point, direction) = track.point_at(F32(k) / 110)
    at = track.junction + point + direction.perpendicular() * aside
    screen.color_at(F64(at.x), F64(at.y))
  })
}

fn count_stretches(colors: [TestColor], has_color: fn(TestColor) -> Bool) -> Int {
  List
    .filled_by(
      colors.size,
      k => has_color(colors[k]) and not has_color(colors[(k + 1) % colors.size]),
    )
    .count(is_end => is_end)
}

test "as they go round a corner, a lane's two arrowheads each keep one whole barb on either side" {
  set_time_limit(5m)
  screen = local_laws()
  for _ in 0..3 {
    wait(260ms)
    screen.draw()
    for aside in [F32(-0.1), 0.1] {
      expect count_stretches(colors_round(screen, aside), is_gold) == 2
    }
  }
}
