// These look closely at the circle in "Local laws", which is four tight turns round one block.
import shading { Vec2 }
import test_tabs { wait }
import ./clicking { click_all }
import ./look/track { Track }
import ./looking { Screen, is_gold }
import ./rules/grid { Grid, Lane }

with test_tabs

fn local_laws() -> Screen {
  screen = Screen { ..looking.open(), grid: Grid { width: 3, height: 3 } }
  screen.tab.resize(1366, 768)
  click_all(screen.tab, ["Puzzles", "Local laws", "Traffic"])
  screen.tab.type("Crowding", "0")
  wait(10s)
  screen
}

// Points along a quarter of the circle, this far to the right of it, and whether each is gold.
fn gold_round(screen: Screen, aside: F32) -> List<(Vec2, Bool)> {
  track = Track(screen.grid, Lane { from: 4, heading: :east }, Lane { from: 5, heading: :south })
  List.filled_by(111, k => {
    (point, direction) = track.point_at(F32(k) / 110)
    at = track.junction + point + direction.perpendicular() * aside
    (at, is_gold(screen.color_at(F64(at.x), F64(at.y))))
  })
}

// How many stretches of gold there are, and how long they are in all. The circle's quarters are
// alike, so a stretch that runs off the end goes on at the start.
fn measure(points: [(Vec2, Bool)]) -> (Int, F32) {
  var count = 0, length: F32 = 0
  steps = points.size - 1
  for k in 0..steps {
    if not points[k].1 { continue }
    length += (points[k + 1].0 - points[k].0).length()
    if not points[(k + 1) % steps].1 { count += 1 }
  }

  (count, length)
}

// A barb is 0.063 thick, along the way that it points.
test "as they go round a corner, a lane's two arrowheads keep their barbs whole and unstretched" {
  set_time_limit(5m)
  screen = local_laws()
  for _ in 0..3 {
    wait(260ms)
    screen.draw()
    (outer_barbs, thickness) = measure(gold_round(screen, -0.1))
    expect outer_barbs == 2 and 0.1 < thickness < 0.15
    expect measure(gold_round(screen, 0.08)).0 == 2
  }
}
