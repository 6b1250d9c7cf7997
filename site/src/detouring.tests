// These look at what a change of layout does to the worms that are under way.
import shading { Vec2, direction, vec2 }
import test_tabs { wait }
import ./look/worms
import ./looking { Screen, brightness, is_pale, is_red, is_worm }
import ./opening { figures, has_far_to_go, opening_network, point_at_worm }
import ./rules/grid { Lane }

with test_tabs

test "a worm whose link is cut dissolves into motes" {
  set_time_limit(5m)
  screen = looking.open()
  screen.tab.click("Pause")
  worm = opening_network().traffic.worms.values().first_where(it => it.nose() - it.tail() >= 5)
    else panic("one is that long")
  (x, y) = screen.beside(worm.route[worm.tail()], 0.5, 0.0)
  screen.tap(x, y)
  expect screen.flashes_at(
    List.filled_by(12, k => screen.beside(worm.route[worm.tail() + 2], F64(k) / 12.0, 0.125))
  )
}

// The teal worm is moving, and the purple one is waiting.
test "a paused worm dissolves if the turn that its last segment lies round is banned" {
  set_time_limit(5m)
  (column, row, turn) = each((4, 10, "east to south"), (13, 5, "north to east"))
  screen = looking.open()
  screen.tab.click("Pause")
  screen.tap_junction(column, row)
  screen.tab.click("Ban {turn}")
  wait(50ms)
  expect figures(screen)[..2] == ["83", "15"]
}

// As a tick begins, a moving worm's tail is still drawn in the lane that it has just given up. The
// pause lets it finish leaving.
test "a paused worm's tail isn't left lying across a link that's cut" {
  set_time_limit(5m)
  screen = looking.open()
  worm = opening_network().traffic.worms
      .values()
      .first_where(it => it.waited == 0 and it.tail() >= 2 and it.nose() - it.tail() >= 3)
    else panic("one is under way")
  lane = worm.route[worm.tail() - 1]
  screen.draw()
  expect brightness(screen.color_of(lane)) > 110

  screen.tab.click("Pause")
  (x, y) = screen.beside(lane, 0.5, 0.0)
  screen.tap(x, y)
  screen.tab.hover("Play")
  wait(2s)
  screen.draw()
  expect screen.has_sign_at(x, y) and is_red(screen.color_of(lane, along: 0.4))
}

// Whether there's light all round a point, where a ring is drawn soon after a detour.
fn has_ring_at(screen: Screen, head: Vec2) -> Bool {
  List
    .filled_by(8, k => head + direction(F32(k) * 0.785) * 0.39)
    .all(at => brightness(screen.color_at(F64(at.x), F64(at.y))) > 130)
}

test "a paused worm dodges a cut with a brief ring, shows its new way, and keeps that after Undo" {
  set_time_limit(5m)
  screen = looking.open()
  screen.tab.click("Pause")
  var network = opening_network(), layout = copy network.traffic.layout
  id = network.traffic.worms.keys().first_where(it => has_far_to_go(network.traffic.worms[it]))
    else panic("one has")
  worm = copy network.traffic.worms[id]
  cut = worm.route[worm.nose() + 2]
  layout.cut(screen.grid.link(cut.from, cut.heading), true)
  network.lay_out(layout)
  detour = network.traffic.worms[id]
  head = worms.head_of(screen.grid, worm, 1)

  (x, y) = screen.beside(cut, 0.5, 0.0)
  screen.tap(x, y)
  wait(250ms)
  screen.draw()
  expect has_ring_at(screen, head) and figures(screen)[0] == "{network.traffic.worms.size}"

  wait(1s)
  screen.tab.click("Undo")
  wait(250ms)
  screen.draw()
  expect not has_ring_at(screen, head)

  point_at_worm(screen, detour, detour.nose() - 2, 0.35)
  expect detour.route[detour.nose()..].all(lane => is_pale(screen.color_of(lane)))
  expect not is_pale(screen.color_of(cut))
}

// The blue worm is going west along row 10, to column 5.
test "a paused worm goes round a cut just beyond the junction that its head is drawn short of" {
  set_time_limit(5m)
  screen = looking.open()
  screen.tab.click("Pause")
  screen.draw()
  ahead = [10, 9, 8]
      .map(column => Lane { from: 9 * 24 + column, heading: :west })
      .first_where(lane => not is_worm(screen.color_of(lane)))
    else panic("its head is in column 9 or 10")
  (x, y) = screen.beside(ahead, 0.5, 0.0)
  screen.tap(x, y)
  wait(250ms)
  screen.draw()
  expect figures(screen)[0] == "84"

  (head_x, head_y) = screen.beside(ahead, -0.36, 0.125)
  expect has_ring_at(screen, vec2(F32(head_x), F32(head_y)))

  var network = opening_network(), layout = copy network.traffic.layout
  layout.cut(screen.grid.link(ahead.from, :west), true)
  network.lay_out(layout)
  expect network.traffic.worms[12].route.size == opening_network().traffic.worms[12].route.size + 2
}
