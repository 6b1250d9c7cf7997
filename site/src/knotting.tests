// These look at the gold circle, and at real knots.
import test_tabs { wait }
import ./looking { is_gold, is_gray, is_pale, is_red }
import ./opening { opening_network, run_until }
import ./rules/grid { Lane }
import ./rules/worm { Worm }

with test_tabs

// One lane from each side of the circle that's shown at first, which is a square of three links by
// three. When it's tied, these lanes have the middles of the four worms.
const middle_square = [
  Lane { from: 7 * 24 + 12, heading: :east },
  Lane { from: 8 * 24 + 14, heading: :south },
  Lane { from: 10 * 24 + 13, heading: :west },
  Lane { from: 9 * 24 + 11, heading: :north },
]

test "a possible circle is drawn in gold, and moves when the rules change" {
  set_time_limit(5m)
  screen = looking.open()
  screen.draw()
  expect middle_square.all(lane => is_gold(screen.color_of(lane)))

  screen.tab.click("Across first")
  screen.draw()
  expect not is_gold(screen.color_of(middle_square[0]))
  expect [0, 5, 15].all(row => is_gold(screen.color_of(Lane {
    from: row * 24 + 12,
    heading: :south,
  })))
}

test "tying the circle makes a red knot there, which a ban undoes" {
  set_time_limit(5m)
  screen = looking.open()
  screen.tab.click("Tie it")
  wait(2s)
  screen.draw()
  expect middle_square.all(lane => is_red(screen.color_of(lane)))

  // The whites of the first worm's eyes are in the last lane before the corner.
  expect is_pale(screen.color_of(Lane { from: 7 * 24 + 13, heading: :east }))

  screen.tab.click("Across first")
  wait(3s)
  screen.draw()
  expect not middle_square.any(lane => is_red(screen.color_of(lane)))
}

// The lane behind a worm's head, if it's well out of its burrow.
fn neck_of(worm: Worm) -> Lane? {
  if worm.nose() - worm.tail() >= 4 { worm.route[worm.nose() - 2] } else { none }
}

test "the first knot is corded as it closes, turns red, grays its queue, and snaps into embers" {
  set_time_limit(5m)
  screen = looking.open()
  var network = opening_network()
  run_until(screen, edit network, it => it.knots.any(knot => not knot.is_tight))
  knot = network.knots[0]
  lane = knot.lanes.first_where(it => it.heading == :south) else panic("it's a circle")
  outside =
    screen.colors_between(screen.beside(lane, 0.0, -0.05), screen.beside(lane, 1.0, -0.05), 16)
  expect outside.any(is_red)

  run_until(screen, edit network, it => it.age_of(it.knots[0]) == 25)
  (knotted, queued) = (
    network.knots[0].worms,
    network.traffic.worms.filter((id, worm) => network.stuck.has(id) and worm.waited > 15),
  )
  necks = queued.filter_map((id, worm) => if knotted.has(id) { none } else { neck_of(worm) })
  expect knotted
      .filter_map(id => neck_of(network.traffic.worms[id]))
      .count(neck => is_red(screen.color_of(neck)))
    >= 2
  expect necks.count(neck => is_gray(screen.color_of(neck))) > necks.size * 2 / 3 > 2

  run_until(screen, edit network, it => it.knots.is_empty())
  expect necks.count(
    neck => screen.colors_between(
      screen.beside(neck, 0.0, 0.125),
      screen.beside(neck, 1.0, 0.125),
      8,
    ).any(is_red)
  ) > necks.size / 2
}
