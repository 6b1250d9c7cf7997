import ./grid { Grid, Link }
import ./layout { Layout }
import ./patterns { Pattern }
import ./samples { both_cut, both_doubled, layout_of, medium, small }
import ./schemes { Scheme }
import ./settings { TypicalLength }

pub fn trial_of(
  layout: Layout,
  pattern: Pattern,
  length: TypicalLength = 7,
  effort: Int = 100_000,
) -> Trial {
  var bench = Bench(Survey.of(layout), Workload { grid: layout.grid, pattern, length })
  loop {
    if bench.work(effort) is some(trial) and trial.is_over() { return trial }
  }
}

fn first_delay(trial: Trial) -> F64 { trial.points[0].mean_delay() else panic("it didn't knot") }

test "on Medium, second lanes cost less than cut seams, and West first costs more" {
  set_time_limit(2m)
  cut = trial_of(layout_of(medium, both_cut, scheme: :across_first), :nearby)
  first = cut.points[0]
  expect 460 <= first.made <= 640 and first.delivered == first.made
  expect 19.5 <= first_delay(cut) <= 22.5 and 8 <= cut.carried() <= 10

  doubled = trial_of(layout_of(medium, both_doubled, scheme: :across_first), :nearby)
  expect 16.5 <= first_delay(doubled) <= 19.0 and 12 <= doubled.carried() <= 15
  for k, point in cut.points { expect doubled.points[k].made == point.made }

  expect 4 <= trial_of(layout_of(medium, both_cut, scheme: :west_first), :nearby).carried() <= 6
}

test "on Medium, Across first with both seams cut has a delay of 21.3 at 1%, and carries 9%" {
  set_time_limit(2m)
  trial = trial_of(layout_of(medium, both_cut, scheme: :across_first), :nearby)
  expect trial.points[0].made == 535
    and first_delay(trial).to_fixed(1) == "21.3"
    and trial.carried() == 9
}

test "a trial ends at the first load that takes over three times as long as it would alone" {
  trial = trial_of(layout_of(small, both_cut, scheme: :negative_first), :nearby)
  slowdowns = trial.points.map(point => F64(point.total_delay) / F64(point.total_alone))
  expect slowdowns.find_where(it => it > 3.0) == trial.carried() == slowdowns.size - 1

  point = Point { load: 1, made: 1, delivered: 1, total_delay: 36, total_alone: 12 }
  expect is_carried(point) and not is_carried(Point { ..point, total_delay: 37 })
}

test "the opening layout knots at a light load, which leaves some messages" {
  trial = trial_of(Layout(medium), :nearby)
  last = trial.points[trial.carried()]
  expect last.is_knotted and last.load <= 8 and last.mean_delay() is none
  expect last.left > 0 and last.delivered + last.left == last.made
}

test "on Small, Negative first beats Across first under Transpose, and loses under Nearby" {
  (scheme, pattern, least, most) = each(
    (Scheme.across_first, Pattern.transpose, 12, 17),
    (Scheme.negative_first, Pattern.transpose, 17, 22),
    (Scheme.across_first, Pattern.nearby, 16, 20),
    (Scheme.negative_first, Pattern.nearby, 9, 14),
  )
  expect least <= trial_of(layout_of(small, both_cut, scheme: scheme), pattern).carried() <= most
}

test "under Transpose on Small, nothing crosses a link east of column 8" {
  scheme = each(Scheme.across_first, Scheme.negative_first)
  trial = trial_of(layout_of(small, both_cut, scheme: scheme), :transpose)
  for from in 0..small.junction_count() {
    (across, down) = (small.link(from, :east), small.link(from, :south))
    if small.column_number(from) >= 8 { expect trial.crossings[across.index()] == 0 }
    if small.column_number(from) > 8 { expect trial.crossings[down.index()] == 0 }
  }

  expect trial.crossings.count(count => count > 0) > 100
}

test "under Hot spot, the busiest link runs north and south in column 13" {
  trial = trial_of(layout_of(medium, both_cut, scheme: :across_first), :hot_spot)
  busiest = trial.crossings.find_where(count => count == trial.crossings.max()) else panic("one is")
  link = Link { from: busiest / 2, is_vertical: busiest % 2 == 1 }
  expect 3 <= trial.carried() <= 6 and link.is_vertical and medium.column_number(link.from) == 13
}

fn crossings_at(trial: Trial, load: Int) -> List<Int> {
  var run = Run(trial.survey, trial.workload, load)
  while not run.is_over() { run.tick() }
  run.crossings()
}

test "the crossings are those of the load that's carried" {
  trial = trial_of(each(layout_of(small, both_cut, scheme: :west_first), Layout(small)), :nearby)
  expect trial.carried() > 1 and trial.crossings == crossings_at(trial, trial.carried())
}

test "a layout that doesn't carry 1% has the crossings of that load" {
  set_time_limit(2m)
  trial = trial_of(layout_of(samples.vast, both_cut, scheme: :across_first), :hot_spot, length: 24)
  expect trial.carried() == 0
    and trial.points.size == 1
    and trial.crossings == crossings_at(trial, 1)
}

test "a trial that carries every load stops at 50%" {
  trial = trial_of(layout_of(Grid { width: 3, height: 3 }, [], scheme: :across_first), :transpose)
  expect trial.carried() == 50 and trial.points.size == 50
}

test "the same layout gets the same figures, however the work is split up" {
  layout = layout_of(small, both_cut, scheme: :odd_even)
  expect trial_of(layout, :hot_spot, effort: 1).points == trial_of(layout, :hot_spot).points
}
