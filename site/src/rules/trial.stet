// A trial tries heavier and heavier loads on one layout, until it finds one that isn't carried.
import ./run { Point, Run }
import ./survey { Survey }
import ./workload { Workload, highest_load, sending_ticks }

// A load is too heavy if its messages take more than this many times as long as they would alone.
pub const most_slowdown = 3

pub fn is_carried(point: Point) -> Bool {
  not point.is_knotted and point.total_delay <= most_slowdown * point.total_alone
}

// `crossings` has the segments that crossed each link at the load carried, or at 1% if none was.
// It's empty until there's a point.
pub type Trial {
  pub readonly survey: Survey,
  pub readonly workload: Workload,
  pub readonly points: List<Point> = [],
  pub readonly crossings: List<Int> = [],
}
  // The loads go up from 1%, and never on past one that isn't carried.
  claim every k in 0..@points.size { @points[k].load == k + 1 }
  claim every k in 0..@points.size - 1 { is_carried(@points[k]) }
  // Each message is counted once, and only a knot leaves any.
  claim every point in @points {
    point.made == point.delivered + point.left and (point.left > 0) == point.is_knotted
  }
  claim if @survey.is_knot_free() {
    every point in @points { point.left == 0 }
  }
  // Unless a knot cut it short, a load had as many messages as it would on any other layout.
  claim every point in @points {
    point.is_knotted or point.made == @workload.made_within(point.load, sending_ticks)
  }

pub fn Trial.new(survey: Survey, workload: Workload) -> Trial { Trial { survey, workload } }

pub fn Trial.is_over(self) -> Bool {
  claim result == (@points.size == highest_load or any point in @points { not is_carried(point) })

  @points.last() is some(last) and (not is_carried(last) or last.load == highest_load)
}

// The heaviest load that has been carried, or 0 if none has.
pub fn Trial.carried(self) -> Size {
  claim result <= @points.size
  claim every point in @points { is_carried(point) == (point.load <= result) }

  if @points.last() is some(last) and not is_carried(last) {
    @points.size - 1
  } else {
    @points.size
  }
}

// A trial that's being measured, and the run of its next load.
pub type Bench { trial: Trial, run: Run }
  claim identical(@run.survey, @trial.survey) and @run.workload == @trial.workload
  claim @trial.is_over() or @run.point.load == @trial.points.size + 1

pub fn Bench.new(survey: Survey, workload: Workload) -> Bench {
  Bench { trial: Trial(survey, workload), run: Run(survey, workload, 1) }
}

// Works for a while, and returns the trial if that has given it another point. `effort` counts the
// worms and the senders that are given a turn.
pub fn Bench.work(edit self, effort: Int) -> Trial? {
  require not @trial.is_over()

  var spent = 0
  while not @run.is_over() {
    if spent >= effort { return none }
    @run.tick()
    spent += @run.point.left + @run.workload.grid.junction_count()
  }

  point = @run.point
  crossings = if is_carried(point) or point.load == 1 { @run.crossings() } else { @trial.crossings }
  @trial = Trial { ..@trial, points: @trial.points + [point], crossings }
  if not @trial.is_over() { @run = Run(@trial.survey, @trial.workload, point.load + 1) }
  @trial
}
