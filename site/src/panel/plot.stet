// Where things go on the chart of delay against load, in the units of its picture.
import ../rules/run { Point }
import ../rules/trial { most_slowdown }

pub const width = 372.0
pub const height = 256.0

// The edges of the part that has the curves. Above it are the marks that have no place in it.
pub const left = 44.0
pub const right = 348.0
pub const top = 34.0
pub const bottom = 220.0
const off_the_top = 24.0
const knot_row = 9.0

pub const tag_radius = 7.5

// It runs from 0 to `end`, with a label at every `step`.
pub data Axis { end: Int, step: Int }

fn Axis.reaching(least_end: Int) -> Axis {
  var power = 1
  loop {
    for step in [power, 2 * power, 5 * power] {
      if least_end <= 8 * step { return Axis { end: least_end.ceil_div(step) * step, step } }
    }

    power *= 10
  }
}

pub fn Axis.labels(self) -> List<Int> { List.filled_by(@end / @step + 1, k => k * @step) }

pub data Plot { loads: Axis, delays: Axis }

// The delays go just high enough for any load that's carried, so one that isn't can't flatten the
// curves. An empty chart has the axes of a light trial.
pub fn Plot.of(points: [Point]) -> Plot {
  limits = points
    .filter(point => point.made > 0)
    .map(point => (most_slowdown * point.total_alone).ceil_div(point.made))
  Plot {
    loads: Axis.reaching(max(points.map(point => point.load).max() else 0, 10)),
    delays: Axis.reaching(limits.max() else 50),
  }
}

pub fn Plot.x_of(self, load: F64) -> F64 { left + (right - left) * load / F64(@loads.end) }

// The load that's nearest to a place, whether or not it's on the chart.
pub fn Plot.load_at(self, x: F64) -> Int {
  ((x - left) / (right - left) * F64(@loads.end)).round().to_int() else 0
}

pub fn Plot.y_of(self, delay: F64) -> F64 { bottom - (bottom - top) * delay / F64(@delays.end) }

pub type Shape = dot | arrow | cross

pub data Spot { x: F64, y: F64, shape: Shape = :dot }

// A load that knotted is a cross, and one whose delay is off the chart is an arrow.
pub fn Plot.spot_of(self, point: Point) -> Spot? {
  x = @x_of(F64(point.load))
  if point.is_knotted { return Spot { x, y: knot_row, shape: :cross } }
  delay = try point.mean_delay()
  if delay > F64(@delays.end) {
    Spot { x, y: off_the_top, shape: :arrow }
  } else {
    Spot { x, y: @y_of(delay) }
  }
}

// A curve's number goes by its last spot, or as far below that as it must to be clear of the
// others.
pub fn tag_for(last: Spot, others: [Spot]) -> Spot {
  var tag = Spot { x: last.x + 12.0, y: max(last.y, top) + 6.0 }
  while others.any(it => max((it.x - tag.x).abs(), (it.y - tag.y).abs()) < 2.0 * tag_radius) {
    tag.y += 2.0
  }

  tag
}
