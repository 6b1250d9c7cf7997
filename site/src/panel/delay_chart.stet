// The chart of delay against load, for the trials of the present size, pattern and Length.
import ../trials { Row }
import ./badge { color_of }
import ./plot { Plot, Spot, bottom, left, right, top }

data Curve { key number: Int, spots: List<Spot>, tag: Spot }

// The oldest is first, so a new curve is drawn on top and doesn't move the others' numbers.
fn curves_of(rows: [Row], scale: Plot) -> List<Curve> {
  var curves = List<Curve>()
  for row in reverse rows {
    spots = row.trial.points.filter_map(point => scale.spot_of(point))
    tag = plot.tag_for(spots.last() else continue, curves.map(curve => curve.tag))
    curves.push(Curve { number: row.number, spots, tag })
  }

  curves
}

pub view DelayChart() {
  live points = trials.comparable.flat_map(row => row.trial.points)
  live scale = Plot.of(@points)

  <figure class="chart">
    <svg viewBox="0 0 {plot.width} {plot.height}" role="img" aria-label="Mean delay against load">
      <Axes scale={@scale}/>
      for curve in curves_of(trials.comparable, @scale) { <Line curve={curve}/> }
      if trials.comparable.is_empty() {
        <text class="none-yet" x={(left + right) / 2.0} y={(top + bottom) / 2.0}>
          "No trial has this size, pattern and Length."
        </text>
      }
    </svg>
    <figcaption>"▲ is off the chart, and ✕ knotted."</figcaption>
  </figure>
}

view Axes(scale: Plot) {
  for delay in scale.delays.labels() {
    y = scale.y_of(F64(delay))
    <line class="rule" x1={left} x2={right} y1={y} y2={y}/>
    <text class="delay-label" x={left - 6.0} y={y}>"{delay}"</text>
  }
  for load in scale.loads.labels() {
    <text class="load-label" x={scale.x_of(F64(load))} y={bottom + 12.0}>"{load}%"</text>
  }
  <text class="axis-name" x={(left + right) / 2.0} y={bottom + 28.0}>"Load"</text>
  <text class="axis-name" transform="translate(7 {(top + bottom) / 2.0}) rotate(-90)">
    "Mean delay, in ticks"
  </text>
}

fn corners(spots: [Spot]) -> Text { spots.map(spot => "{spot.x},{spot.y}").join(" ") }

view Line(curve: Curve) {
  <g class="curve" style.color={color_of(curve.number)}>
    <polyline points={corners(curve.spots.filter(spot => spot.shape == :dot))}/>
    if curve.spots is [.., before, last] and last.shape == :arrow {
      <polyline class="beyond" points={corners([before, last])}/>
    }
    for k, spot in curve.spots key k {
      match spot.shape {
        :dot => <circle class="dot" cx={spot.x} cy={spot.y} r="2.4"/>
        :arrow => <path class="arrow" d="M {spot.x} {spot.y} m 0 -5 l 5 9 h -10 z"/>
        :cross => <path class="cross" d="M {spot.x} {spot.y} m -4 -4 l 8 8 m 0 -8 l -8 8"/>
      }
    }
    <circle cx={curve.tag.x} cy={curve.tag.y} r={plot.tag_radius}/>
    <text x={curve.tag.x} y={curve.tag.y}>"{curve.number}"</text>
  </g>
}
