// The chart of delay against load, for the trials of the present size, pattern and Length.
import ../trials { Row }
import ./badge { color_of }
import ./load_figures { LoadFigures }
import ./plot { Plot, Spot, bottom, left, right, top }

data Curve { key number: Int, spots: List<Spot>, tag: Spot }

// The oldest is first, so a new curve is drawn on top and doesn't move the others' numbers.
fn curves_of(rows: [Row], scale: Plot) -> List<Curve> {
  var curves = List<Curve>()
  for row in reverse rows {
    spots = row.trial.points.filter_map(point => scale.spot_of(point))
    tag = plot.tag_for(spots.last() else continue, curves.map(curve => curve.tag))
    curves.push(Curve { number: row.number, spots, tag })
  }

  curves
}

pub view DelayChart() {
  live points = trials.comparable.flat_map(row => row.trial.points)
  live scale = Plot.of(@points)
  live heaviest = @points.map(point => point.load).max() else 0

  // The load that the pointer or the keyboard is on.
  var pointed: Int? = none
  live shown: Int? = if @pointed is some(load) and @heaviest > 0 {
    load.clamp(1, @heaviest)
  } else {
    none
  }

  fn point_at(event: PointerEvent) {
    @pointed = @scale.load_at(event.x / event.width * plot.width)
  }

  fn press_key(event: KeyEvent) {
    if event.ctrl or event.alt or event.meta { return }
    @pointed = match event.key {
      "ArrowRight" | "ArrowUp" => (@shown else 0) + 1
      "ArrowLeft" | "ArrowDown" => (@shown else 0) - 1
      "Home" => 1
      "End" => @heaviest
      "Escape" => none
      else => return
    }

    event.prevent_default()
  }

  <figure class="chart">
    <svg
      viewBox="0 0 {plot.width} {plot.height}"
      role="slider"
      tabindex="0"
      aria-label="Mean delay against load"
      aria-valuemin="1"
      aria-valuemax={max(@heaviest, 1)}
      aria-valuenow={@shown else 1}
      aria-valuetext={load_figures.in_words(@shown else 1)}
      on.pointerdown={point_at(event)}
      on.pointermove={point_at(event)}
      on.pointerleave={if not event.touch { @pointed = none }}
      on.keydown={press_key(event)}
      on.focus={@pointed = @pointed else 1}
      on.blur={@pointed = none}
    >
      <Axes scale={@scale}/>
      if @shown is some(load) {
        x = @scale.x_of(F64(load))
        <line class="cursor" x1={x} x2={x} y1="2" y2={bottom}/>
      }
      for curve in curves_of(trials.comparable, @scale) { <Line curve={curve}/> }
      if trials.comparable.is_empty() {
        <text class="none-yet" x={(left + right) / 2.0} y={(top + bottom) / 2.0}>
          "No trial has this size, pattern and Length."
        </text>
      }
    </svg>
    <figcaption>"Point at a load for its figures. ▲ is off the chart, and ✕ knotted."</figcaption>
    if @shown is some(load) { <LoadFigures load={load}/> }
  </figure>
}

view Axes(scale: Plot) {
  for delay in scale.delays.labels() {
    y = scale.y_of(F64(delay))
    <line class="rule" x1={left} x2={right} y1={y} y2={y}/>
    <text class="delay-label" x={left - 6.0} y={y}>"{delay}"</text>
  }
  for load in scale.loads.labels() {
    <text class="load-label" x={scale.x_of(F64(load))} y={bottom + 12.0}>"{load}%"</text>
  }
  <text class="axis-name" x={(left + right) / 2.0} y={bottom + 28.0}>"Load"</text>
  <text class="axis-name" transform="translate(7 {(top + bottom) / 2.0}) rotate(-90)">
    "Mean delay, in ticks"
  </text>
}

fn corners(spots: [Spot]) -> Text { spots.map(spot => "{spot.x},{spot.y}").join(" ") }

view Line(curve: Curve) {
  <g
    class="curve"
    class.chosen={trials.chosen?.number == curve.number}
    style.color={color_of(curve.number)}
  >
    <polyline points={corners(curve.spots.filter(spot => spot.shape == :dot))}/>
    if curve.spots is [.., before, last] and last.shape == :arrow {
      <polyline class="beyond" points={corners([before, last])}/>
    }
    for k, spot in curve.spots key k {
      match spot.shape {
        :dot => <circle class="dot" cx={spot.x} cy={spot.y} r="2.4"/>
        :arrow => <path class="arrow" d="M {spot.x} {spot.y} m 0 -5 l 5 9 h -10 z"/>
        :cross => <path class="cross" d="M {spot.x} {spot.y} m -4 -4 l 8 8 m 0 -8 l -8 8"/>
      }
    }
    <circle cx={curve.tag.x} cy={curve.tag.y} r={plot.tag_radius}/>
    <text x={curve.tag.x} y={curve.tag.y}>"{curve.number}"</text>
  </g>
}
