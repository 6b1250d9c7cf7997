// The figures over the canvas, and a chart of how many worms have been moving and how many stuck.
import icons { Icon }
import ./pace
import ./rules/meter { Meter, Sample, window_ticks }

pub view Gauges(meter: Meter) {
  now = meter.latest()

  <div class="gauges">
    <button
      class="icon"
      aria-label={if pace.is_paused { "Play" } else { "Pause" }}
      on.click={pace.toggle_pause()}
    >
      <Icon name={if pace.is_paused { icons.play } else { icons.pause }}/>
    </button>
    <dl>
      <div><dt>"worms"</dt><dd>{now.worms.with_commas()}</dd></div>
      <div><dt>"delivered"</dt><dd>{now.tally.delivered.with_commas()}</dd></div>
      <div class="wide-only"><dt>"per tick"</dt><dd>{meter.flow().to_fixed(1)}</dd></div>
      <div><dt>"knots tied"</dt><dd>{now.tally.knots.with_commas()}</dd></div>
      if now.tally.gave_up > 0 {
        <div tabindex="0" data-tip="Messages that had no permitted route to their receivers.">
          <dt>"gave up"</dt><dd>{now.tally.gave_up.with_commas()}</dd>
        </div>
      }
    </dl>
    <svg
      class="wide-only"
      viewBox="0 0 {window_ticks} 100"
      preserveAspectRatio="none"
      role="img"
      tabindex="0"
      aria-label="The share of worms that are moving, and the share that are stuck"
      data-tip="Green is the share of worms that are moving, and red is the share that are stuck."
    >
      <polygon
        class="moving"
        points={outline(meter, 100, sample => 100 - percent(sample.moving, sample))}
      />
      <polygon class="stuck" points={outline(meter, 0, sample => percent(sample.stuck, sample))}/>
    </svg>
  </div>
  if now.knotted > 0 {
    behind = now.stuck - now.knotted
    <p class="alarm">
      "{now.knotted.with_noun("worm is", "worms are")} knotted"
      if behind > 0 { ", with {behind.with_commas()} stuck behind." } else { "." }
    </p>
  }
}

fn percent(count: Int, sample: Sample) -> Int { count * 100 / max(sample.worms, 1) }

// The corners of the area between a line and the chart's edge at `base`. The newest is on the
// right.
fn outline(meter: Meter, base: Int, height: fn(Sample) -> Int) -> Text {
  left = window_ticks + 1 - meter.samples.size
  var points = "{left},{base}"
  for k, sample in meter.samples { points.add(" {left + k},{height(sample)}") }
  points + " {window_ticks},{base}"
}

test "the chart's newest sample is at its right edge" {
  var meter = Meter()
  meter.record(Sample { worms: 10, stuck: 2 })
  meter.record(Sample { worms: 20, stuck: 15 })
  expect outline(meter, 0, sample => percent(sample.stuck, sample)) == "149,0 149,20 150,75 150,0"
}
