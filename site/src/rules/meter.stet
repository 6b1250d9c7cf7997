// Keeps the network's recent history, for the figures and the chart above the canvas.
import ./network { Network, Tally }

pub const window_ticks = 150

// The network at the end of one tick. `knotted` counts the worms in tight knots, and `stuck` counts
// those and the ones behind them.
pub data Sample {
  worms: Int = 0,
  moving: Int = 0,
  knotted: Int = 0,
  stuck: Int = 0,
  tally: Tally = Tally {},
}

pub fn Sample.of(network: Network) -> Sample {
  Sample {
    worms: network.traffic.worms.size,
    moving: network.traffic.worms.count((_, worm) => worm.waited == 0),
    knotted: network.knots.filter(knot => knot.is_tight).sum(knot => knot.worms.size),
    stuck: network.stuck.size,
    tally: network.tally,
  }
}

// The samples are in order from the oldest.
pub type Meter { pub readonly samples: List<Sample> = [] }

pub fn Meter.new() -> Meter { Meter {} }

pub fn Meter.record(edit self, sample: Sample) {
  @samples.push(sample)
  if @samples.size > window_ticks + 1 { _ = @samples.remove(0) }
}

// Corrects the last sample, after a change to the network between ticks.
pub fn Meter.amend(edit self, sample: Sample) {
  _ = @samples.pop()
  @samples.push(sample)
}

pub fn Meter.latest(self) -> Sample { @samples.last() else Sample {} }

// The mean number of messages that arrive in a tick.
pub fn Meter.flow(self) -> F64 {
  if @samples.size < 2 { return 0.0 }
  F64(@latest().tally.delivered - @samples[0].tally.delivered) / F64(@samples.size - 1)
}

test "the flow is the mean over the last 150 ticks" {
  var meter = Meter()
  expect meter.flow() == 0.0
  for tick in 0..=400 {
    meter.record(Sample { tally: Tally { delivered: 3 * max(tick - 325, 0) } })
  }

  expect meter.flow() == 1.5
}
