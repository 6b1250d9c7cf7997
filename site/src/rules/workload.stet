// The messages of a trial. Nothing here knows of a layout, so every layout gets the same ones.
import random
import ./grid { Grid }
import ./patterns { Pattern }
import ./routes { Trip }
import ./settings { TypicalLength }

pub const sending_ticks = 1000
pub const highest_load = 50

// The segments that a junction makes in a hundred ticks, on average.
pub type Load = Int where 1 <= it <= highest_load

// Trials can be compared if they have the same workload. Every message has `length` segments.
pub data Workload { grid: Grid, pattern: Pattern, length: TypicalLength }

// The trips of the messages that are made at one tick, counting from 0.
pub fn Workload.trips_at(self, load: Load, tick: Size) -> List<Trip> {
  claim every trip in result {
    @grid.has(trip.from) and @grid.has(trip.to) and trip.from != trip.to
  }

  claim if tick >= sending_ticks { result.is_empty() }

  if tick >= sending_ticks { return [] }
  var trips = List<Trip>(), rng = random.stream(load, tick)
  for from in 0..@grid.junction_count() {
    if rng.below(100 * @length) >= load { continue }
    if @pattern.receiver(@grid, from, [], edit rng) is some(to) { trips.push(Trip { from, to }) }
  }

  trips
}

// How many messages are made in a load's first ticks.
pub spec fn Workload.made_within(self, load: Load, ticks: Size) -> Int {
  claim if ticks > sending_ticks { result == @made_within(load, sending_ticks) }

  if ticks == 0 {
    0
  } else {
    @made_within(load, ticks - 1) + @trips_at(load, ticks - 1).size
  }
}
