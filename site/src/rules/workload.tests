import ./samples { medium }

fn all_trips(workload: Workload, load: Load) -> List<Trip> {
  List.filled_by(sending_ticks + 50, tick => workload.trips_at(load, tick)).flat_map(trips => trips)
}

// 384 junctions make 384,000 segments at a load of 100%.
test "a junction makes a message with a chance of the load divided by the length" {
  (load, length, mean) = each((1, 7, 549), (10, 24, 1600), (50, 2, 96_000))
  count = all_trips(Workload { grid: medium, pattern: :nearby, length }, load).size
  expect F64(count - mean).abs() < 3.0 * F64(mean).sqrt()
}

test "messages are made for 1,000 ticks" {
  workload = Workload { grid: medium, pattern: :nearby, length: 2 }
  expect [0, 999, 1000].map(tick => workload.trips_at(50, tick).is_empty()) == [false, false, true]
}

test "Nearby takes no notice of seams, so the first column sends to the last" {
  grid = samples.large
  trips = all_trips(Workload { grid, pattern: :nearby, length: 7 }, 2)
  expect trips.any(trip => grid.column(trip.from) == 0 and grid.column(trip.to) == 55)
  expect trips.all(trip => grid.distance(trip.from, trip.to) <= 24)
}

test "under Transpose, only the square part of the grid sends, and not its diagonal" {
  grid = samples.small
  senders =
    Set.of(all_trips(Workload { grid, pattern: :transpose, length: 7 }, 20).map(it => it.from))
  expect senders.size == 56
  for from in senders {
    expect grid.column(from) < 8 and grid.column(from) != grid.row(from)
  }
}
