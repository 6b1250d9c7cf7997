import ./samples { junction_in, small }

fn transpose_on(grid: Grid, column: Int, row: Int) -> (Int, Int)? {
  var rng = random.new(1)
  to = try Pattern.transpose.receiver(grid, junction_in(grid, column, row), Seam.all, edit rng)
  (grid.column_number(to), grid.row_number(to))
}

test "Transpose swaps the column and the row, however far that is" {
  expect transpose_on(small, 3, 7) == some((7, 3))
  expect transpose_on(samples.vast, 80, 1) == some((1, 80))
}

test "Transpose sends nothing off the grid, or to the sender itself" {
  expect transpose_on(small, each(9..=12), each(1..=8)) is none
  expect transpose_on(small, 4, 4) is none
}

fn receivers_of(pattern: Pattern, grid: Grid, from: Junction) -> List<Junction> {
  var rng = random.new(1), receivers = List<Junction>()
  for _ in 0..10_000 {
    if pattern.receiver(grid, from, [], edit rng) is some(to) { receivers.push(to) }
  }

  receivers
}

test "Hot spot sends one message in ten to the middle, and the rest nearby" {
  (grid, from) = (samples.vast, junction_in(samples.vast, 21, 21))
  receivers = receivers_of(:hot_spot, grid, from)
  others = receivers.filter(to => (grid.column_number(to), grid.row_number(to)) != (65, 41))
  expect 900 < receivers.size - others.size < 1100
  expect others.all(to => 9 <= grid.column_number(to) <= 33 and 9 <= grid.row_number(to) <= 33)
  expect Set.of(others).size == 25 * 25 - 1
}

test "no junction sends to itself, not even the hot spot" {
  receivers = receivers_of(each(Pattern.nearby, Pattern.hot_spot), small, hot_spot_of(small))
  expect Set.of(receivers).size == 95 and not receivers.has(hot_spot_of(small))
}
