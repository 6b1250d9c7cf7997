// Who sends to whom, among the live worms and in trials.
import random { Rng }
import ./grid { Grid, Junction, Seam }

pub table Pattern | label: Str  | rule: Str {
  nearby          | "Nearby"    | "Each message goes to a junction that's at most 12 columns and 12 rows away."
  transpose       | "Transpose" | "Column c, row r sends to column r, row c, if that's on the grid."
  hot_spot        | "Hot spot"  | "One message in ten goes to the marked junction, and the rest go nearby."
}

// A nearby receiver is at most this many columns and this many rows from its sender.
const farthest_trip = 12

const messages_per_hot_one = 10

// It's just southeast of the point in the middle of the grid.
pub fn hot_spot_of(grid: Grid) -> Junction { grid.center() }

// Picks the receiver of a sender's next message, or none if it makes no message. `walls` has the
// seams that are taken to be cut.
pub fn Pattern.receiver(
  self,
  grid: Grid,
  from: Junction,
  walls: [Seam],
  edit rng: Rng,
) -> Junction? {
  require grid.has(from)
  claim if result is some(to) { grid.has(to) and to != from }

  spec column = grid.column(from)
  spec row = grid.row(from)
  claim if self == :transpose {
    if result is some(to) {
      grid.column(to) == row and grid.row(to) == column
    } else {
      column == row or column >= grid.height or row >= grid.width
    }
  }

  to = match self {
    :transpose => try transposed(grid, from)
    :hot_spot if rng.below(messages_per_hot_one) == 0 => hot_spot_of(grid)
    :nearby | :hot_spot => grid.junction_at(
      somewhere_near(grid.column(from), grid.width, walls.has(:side), edit rng),
      somewhere_near(grid.row(from), grid.height, walls.has(:top), edit rng),
    )
  }

  if to == from { none } else { to }
}

fn transposed(grid: Grid, from: Junction) -> Junction? {
  (column, row) = (grid.row(from), grid.column(from))
  if column < grid.width and row < grid.height { grid.junction_at(column, row) } else { none }
}

// Picks a column or a row. On a large grid, those beyond a seam that's been cut aren't near any
// more.
fn somewhere_near(here: Int, side: Int, has_wall: Bool, edit rng: Rng) -> Int {
  choices = min(side, 2 * farthest_trip + 1)
  offset = rng.below(choices) - choices / 2
  is_out_of_reach = has_wall and choices < side and not 0 <= here + offset < side
  if is_out_of_reach { here - offset } else { here + offset }
}
