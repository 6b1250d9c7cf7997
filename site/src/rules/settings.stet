// The student's choices about the traffic.
import ./patterns { Pattern }

// `crowding` is the share of the first lanes that the worms would fill, in percent, if each were
// stretched out in full. Their lengths vary around `length`.
pub data Settings {
  crowding: Crowding = 40,
  length: TypicalLength = 7,
  pattern: Pattern = :nearby,
  knots_snap: Bool = true,
}

pub type Crowding = Int where 0 <= it <= 80
pub type TypicalLength = Int where 2 <= it <= 24
