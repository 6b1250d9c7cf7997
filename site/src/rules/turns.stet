// The eight turns that a worm can take at a junction, and sets of them.
import ./grid { Heading }

// The first four go round clockwise, and the rest the other way.
pub table Turn | from: Heading | to: Heading {
  east_south   | :east         | :south
  south_west   | :south        | :west
  west_north   | :west         | :north
  north_east   | :north        | :east
  east_north   | :east         | :north
  north_west   | :north        | :west
  west_south   | :west         | :south
  south_east   | :south        | :east
}

// It's none for going straight on, and for turning back.
pub table turn_between(from: Heading, to: Heading) -> Turn? {
  :east  | :south => :east_south
  :south | :west  => :south_west
  :west  | :north => :west_north
  :north | :east  => :north_east
  :east  | :north => :east_north
  :north | :west  => :north_west
  :west  | :south => :west_south
  :south | :east  => :south_east
  _      | _      => none
}

claim every turn: Turn { turn_between(turn.from, turn.to) == turn }

pub fn Turn.is_clockwise(self) -> Bool { Int(self) < 4 }

// It has a bit for each turn, which is also how the floor's shader reads it.
pub type Turns { pub readonly bits: u8 }

pub fn Turns.new() -> Turns {
  claim every turn: Turn { not result.has(turn) }

  Turns { bits: 0 }
}

pub fn Turns.has(self, turn: Turn) -> Bool { (@bits & bit_of(turn)) != 0 }

pub fn Turns.set(edit self, turn: Turn, is_in: Bool) {
  claim every other: Turn {
    @has(other) == (if other == turn { is_in } else { old @has(other) })
  }

  @bits = if is_in { @bits | bit_of(turn) } else { @bits & ~bit_of(turn) }
}

fn bit_of(turn: Turn) -> u8 { u8(1) << Int(turn) }
