// The kinds of place on a street that a driver can go to.
import ./ranges { House, Position, Side, halfway }

// A point, as the start or the end of one segment.
pub data Corner { point: Text, segment: Text, position: Position }

pub fn Corner.order(self) -> (Str, Int) { (@segment, @position) }

// Corners go by segment, and then by position. Only claims use this.
pub spec fn Corner.is_before(self, other: Corner) -> Bool {
  if @segment != other.segment { @segment < other.segment } else { @position < other.position }
}

// What it means for a corner to be at 0.0% or at 100.0% of its segment.
pub spec fn Corner.is_start(self) -> Bool { @position == 0 }
pub spec fn Corner.is_end(self) -> Bool { @position == 1000 }

pub type Place = house(House) | middle(segment: Text) | junction(other_street: Text, Corner)

pub fn Place.segment(self) -> Str {
  match self {
    :house(house) => house.segment
    :middle(segment) => segment
    :junction(_, corner) => corner.segment
  }
}

// Only a house is beside the road.
pub fn Place.side(self) -> Side? {
  if self is :house(house) { house.side } else { none }
}

pub fn Place.position(self) -> Position {
  match self {
    :house(house) => house.position
    :middle(_) => halfway
    :junction(_, corner) => corner.position
  }
}
