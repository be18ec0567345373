// The kinds of place on a street that a driver can go to.
import ./ranges { House, Position, Side }

pub type Place = house(House) | middle(segment: Text)

pub fn Place.segment(self) -> Str {
  match self {
    :house(house) => house.segment
    :middle(segment) => segment
  }
}

// Only a house is beside the road.
pub fn Place.side(self) -> Side? {
  if self is :house(house) { house.side } else { none }
}

pub fn Place.position(self) -> Position {
  match self {
    :house(house) => house.position
    :middle(_) => 500
  }
}
