import ./atlas { Atlas }
import ./helpers { map_with_points, york }

// Each street that meets this road, with the point, segment and position of each junction.
fn meetings(map: Atlas, town: Text, street: Text) -> List<Text> {
  map.roads.streets_that_meet(town, street).map(other => {
    corners = map.roads.junctions(town, street, other.label)
    places = corners.map(at => "{at.point} {at.segment} {at.position}").sorted()
    "{other.label}: {places.join(", ")}"
  })
}

test "a road meets each street with another name that has an end at one of its own" {
  expect meetings(york(), "York", "High Street")
    == ["Ferry Road: D S3 1000", "Mill Lane: B S1 1000", "The Crescent: A S1 0, C S2 1000"]
  expect meetings(york(), "York", "Mill Lane") == ["High Street: B S4 0"]
  expect meetings(york(), "York", "The Crescent") == ["High Street: A S5 1000, C S5 0"]
  expect meetings(york(), "York", "Park Row") == []
}

test "a street that goes on into another town is met once, and doesn't meet itself" {
  expect meetings(york(), "Acomb", "Ferry Road") == ["High Street: D S7 1000"]
  expect meetings(york(), "Acomb", "High Street") == ["Ferry Road: D S6 0"]
  expect meetings(map_with_points(["T,Ab,a,,,,P,Q", "U,AB,b,,,,Q,R"]), "T", "Ab") == []
}

test "a segment's points hold for its rows on other streets, even earlier ones" {
  map = map_with_points(["T,A,s,left,1,9,,", "U,B,s,,,,P,Q"])
  expect meetings(map, "T", "A") == ["B: P s 0, Q s 1000"]
  expect meetings(map, "U", "B") == ["A: P s 0, Q s 1000"]
}

test "a junction is on the first segment by character codes, and at the start of a loop" {
  map = map_with_points(["T,A,a,,,,P,Q", "T,A,S9,,,,P,R", "T,A,S10,,,,S,P", "T,B,loop,,,,P,P"])
  expect meetings(map, "T", "A") == ["B: P S10 1000"]
  expect meetings(map, "T", "B") == ["A: P loop 0"]
}

test "points that differ in case are apart, and so are segments that have none" {
  map = map_with_points(["T,A,a,,,,P,Q", "T,B,b,,,,p,q", "T,A,c,,,,,", "T,C,c,,,,,"])
  expect meetings(map, "T", each("A", "B", "C")) == []
}

// `order` decides where the segment's row comes, and `second_order` where another row for it does.
type Piece { order: u8, second_order: u8?, runs_back: Bool }

test "the middle of a chain is halfway along it, in whatever order its rows come" (
  first: Piece,
  others: List<Piece>,
) {
  chain = [first] + others
  var rows = List<(u8, Int, Text)>()
  for at, piece in chain {
    points: Text = if piece.runs_back { "P{at + 1},P{at}" } else { "P{at},P{at + 1}" }
    rows.push((piece.order, at, points))
    if piece.second_order is some(order) { rows.push((order, at, ",")) }
  }

  rows.sort_by(row => row.0)
  map = map_with_points(rows.map(((_, at, points)) => "T,A,S{at},,,,{points}"))

  // A middle segment has as many before it as after it, give or take one.
  middles = rows.map(row => row.1).filter(at => (at - (chain.size - 1 - at)).abs() <= 1)
  expect map.roads.middle("T", "A") == "S{middles[0]}"
}

test "a chain is made of the street's segments in one town, whichever rows give their points" {
  map = map_with_points([
    "U,A,d,,,,S,X",  // The street goes on into another town,
    "U,A,e,,,,Q,Y",  // and forks there.
    "T,A,a,,,,P,Q",
    "T,A,c,,,,R,S",
    "T,A,b,,,,,",
    "T,B,b,,,,Q,R",
  ])
  expect map.roads.middle("T", "A") == "b"
}
