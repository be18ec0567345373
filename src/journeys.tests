import ./helpers { sample_map, york }
import ./places { Corner, Place }
import ./ranges { House }

test "a driver who only presses gets the first of everything" {
  address = wander(sample_map(), [])
  expect (address.town, address.street) == ("Ashby", "Kings Avenue")
  expect address.place is :house(House { number: 1, .. })
}

test "an address is entered by either field first, and from any word" {
  house = House { number: 34, segment: "S101", side: :right, position: 970 }
  place: Place = each(:house(house), :middle("S102"))
  address = Address { town: "Ashby", street: "High Street", place }
  expect enter(sample_map(), address, each(Field.all), (each(0..2), each(0..2), 0)) == address
}

test "a junction, or the middle of a street with no houses, is entered by either field first" {
  (street, place) = each(
    (
      "High Street",
      Place.junction("Mill Lane", Corner { point: "B", segment: "S1", position: 1000 }),
    ),
    (
      "The Crescent",
      Place.junction("High Street", Corner { point: "A", segment: "S5", position: 1000 }),
    ),
    ("The Crescent", Place.middle("S5")),
  )
  address = Address { town: "York", street, place }
  expect enter(york(), address, each(Field.all), (0, 0, each(0..2))) == address
}
