import ./helpers { sample_map }

test "a driver who only presses gets the first of everything" {
  address = wander(sample_map(), [])
  expect (address.town, address.street, address.house.number) == ("Ashby", "Kings Avenue", 1)
}
