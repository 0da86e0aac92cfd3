// The streets bend, so on the map one of these is west of its corner, and the other is north.
test "a place is named for the side of the street that it's on" {
  expect name_of([219]) == "Main St & Alder Ave, SE"
  expect name_of([369]) == "Ferry St & Birch Ave, SE"
}

// These are the farms south of Willow St, which a middle school's search finds as one location.
test "a place isn't named for another block's corner" {
  expect name_of([477, 479, 480, 482, 484, 485]) == "Willow St & Juniper Ave, SW"
}
