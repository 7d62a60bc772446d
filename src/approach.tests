import ./plane { point }

fn rails() -> List<Polyline> {
  [Polyline([point(0, 0), point(100, 0)]), Polyline([point(100, 60), point(0, 60)])]
}

test "the nearest line is found, and on a tie the earliest" {
  expect nearest(rails(), point(25, 31))
    == Approach { line: 1, segment: 0, fraction: 0.75, place: point(25, 60), meters: 29 }
  expect nearest(rails(), point(25, 30)).line == 0
  expect nearest(rails(), point(-9000, 30)).place == point(0, 0)
}

test "a line is found up to the very end of the reach" {
  expect nearest_within(rails(), point(130, -40), 50)?.place == point(100, 0)
  expect nearest_within(rails(), point(130, -40.001), 50) is none
}
