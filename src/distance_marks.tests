import ./plane { point }
import ./samples { route_through }
import ./view { Turn }
import ./layout { Paper }

fn marks_on(meters: F64, start: Distance, end: Distance) -> List<Mark> {
  view = View(point(0, 0), Turn(0), 0.1, Paper.a4.frame())
  between(route_through([point(0, 0), point(meters, 0)]), start, end, view, 10_000)
}

test "marks fall on round distances, whichever page they're on" {
  expect marks_on(9000, 700_000, 1_500_000) == [
    Mark { place: point(236.5, 83), words: "km 1" },
    Mark { place: point(286.5, 83), words: "km 1.5" },
  ]

  expect marks_on(9000, 510_000, 990_000).is_empty()
}

test "each end of the route is marked once" {
  expect marks_on(1000, 0, 1_000_000).map(mark => mark.words) == ["Start", "km 0.5", "End, km 1.00"]
}

test "a sharing branch has no mark at its start, however short it is" {
  (meters, words): (F64, List<Text>) =
    each((1000.0, ["km 0.5", "End, km 1.00"]), (0.001, ["End, km 0.00"]))

  view = View(point(0, 0), Turn(0), 0.1, Paper.a4.frame())
  branch = route_through([point(0, 0), point(meters, 0)])
  expect after_start(branch, view, 10_000).map(mark => mark.words) == words
}
