import ./plane { point }
import ./samples { Leg, line_along, route_through }

fn elbow() -> Route {
  Route.through([point(0, 0), point(30, 40), point(30, 40), point(30, 140)]) else panic("no route")
}

test "a route is measured along its bends, and a repeated point adds nothing" {
  expect elbow().distances == [0, 50_000, 150_000]
  expect elbow().point_at(0) == point(0, 0)
  expect elbow().point_at(25_000) == point(15, 20)
  expect elbow().point_at(50_000) == point(30, 40)
  expect elbow().point_at(150_000) == point(30, 140)
}

test "a stretch has its two ends and the bends between them" {
  expect elbow().stretch(25_000, 100_000) == [point(15, 20), point(30, 40), point(30, 90)]
  expect elbow().stretch(0, 50_000) == [point(0, 0), point(30, 40)]
  expect elbow().stretch(50_000, 150_000) == [point(30, 40), point(30, 140)]
}

test "of equal steps the first is the longest, whatever rounding does to them" (tenths: u16) {
  start = point(500_000, 8_200_000) + point(0.1, 0.3) * F64(tenths)
  var steps = [
    point(5, 0),
    point(300.3, 400.4),
    point(0, -500.5),
    point(-400.4, 300.3),
    point(0, 9),
  ]
  steps.swap(1, each(1..=3))
  var line: List<Point> = [start]
  for step in steps { line.push(line[line.size - 1] + step) }
  expect route_through(line).longest_step() == (line[1], line[2])

  line.push(line[5] + point(500.501, 0))
  expect route_through(line).longest_step() == (line[5], line[6])
}

test "a line with no length isn't a route" {
  expect Route.through([]) is none
  expect Route.through([point(1, 2)]) is none
  expect Route.through([point(1, 2), point(1, 2)]) is none
}

test "points less than a millimeter apart count as one" {
  route = Route.through([point(0, 0), point(0.0001, 0), point(0.0002, 0), point(1, 0)])
  expect route?.distances == [0, 1000]
  expect Route.through([point(0, 0), point(0.001, 0), point(1, 0)])?.distances == [0, 1, 1000]
}

test "a route of tiny steps keeps its length and its bend" {
  line = List.filled_by(2001, at => point(F64(min(at, 1000)), F64(max(at - 1000, 0))) * 0.0003)
  route = route_through(line)
  expect 599 <= route.length() <= 600
  expect line.all(place => route.points.any(kept => kept.distance_to(place) < 0.001))
}

test "walking any route for a distance leads to the point at that distance" (legs: List<Leg>) {
  line = line_along(legs)
  route = route_through(line)
  var walked = 0.0
  for at in 1..line.size {
    step = line[at] - line[at - 1]
    for third in 1..=3 {
      walked += (step.x * step.x + step.y * step.y).sqrt() / 3.0
      found = route.point_at((walked * 1000.0).to_int_clamped(0, route.length()))
      expect found.distance_to(line[at - 1] + step * (F64(third) / 3.0)) < 0.002
    }
  }

  expect (F64(route.length()) - walked * 1000.0).abs() <= 0.501
}
