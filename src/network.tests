import random
import ./plane { point }
import ./samples { route_through }
import ./view

fn branch(name: Text, line: [Point]) -> Branch { Branch { name, course: route_through(line) } }

fn along_x(branches: List<Branch>) -> Network {
  Network.of(route_through([point(0, 0), point(12_000, 0)]), branches)
}

// Gives each junction's two stations, each as its line and its millimeters.
fn stations(network: Network) -> List<(Int, Int, Int, Int)> {
  network.junctions.map(junction => {
    Junction { branch, joined, .. } = junction
    (branch.line, branch.distance, joined.line, joined.distance)
  })
}

test "a branch starts at its junction, with a step across the gap, however it was drawn" {
  drawn: List<Point> = [point(4000, 50), point(4000, 3000)]
  network = along_x([branch("Mupani", each(drawn, drawn.reversed()))])
  expect network.lines[1].route.points == [point(4000, 0), point(4000, 50), point(4000, 3000)]
  expect stations(network) == [(1, 0, 0, 4_000_000)]
}

test "a side channel starts at the end that was drawn first" {
  channel = branch("Hippo", [point(900, 10), point(900, 100), point(200, 100), point(200, 20)])
  expect stations(along_x([channel])) == [(1, 0, 0, 900_000), (1, 900_000, 0, 200_000)]
}

test "both ends of a stub join, and a loop has two junctions at one spot" {
  expect stations(along_x([branch("Stub", [point(70, 0), point(70, 30)])]))
    == [(1, 0, 0, 70_000), (1, 60_000, 0, 70_000)]
  expect stations(along_x([branch("Loop", [point(70, 0), point(70, 300), point(70, 0)])]))
    == [(1, 0, 0, 70_000), (1, 600_000, 0, 70_000)]
}

test "a branch that's too far, only crosses, or only meets another stray one is refused" {
  strays: List<Branch> = each(
    [branch("A", [point(4000, 50.001), point(4000, 3000)])],
    [branch("A", [point(4000, -900), point(4000, 900)])],
    [branch("A", [point(0, 900), point(0, 1900)]), branch("B", [point(0, 1900), point(0, 900)])],
  )

  expect along_x(strays + [branch("Good", [point(0, 0), point(0, -900)])]) fails BadBranch {
    name: "A",
    ..,
  }
}

test "a branch that had to wait goes before later ones, and may join a closing step" {
  network = along_x([
    branch("Second", [point(1040, 545), point(1040, 1400)]),
    branch("First", [point(1000, 45), point(1000, 600)]),
    branch("Third", [point(990, 30), point(500, 900)]),
  ])

  expect network.lines.map(line => line.name else "") == ["", "First", "Second", "Third"]

  // Second leaves First 55 m before its end, and then passes within 40 m of that.
  expect stations(network)
    == [(1, 0, 0, 1_000_000), (1, 640_000, 2, 95_000), (2, 0, 1, 545_000), (3, 0, 1, 30_000)]
}

test "a fork in a branch's last 50 m is left out, but a farther line may still be joined" {
  creek = branch("Creek", [point(1000, 0), point(1000, 900)])
  sand = branch("Sand", [point(1040, 0), point(1040, 2000)])

  // The fork bends round to pass 10 m from the creek's end.
  (north, joined) = each((850.0, (1, 940_000, 3, 900_000)), (849.999, (1, 910_000, 2, 60_001)))
  fork = branch("Fork", [point(1000, north), point(990, north), point(990, 950), point(0, 950)])
  expect stations(along_x([creek, fork, sand]))[1] == joined
}

// A place that the model found: its line, the meters along that, and how far away it is.
data Found { line: Int, along: F64, place: Point, gap: F64 }

fn slow_nearest(lines: [List<Point>], end: Point) -> Found? {
  var best: Found? = none
  for line, points in lines {
    var passed = 0.0
    for at in 1..points.size {
      (from, length) = (points[at - 1], points[at - 1].distance_to(points[at]))
      if length < 1e-9 { continue }
      heading = (points[at] - from) / length
      part = (end - from).dot(heading).clamp(0, length)
      place = from + heading * part
      gap = place.distance_to(end)
      if gap < (best?.gap else 50.000000002) - 1e-9 {
        best = Found { line, along: passed + part, place, gap }
      }

      passed += length
    }
  }

  best
}

// This follows the rules word for word. It returns the lines in order and what their ends join, or
// none if a branch joins nothing.
fn slow_join(drawn: [List<Point>]) -> (List<List<Point>>, List<Found>)? {
  var lines = copy drawn[..1], remaining = copy drawn[1..], joins = List<List<Found>>()
  while not remaining.is_empty() {
    var line = remaining.remove(try remaining.find_where(points => {
      slow_nearest(lines, points[0]) is not none
        or slow_nearest(lines, points[points.size - 1]) is not none
    }))

    if slow_nearest(lines, line[0]) is none { line.reverse() }
    ends = [line[0], line[line.size - 1]].filter_map(end => slow_nearest(lines, end))
    lines.push([ends[0].place] + line + ends[1..].map(end => end.place))
    joins.push(ends)
  }

  for at in 1..lines.size {
    if joins[at - 1].size == 2 { continue }
    var length = 0.0
    for step in 1..lines[at].size { length += lines[at][step - 1].distance_to(lines[at][step]) }
    candidates = List.filled_by(lines.size, other => {
      is_left_out = other <= at
        or joins[other - 1].any(end => end.line == at and end.along >= length - 50.000000001)
      if is_left_out { List<Point>() } else { lines[other] }
    })

    found = slow_nearest(candidates, lines[at][lines[at].size - 1]) else continue
    lines[at].push(found.place)
    joins[at - 1].push(found)
  }

  (lines, joins.flat_map(ends => ends))
}

// Walks on a 10 m grid, so that there are many ties and gaps of just 50 m.
fn wander(edit rng: random.Rng, start: Point) -> List<Point> {
  var line: List<Point> = [start]
  for _ in 0..=rng.below(5) {
    heading = [point(1, 0), point(0, 1), point(-1, 0), point(0, -1)][rng.below(4)]
    line.push(line[line.size - 1] + heading * F64(10 + 10 * rng.below(20)))
  }

  line
}

// Returns a route and then its branches, in any order. Each was drawn from or to near another line.
fn tangle(edit rng: random.Rng) -> List<List<Point>> {
  var drawn: List<List<Point>> = [wander(edit rng, point(0, 0))]
  for _ in 0..rng.below(10) {
    parent = drawn[rng.below(drawn.size)]
    aside = point(F64(rng.below(10) - 4), F64(rng.below(10) - 4)) * 10.0
    line = wander(edit rng, parent[rng.below(parent.size)] + aside)
    drawn.push(if rng.below(2) == 0 { line } else { line.reversed() })
  }

  rng.shuffle(edit drawn[1..])
  drawn
}

test "a branch that ends on another line has a junction there, in any order" (seed: u32) {
  var rng = random.new(seed)
  drawn = tangle(edit rng)
  branches = List.filled_by(drawn.size - 1, at => branch("{at + 1}", drawn[at + 1]))
  network = Network.of(route_through(drawn[0]), branches) catch _ { return }
  for at in 1..drawn.size {
    line = network.lines.find_where(found => found.name == "{at}") else panic("a branch is lost")
    for end in [drawn[at][0], drawn[at][drawn[at].size - 1]] {
      if slow_nearest(drawn[..at] + drawn[at + 1..], end) is none { continue }
      expect network.junctions.any(junction => {
        (junction.branch.line == line or junction.joined.line == line)
          and junction.place.distance_to(end) <= 50.001
      })
    }
  }
}

test "branches join as the rules say, whatever rounding does to the ties" (seed: u32) {
  var rng = random.new(seed)
  drawn = tangle(edit rng)
  origin = each(point(412_000.1, 8_560_000.7), point(-999_000_000.3, 999_000_000.9))
  turn = view.Turn(F64(rng.below(360)))
  surveyed = drawn.map(line => line.map(place => origin + turn.apply(place)))
  network = Network.of(
    route_through(surveyed[0]),
    surveyed[1..].map(line => branch("", line)),
  ) catch _ {
    expect slow_join(drawn) is none
    return
  }

  (lines, joins) = slow_join(drawn) else panic("a branch should have been refused")
  expect network.lines.size == lines.size and network.junctions.size == joins.size
  for at, line in network.lines {
    expected = route_through(lines[at].map(place => origin + turn.apply(place))).points
    expect line.route.points.size == expected.size
    for which, place in line.route.points { expect place.distance_to(expected[which]) < 0.001 }
  }

  for at, junction in network.junctions {
    expect junction.joined.line == joins[at].line
    expect (F64(junction.joined.distance) / 1000.0).is_near(joins[at].along, 0.002)
    for station in [junction.branch, junction.joined] {
      expect network.lines[station.line].route.point_at(station.distance)
          .distance_to(junction.place)
        < 0.002
    }
  }
}
