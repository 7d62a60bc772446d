// A line that's measured from its start: the survey's route, a branch, or a line on paper that a
// name is written along. The units given here are for the ground. On paper, where points are in
// millimeters, each is a thousand times smaller.
import ./plane { Point, length_tolerance }

// A distance along a line, in whole millimeters, so that two pages can meet at exactly one
// place.
pub type Distance = Int

pub type Route {
  pub readonly points: List<Point>,
  pub readonly distances: List<Distance>,  // There's one for each point.
} where points.size == distances.size and distances.size >= 2
  // The distances rise from 0, so each one names just one place.
  claim @distances[0] == 0
  claim every later in 0..@distances.size {
    every earlier in 0..later { @distances[earlier] < @distances[later] }
  }

// A point that's nearer than this to the one before, in meters, has no distance of its own. The
// paper that a page keeps spare beyond its margin covers twice as much, even at 1:100.
const min_step = 0.001

spec fn without_repeats(line: [Point]) -> [Point] {
  claim line.is_empty() == result.is_empty()

  if line.size < 2 { return line }
  (kept, last) = (without_repeats(line[..line.size - 1]), line[line.size - 1])
  if kept[kept.size - 1].distance_to(last) < 0.001 { kept } else { kept + [last] }
}

// Returns none if the line has no length, or is too long to count in millimeters.
pub fn Route.through(line: [Point]) -> Route? {
  // No bend is added or moved, and only a repeat is left out.
  claim if result is some(route) { identical(route.points, without_repeats(line)) }
  claim if result is some(route) { identical(route.points[0], line[0]) }

  var points: List<Point> = [try line.first()], distances: List<Distance> = [0], meters = 0.0
  for at in 1..line.size {
    invariant identical(points, without_repeats(line[..at]))

    step = points[points.size - 1].distance_to(line[at])
    if step < min_step { continue }
    meters += step
    distance = try (meters * 1000.0).round().to_int()
    points.push(line[at])
    distances.push(max(distance, distances[distances.size - 1] + 1))
  }

  if points.size < 2 { return none }
  Route { points, distances }
}

pub fn Route.length(self) -> Distance {
  claim @distances.has(result) and every distance in @distances { distance <= result }

  @distances[@distances.size - 1]
}

// Returns the two neighboring points that are farthest apart. Of equal steps, it's the first.
pub fn Route.longest_step(self) -> (Point, Point) {
  longest_of(List.filled_by(@points.size - 1, at => (@points[at], @points[at + 1])))
}

pub fn longest_of(steps: [(Point, Point)]) -> (Point, Point) {
  lengths = steps.map(((from, to)) => from.distance_to(to))
  longest = lengths.max() else panic("a route has a step")
  at = lengths.find_where(length => length >= longest - length_tolerance)
    else panic("one step is the longest")
  steps[at]
}

// Returns the index of the first point that's past `distance`.
pub fn Route.index_after(self, distance: Distance) -> Int {
  claim every at in 0..@distances.size { (at < result) == (@distances[at] <= distance) }

  @distances.partition_point(each_distance => each_distance <= distance)
}

pub fn Route.point_at(self, distance: Distance) -> Point {
  require 0 <= distance <= @length()

  // It's on the segment that spans this distance, and in proportion along it.
  claim if distance == @length() { identical(result, @points[@points.size - 1]) }
  claim every at in 1..@points.size {
    (from, to) = (@distances[at - 1], @distances[at])
    if from <= distance < to {
      identical(result, @points[at - 1].toward(@points[at], F64(distance - from) / F64(to - from)))
    }
  }

  next = @index_after(distance)
  if next == @points.size { return @points[next - 1] }
  passed = @distances[next - 1]
  @points[next - 1].toward(@points[next], F64(distance - passed) / F64(@distances[next] - passed))
}

// Returns the distance that's `fraction` of the way from the point at index `at` to the next.
pub fn Route.distance_at(self, at: Int, fraction: F64) -> Distance {
  require 0 <= at < @points.size - 1

  claim @distances[at] <= result <= @distances[at + 1]

  span = @distances[at + 1] - @distances[at]
  part = (fraction * F64(span)).round().to_int(0, span) else panic("a fraction is from 0 to 1")
  @distances[at] + part
}

// Returns those of the first `count` points that are strictly between two distances.
spec fn Route.bends_between(self, start: Int, end: Int, count: Int) -> [Point] {
  if not (1 <= count <= @points.size) { return [] }
  earlier = @bends_between(start, end, count - 1)
  if start < @distances[count - 1] < end { earlier + [@points[count - 1]] } else { earlier }
}

// The bends between two distances are next to each other, since the distances rise.
proof fn bends_are_a_run(route: Route, start: Distance, end: Distance, count: Int) {
  require 0 <= start < end, 0 <= count <= route.points.size

  claim identical(
    route.bends_between(start, end, count),
    route.points[min(route.index_after(start), count)..min(route.index_after(end - 1), count)],
  )

  if count > 0 { bends_are_a_run(route, start, end, count - 1) }
}

// Returns the part of the line between two distances, with both of its ends.
pub fn Route.stretch(self, start: Distance, end: Distance) -> List<Point> {
  require 0 <= start < end <= @length()

  // Between its two ends it has every bend, in order, and nothing else.
  claim identical(
    result,
    [@point_at(start)] + @bends_between(start, end, @points.size) + [@point_at(end)],
  )

  claim every at in 0..@points.size {
    if start < @distances[at] < end {
      any kept in result { identical(kept, @points[at]) }
    }
  }

  proof bends_are_a_run(self, start, end, @points.size)

  var line: List<Point> = [@point_at(start)]
  line.extend(@points[@index_after(start)..@index_after(end - 1)])
  line.push(@point_at(end))
  line
}

// Writes a distance as kilometers, to the nearest 10 m.
pub fn kilometers(distance: Distance) -> Text { (F64(distance) / 1e6).to_fixed(2) }
