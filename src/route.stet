// The line that the book follows, measured from its start.
import ./plane { Point }

// A distance along the route, in whole millimeters, so that two pages can meet at exactly one
// place.
pub type Distance = Int

pub type Route {
  pub readonly points: List<Point>,
  pub readonly distances: List<Distance>,  // There's one for each point, and they rise from 0.
} where points.size == distances.size and distances.size >= 2

// Returns none if the line has no length, or is too long to count in millimeters.
pub fn Route.through(line: [Point]) -> Route? {
  var points: List<Point> = [try line.first()], distances: List<Distance> = [0], meters = 0.0
  for at in 1..line.size {
    if line[at] == line[at - 1] { continue }
    meters += line[at - 1].distance_to(line[at])
    distance = try (meters * 1000.0).round().to_int()
    points.push(line[at])
    distances.push(max(distance, distances[distances.size - 1] + 1))
  }

  if points.size < 2 { return none }
  Route { points, distances }
}

pub fn Route.length(self) -> Distance { @distances[@distances.size - 1] }

// Returns the index of the first point that's past `distance`.
pub fn Route.index_after(self, distance: Distance) -> Int {
  @distances.partition_point(each_distance => each_distance <= distance)
}

pub fn Route.point_at(self, distance: Distance) -> Point {
  require 0 <= distance <= @length()

  next = @index_after(distance)
  if next == @points.size { return @points[next - 1] }
  passed = @distances[next - 1]
  @points[next - 1].toward(@points[next], F64(distance - passed) / F64(@distances[next] - passed))
}

// Returns the part of the line between two distances, with both of its ends.
pub fn Route.stretch(self, start: Distance, end: Distance) -> List<Point> {
  require 0 <= start < end <= @length()

  var line: List<Point> = [@point_at(start)]
  line.extend(@points[@index_after(start)..@index_after(end - 1)])
  line.push(@point_at(end))
  line
}

// Writes a distance as kilometers, to the nearest 10 m.
pub fn kilometers(distance: Distance) -> Text { (F64(distance) / 1e6).to_fixed(2) }
