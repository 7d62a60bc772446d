// Points and upright rectangles. On the ground, they're in meters east and north. On paper, they're
// in millimeters to the right and down.

// Lengths on the ground that differ by no more than this, in meters, count as equal. That covers
// what rounding can do to them, for any place that a survey may have.
pub const length_tolerance = 1e-5

pub data Point { x: F64, y: F64 }

pub Point is vector

pub fn point(x: F64, y: F64) -> Point { Point { x, y } }

pub fn Point.distance_to(self, other: Point) -> F64 { (other.x - @x).hypot(other.y - @y) }

// Returns the point that's `fraction` of the way to `other`.
pub fn Point.toward(self, other: Point, fraction: F64) -> Point {
  // For any place that a survey may have, rounding moves it by less than a hundredth of a
  // millimeter.
  claim if is_in_range(self) and is_in_range(other) and 0.0 <= fraction <= 1.0 {
    (result.x - (@x * (1.0 - fraction) + other.x * fraction)).abs() <= 5e-6
      and (result.y - (@y * (1.0 - fraction) + other.y * fraction)).abs() <= 5e-6
  }

  self + (other - self) * fraction
}

spec fn is_in_range(place: Point) -> Bool { place.x.abs() <= 1e9 and place.y.abs() <= 1e9 }

// Returns a step of length 1.
pub fn Point.direction_to(self, other: Point) -> Point {
  require self != other

  (other - self) / @distance_to(other)
}

pub fn Point.dot(self, other: Point) -> F64 { @x * other.x + @y * other.y }

// Returns this step, turned by a right angle.
pub fn Point.across(self) -> Point { point(-@y, @x) }

// Returns whether `place` is inside an odd number of the rings, so that one in another is a hole.
pub fn encloses(rings: [List<Point>], place: Point) -> Bool {
  rings.sum(ring => crossings(ring, place.y).count(x => x > place.x)) % 2 == 1
}

// Returns the x of each place where the ring crosses this y. There's an even number of them.
pub fn crossings(ring: [Point], y: F64) -> List<F64> {
  var found = List<F64>(), from = ring.last() else return []
  for to in ring {
    if (from.y > y) != (to.y > y) {
      found.push(from.toward(to, (y - from.y) / (to.y - from.y)).x)
    }

    from = to
  }

  found
}

pub data Bounds { low: Point, high: Point }

pub fn Bounds.around(points: [Point]) -> Bounds {
  require points.size > 0

  var bounds = Bounds { low: points[0], high: points[0] }
  for each_point in points { bounds.include(each_point) }
  bounds
}

pub fn Bounds.include(edit self, more: Point) {
  @low = point(min(@low.x, more.x), min(@low.y, more.y))
  @high = point(max(@high.x, more.x), max(@high.y, more.y))
}

pub fn Bounds.center(self) -> Point { @low.toward(@high, 0.5) }

pub fn Bounds.padded(self, padding: F64) -> Bounds {
  Bounds { low: @low - point(padding, padding), high: @high + point(padding, padding) }
}

pub fn Bounds.overlaps(self, other: Bounds) -> Bool {
  @low.x <= other.high.x
    and other.low.x <= @high.x
    and @low.y <= other.high.y
    and other.low.y <= @high.y
}

// Returns how far inside the nearest edge `place` is. That's negative if it's outside.
pub fn Bounds.depth_of(self, place: Point) -> F64 {
  min(min(place.x - @low.x, @high.x - place.x), min(place.y - @low.y, @high.y - place.y))
}

// Returns the point in these bounds that's nearest to `place`.
pub fn Bounds.nearest_to(self, place: Point) -> Point {
  point(min(max(place.x, @low.x), @high.x), min(max(place.y, @low.y), @high.y))
}

test "bounds hold their points, and measure to the nearest edge" {
  bounds = Bounds.around([point(4, 1), point(0, 3), point(10, 7)])
  expect bounds == Bounds { low: point(0, 1), high: point(10, 7) }
  expect bounds.center() == point(5, 4)
  expect bounds.depth_of(point(8, 4)) == 2.0
  expect bounds.depth_of(point(5, 0)) == -1.0
}
