// The tests' own geometry, on paper or on the ground. It shares nothing with plane.stet or
// clip.stet, so that a slip there can't hide itself.
import vectors { Vec2 }

pub type Place = Vec2<F64>

// This is how far a measurement may be out, in millimeters. The files round to a hundredth of one,
// and a measurement compares up to four such places.
pub const tolerance = 0.05

// A line may be out by this much more, since it skips detail that no printer could show.
pub const line_tolerance = tolerance + 0.05

pub fn distance_to_line(line: [Place], place: Place) -> F64 {
  var nearest = (line[0] - place).length()
  for at in 1..line.size {
    step = line[at] - line[at - 1]
    if step.length() == 0.0 { continue }
    fraction = ((place - line[at - 1]).dot(step) / step.length_squared()).clamp(0, 1)
    nearest = min(nearest, (line[at - 1] + step * fraction - place).length())
  }

  nearest
}

pub fn is_on(lines: [List<Place>], place: Place) -> Bool {
  lines.any(line => distance_to_line(line, place) <= line_tolerance)
}

pub fn length_of(line: [Place]) -> F64 {
  var length = 0.0
  for at in 1..line.size { length += (line[at] - line[at - 1]).length() }
  length
}

// Returns the place that's this far along the line, or its end.
pub fn walk(line: [Place], distance: F64) -> Place {
  var left = distance
  for at in 1..line.size {
    step = (line[at] - line[at - 1]).length()
    if left < step { return line[at - 1].mix(line[at], left / step) }
    left -= step
  }

  line[line.size - 1]
}

// Returns the line's points, and places between them that are at most `spacing` apart.
pub fn places_along(line: [Place], spacing: F64 = 20.0) -> List<Place> {
  var places: List<Place> = [line[0]]
  for at in 1..line.size {
    steps = ((line[at] - line[at - 1]).length() / spacing).to_int_clamped() + 1
    for step in 1..=steps {
      places.push(line[at - 1].mix(line[at], F64(step) / F64(steps)))
    }
  }

  places
}

pub fn is_within(place: Place, low: Place, high: Place) -> Bool {
  low.x <= place.x < high.x and low.y <= place.y < high.y
}

// Counts the rings' crossings of a ray that goes to the right. Each ring ends where it began.
pub fn encloses(rings: [List<Place>], place: Place) -> Bool {
  var is_inside = false
  for ring in rings {
    for at in 1..ring.size {
      (from, to) = (ring[at - 1], ring[at])
      if (from.y > place.y) == (to.y > place.y) { continue }
      if from.mix(to, (place.y - from.y) / (to.y - from.y)).x > place.x {
        is_inside = not is_inside
      }
    }
  }

  is_inside
}
