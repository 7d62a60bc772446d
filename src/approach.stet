// Finds where any of several lines comes nearest to a point.
import ./clip { Polyline }
import ./plane { Point, length_tolerance }

// The `place` that's nearest to a point, and `meters` from it. It's `fraction` of the way along a
// segment, and both that and its line are given by their indexes.
pub data Approach { line: Int, segment: Int, fraction: F64, place: Point, meters: F64 }

// Of places that are equally near, returns the earliest line's first pass.
pub fn nearest(lines: [Polyline], target: Point) -> Approach {
  var reach = F64.infinity()
  for line in lines { reach = min(reach, line.rough_distance_to(target)) }
  nearest_within(lines, target, reach) else panic("some place is nearest")
}

pub fn any_line(_line: Int) -> Bool { true }

// The same, but it only tries the lines whose indexes are allowed, and returns none if none of them
// comes within `reach`. Exactly that far is near enough.
pub fn nearest_within(
  lines: [Polyline],
  target: Point,
  reach: F64,
  is_allowed: fn(Int) -> Bool = any_line,
) -> Approach? {
  claim if result is some(found) { 0 <= found.line < lines.size and is_allowed(found.line) }

  var approaches = List<Approach>()
  for at, line in lines {
    if not is_allowed(at) { continue }
    for segment in line.segments_within(target, reach + 2.0 * length_tolerance) {
      (from, to) = (line.points[segment], line.points[segment + 1])
      (step, offset) = (to - from, target - from)
      fraction = (offset.dot(step) / step.dot(step)).clamp(0, 1)

      // The line may still be getting nearer at this bend, so it's left to the next segment. Here,
      // it could tie with a truly nearer place just beyond it.
      if fraction == 1.0 and segment + 2 < line.points.size { continue }
      place = from.toward(to, fraction)
      meters = place.distance_to(target)
      approaches.push(Approach { line: at, segment, fraction, place, meters })
    }
  }

  least = try approaches.min_by(approach => approach.meters)?.meters
  if least > reach + length_tolerance { return none }
  approaches.first_where(approach => approach.meters <= least + length_tolerance)
}
