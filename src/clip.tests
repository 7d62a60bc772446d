import math { tau }
import ./plane { point }
import ./view { Turn }

const frame = Bounds { low: point(0, 0), high: point(100, 60) }

data Corner { x: i8, y: i8 }

fn points_of(corners: [Corner]) -> List<Point> {
  corners.map(corner => point(F64(corner.x), F64(corner.y)))
}

// Counts the ring's crossings of a ray that goes to the right.
fn encloses(ring: [Point], place: Point) -> Bool {
  var is_inside = false
  for at, from in ring {
    to = ring[(at + 1) % ring.size]
    if (from.y > place.y) == (to.y > place.y) { continue }
    if from.x + (to.x - from.x) * (place.y - from.y) / (to.y - from.y) > place.x {
      is_inside = not is_inside
    }
  }

  is_inside
}

fn is_on(line: [Point], place: Point) -> Bool {
  for at in 1..line.size {
    detour = line[at - 1].distance_to(place) + place.distance_to(line[at])
    if detour - line[at - 1].distance_to(line[at]) < 1e-9 { return true }
  }

  false
}

test "a line that leaves and comes back is cut in two" {
  line = [point(-50, 10), point(50, 10), point(50, 110), point(70, 110), point(70, 30)]
  expect clip_line(line, frame)
    == [[point(0, 10), point(50, 10), point(50, 60)], [point(70, 60), point(70, 30)]]
}

test "a line that passes a corner isn't drawn" {
  expect clip_line([point(-20, 10), point(10, -20)], frame).is_empty()
}

test "a clipped line has all that's in the frame, and nothing else" (corners: List<Corner>) {
  line = points_of(corners)
  pieces = clip_line(line, frame)
  for piece in pieces {
    expect piece.all(place => frame.depth_of(place) > -1e-9)
    for at in 1..piece.size { expect is_on(line, piece[at - 1].toward(piece[at], 0.5)) }
  }

  for at in 1..line.size {
    for step in 0..=8 {
      place = line[at - 1].toward(line[at], F64(step) / 8.0)
      if frame.depth_of(place) > 0.0 { expect pieces.any(piece => is_on(piece, place)) }
    }
  }
}

test "a clipped area covers the same part of the frame" (corners: List<Corner>) {
  ring = points_of(corners)
  clipped = clip_ring(ring, frame)
  expect clipped.all(place => frame.depth_of(place) > -1e-9)
  for column in 0..10 {
    for row in 0..6 {
      // These offsets keep the place off every line between whole coordinates.
      place = point(F64(column) * 10.0 + 2.0.sqrt(), F64(row) * 10.0 + tau)
      expect encloses(clipped, place) == encloses(ring, place)
    }
  }
}

test "skipping distant runs changes nothing in the frame" (east: i8, north: i8, degrees: i8) {
  shore = List.filled_by(1001, at => {
    angle = F64(at % 1000) * tau / 1000.0
    point(angle.cos(), angle.sin()) * (400.0 + 90.0 * (angle * 23.0).sin())
  })

  center = point(F64(east), F64(north)) * 4.0
  view = View(center, Turn(F64(degrees)), 1.0, frame)
  on_paper = shore.map(ground => view.to_paper(ground))
  lake = Polyline(shore)
  expect lake.visible_pieces(view) == clip_line(on_paper, frame)
  for place in [point(1.1, 1.3), point(50.1, 30.3), point(98.1, 58.3)] {
    expect encloses(lake.visible_area(view), place) == encloses(on_paper, place)
  }
}
