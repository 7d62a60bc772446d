// Cuts lines and areas down to what a sheet's frame shows, or to what's near a place.
import ./plane { Bounds, Point }
import ./view { View }

const run_size = 64

// A line, with the bounds of each run of its segments. A long river passes hundreds of pages, and
// this lets each page skip the runs that are nowhere near it.
pub type Polyline { pub readonly points: List<Point>, bounds: Bounds, runs: List<Bounds> }

pub fn Polyline.new(take points: List<Point>) -> Polyline {
  require points.size >= 2

  runs = List.filled_by((points.size - 1).ceil_div(run_size), run => {
    Bounds.around(points[run * run_size..].first_items(run_size + 1))
  })

  bounds = Bounds.around(points)
  Polyline { points, bounds, runs }
}

// Returns the pieces of the line that are in the frame, on paper.
pub fn Polyline.visible_pieces(self, view: View) -> List<List<Point>> {
  clip_line(@near(view.ground_bounds).map(ground => view.to_paper(ground)), view.frame)
}

// Returns the outline of the part of this ring's area that's in the frame, on paper.
pub fn Polyline.visible_area(self, view: View) -> List<Point> {
  clip_ring(@near(view.ground_bounds).map(ground => view.to_paper(ground)), view.frame)
}

// Returns a line that's the same within `area`. Each run that misses it becomes one segment, which
// stays in that run's bounds, so a ring still encloses the same part of `area`.
pub fn Polyline.near(self, area: Bounds) -> List<Point> {
  if not @bounds.overlaps(area) { return [] }
  var kept: List<Point> = [@points[0]]
  for run, bounds in @runs {
    rest = @points[run * run_size + 1..].first_items(run_size)
    kept.extend(if bounds.overlaps(area) { rest } else { rest.last_items(1) })
  }

  kept
}

// The line has to be a ring.
pub fn Polyline.encloses(self, place: Point) -> Bool {
  spot = Bounds { low: place, high: place }
  @bounds.overlaps(spot) and plane.encloses([@near(spot)], place)
}

// The line comes at least this near to `place`. This and `segments_within` compare squares, since
// they try every run for every site.
pub fn Polyline.rough_distance_to(self, place: Point) -> F64 {
  var least_square = F64.infinity()
  for run in 0..@runs.size {
    offset = @points[run * run_size] - place
    least_square = min(least_square, offset.dot(offset))
  }

  least_square.sqrt()
}

// Returns some segments, in order, which include all that come within `reach` of `place`. Each is
// given as the index of its first point.
pub fn Polyline.segments_within(self, place: Point, reach: F64) -> List<Int> {
  var segments = List<Int>()
  if is_beyond(@bounds, place, reach) { return segments }
  for run, bounds in @runs {
    if is_beyond(bounds, place, reach) { continue }
    for at in run * run_size..min((run + 1) * run_size, @points.size - 1) { segments.push(at) }
  }

  segments
}

fn is_beyond(bounds: Bounds, place: Point, reach: F64) -> Bool {
  offset = bounds.nearest_to(place) - place
  offset.dot(offset) > reach * reach
}

type Edge = left | right | top | bottom

// Returns how far `place` is on the frame's side of this edge.
fn Edge.depth_of(self, place: Point, frame: Bounds) -> F64 {
  match self {
    :left => place.x - frame.low.x
    :right => frame.high.x - place.x
    :top => place.y - frame.low.y
    :bottom => frame.high.y - place.y
  }
}

// Returns the fractions of a segment at which it enters and leaves the frame (Liang and Barsky).
fn span_within(from: Point, to: Point, frame: Bounds) -> (F64, F64)? {
  var enters = 0.0, leaves = 1.0
  for edge in Edge.all {
    (before, after) = (edge.depth_of(from, frame), edge.depth_of(to, frame))
    if before < 0.0 and after < 0.0 { return none }
    if before < 0.0 { enters = max(enters, before / (before - after)) }
    if after < 0.0 { leaves = min(leaves, before / (before - after)) }
  }

  if enters < leaves { (enters, leaves) } else { none }
}

pub fn passes_through(from: Point, to: Point, area: Bounds) -> Bool {
  span_within(from, to, area) is not none
}

fn clip_line(line: [Point], frame: Bounds) -> List<List<Point>> {
  var pieces = List<List<Point>>(), is_drawing = false
  for at in 1..line.size {
    (from, to) = (line[at - 1], line[at])
    (enters, leaves) = span_within(from, to, frame) else {
      is_drawing = false
      continue
    }

    if not is_drawing { pieces.push([from.toward(to, enters)]) }
    pieces[pieces.size - 1].push(from.toward(to, leaves))
    is_drawing = leaves == 1.0
  }

  pieces
}

// Cuts by one edge at a time (Sutherland and Hodgman). An area that's cut in two stays joined along
// the frame, where the join can't be seen.
fn clip_ring(take ring: List<Point>, frame: Bounds) -> List<Point> {
  var outline = ring
  for edge in Edge.all {
    var kept = List<Point>(), from = outline.last() else break
    for to in outline {
      (before, after) = (edge.depth_of(from, frame), edge.depth_of(to, frame))
      if (before < 0.0) != (after < 0.0) { kept.push(from.toward(to, before / (before - after))) }
      if after >= 0.0 { kept.push(to) }
      from = to
    }

    outline = kept
  }

  outline
}
