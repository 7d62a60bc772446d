// How one sheet shows the ground: where it's centered, how it's turned, and its scale.
import ./plane { Bounds, Point, point }

// The direction of north on a page, clockwise from straight up.
pub type Turn { pub readonly degrees: F64, sine: F64, cosine: F64 }

pub fn Turn.new(degrees: F64) -> Turn {
  Turn { degrees, sine: degrees.to_radians().sin(), cosine: degrees.to_radians().cos() }
}

// Changes an offset east and north into one to the right and down. That's a mirror image as well as
// a rotation, so the same call changes it back.
pub fn Turn.apply(self, offset: Point) -> Point {
  point(offset.x * @cosine + offset.y * @sine, offset.x * @sine - offset.y * @cosine)
}

pub type View {
  pub readonly center: Point,  // the ground that's in the middle of the frame
  pub readonly turn: Turn,
  pub readonly millimeters_per_meter: F64,
  pub readonly frame: Bounds,
  pub readonly ground_bounds: Bounds,  // This includes all the ground that the frame shows.
}

pub fn View.new(center: Point, turn: Turn, millimeters_per_meter: F64, frame: Bounds) -> View {
  var view = View { center, turn, millimeters_per_meter, frame, ground_bounds: frame }
  view.ground_bounds = Bounds.around(view.ground_corners())
  view
}

pub fn View.to_paper(self, ground: Point) -> Point {
  @frame.center() + @turn.apply(ground - @center) * @millimeters_per_meter
}

pub fn View.to_ground(self, paper: Point) -> Point {
  @center + @turn.apply(paper - @frame.center()) / @millimeters_per_meter
}

pub fn View.ground_corners(self) -> List<Point> {
  Bounds { low, high } = @frame
  [low, point(high.x, low.y), high, point(low.x, high.y)].map(corner => @to_ground(corner))
}

fn sample(degrees: F64) -> View {
  frame = Bounds { low: point(0, 0), high: point(200, 100) }
  View(point(5000, 9000), Turn(degrees), 0.1, frame)
}

test "unturned, north is up and east is right" {
  expect sample(0).to_paper(point(5000, 9100)) == point(100, 40)
  expect sample(0).to_paper(point(5100, 9000)) == point(110, 50)
}

test "with a quarter turn, north is right and east is down" {
  expect sample(90).to_paper(point(5000, 9100)).distance_to(point(110, 50)) < 1e-9
  expect sample(90).to_paper(point(5100, 9000)).distance_to(point(100, 60)) < 1e-9
}

test "a place on paper leads back to the same ground" (degrees: i8, east: i16, north: i16) {
  view = sample(F64(degrees))
  ground = point(F64(east), F64(north))
  expect view.to_ground(view.to_paper(ground)).distance_to(ground) < 1e-6
}
