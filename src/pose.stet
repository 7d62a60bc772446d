// Where a label or a tag is on a map, and the geometry of the rectangle that it takes up there.
import markup
import ./clip
import ./plane { Bounds, Point, point }
import ./svg { number }

// Where a label's middle goes, and how far it's tilted clockwise.
pub data Pose { center: Point, degrees: F64 = 0.0 }

// Returns a pose that runs parallel to `direction`, and isn't upside down.
pub fn Pose.along(center: Point, direction: Point) -> Pose {
  degrees = direction.y.atan2(direction.x).to_degrees()
  Pose { center, degrees: (degrees + 90.0).floor_mod(180.0) - 90.0 }
}

pub fn Pose.place(self, content: Html) -> Html {
  shift = "translate({number(@center.x)} {number(@center.y)})"
  "<g transform=\"{shift} rotate({number(@degrees)})\">{content}</g>\n"
}

// Returns a step of 1 mm the way that the text runs.
pub fn Pose.heading(self) -> Point {
  if @degrees == 0.0 { return point(1, 0) }  // A search tries thousands of level poses.
  point(@degrees.to_radians().cos(), @degrees.to_radians().sin())
}

// Returns how far `place` is from the label's middle, along the text and across it.
fn Pose.offset_of(self, place: Point) -> Point {
  point((place - @center).dot(@heading()), (place - @center).dot(@heading().across()))
}

// Returns the part of a label of this size that's nearest to `place`.
pub fn Pose.nearest_to(self, place: Point, size: Point) -> Point {
  Point { x, y } = @offset_of(place)
  (along, half) = (@heading(), size / 2.0)
  @center + along * x.clamp(-half.x, half.x) + along.across() * y.clamp(-half.y, half.y)
}

pub fn Pose.is_crossed_by(self, line: [Point], size: Point) -> Bool {
  box = Bounds { low: size / -2.0, high: size / 2.0 }
  for at in 1..line.size {
    if clip.passes_through(@offset_of(line[at - 1]), @offset_of(line[at]), box) { return true }
  }

  false
}

pub fn Pose.gap_to(self, place: Point, size: Point) -> F64 {
  @nearest_to(place, size).distance_to(place)
}

pub fn Pose.bounds(self, size: Point) -> Bounds {
  (sine, cosine) = (@heading().y.abs(), @heading().x.abs())
  reach = point(size.x * cosine + size.y * sine, size.x * sine + size.y * cosine) / 2.0
  Bounds { low: @center - reach, high: @center + reach }
}

// Returns the middle of the side of a level label that faces `place`. `lettering.facing` fixes text
// by that side, so a leader meets it there in any font.
pub fn Pose.side_facing(self, place: Point, size: Point) -> Point {
  (offset, half) = (place - @center, size / 2.0)
  if offset.x.abs() > half.x { return @center + point(offset.x.sign() * half.x, 0) }
  @center + point(0, offset.y.sign() * half.y)
}

// Returns the eight level poses that keep a label `gap` away from a place.
pub fn Pose.around(place: Point, size: Point, gap: F64) -> List<Pose> {
  sides = [
    (1.0, 0.0),
    (-1.0, 0.0),
    (0.0, -1.0),
    (0.0, 1.0),
    (1.0, -1.0),
    (1.0, 1.0),
    (-1.0, -1.0),
    (-1.0, 1.0),
  ]
  sides.map(((x, y)) => {
    corner = place + point(x, y) * (gap / x.hypot(y))
    Pose { center: corner + point(x * size.x, y * size.y) / 2.0 }
  })
}

test "text is never upside down" {
  expect Pose.along(point(0, 0), point(-1, -1)).degrees.is_near(45, 1e-9)
  expect Pose.along(point(0, 0), point(-1, 1)).degrees.is_near(-45, 1e-9)
}
