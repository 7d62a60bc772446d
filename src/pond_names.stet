// Puts a pond's name where it can't be taken for another's. Any filled water counts as a pond here,
// however large it is, and whether or not it has a name.
import ./board { Board }
import ./buckets { Buckets }
import ./clip { Polyline }
import ./labels { Caption, Label }
import ./plane { Bounds, Point, point }
import ./pose { Pose }
import ./terrain { Scene, Visible }

// A name is by a shore if it touches the water when it's padded by one of these, in millimeters.
// Even from a corner, the last one reaches less than the 3 mm that's allowed.
const paddings = [0.0, 1.3, 1.9]

// In a narrow font, a name may have only this part of its estimated width.
const narrowest_font = 0.7

// Rounding can't open or close a gap of this many millimeters.
const hair = 0.001

// This is weighed against the cost of the ink that a name hides.
const shared_water_cost = 100

// The part of one that a sheet shows. Its `rings` may also run along the frame, even over dry land.
data Pond { bounds: Bounds, shores: List<Polyline>, rings: List<Polyline> }

fn Pond.of(feature: Visible) -> Pond {
  Pond {
    bounds: Bounds.around(feature.fill.flat_map(ring => ring)),
    shores: feature.pieces.map(piece => Polyline(piece)),
    rings: feature.fill.map(ring => Polyline(ring)),
  }
}

fn Pond.span(self) -> F64 { @bounds.low.distance_to(@bounds.high) }

// How much of a rectangle is on a pond's water.
type Cover = dry | partly | wholly

fn Pond.cover(self, pose: Pose, size: Point) -> Cover {
  area = pose.bounds(size)
  if not @bounds.overlaps(area) { return :dry }
  if @shores.any(shore => pose.is_crossed_by(shore.near(area), size)) { return :partly }
  if @rings.count(ring => ring.encloses(pose.center)) % 2 == 1 { :wholly } else { :dry }
}

// Returns the middles of a few stretches of its water, with the widest first.
fn Pond.inner_places(self) -> List<Point> {
  var stretches = List<(F64, Point)>()
  for tenth in [5, 4, 6, 3, 7, 2, 8, 1, 9] {
    y = @bounds.low.toward(@bounds.high, F64(tenth) / 10.0).y
    banks = @rings.flat_map(ring => plane.crossings(ring.points, y)).sorted()
    for pair in banks.chunks(2) {
      width = pair[1] - pair[0]
      if width > hair { stretches.push((width, point(pair[0] + width / 2.0, y))) }
    }
  }

  stretches.sort_by(((width, _)) => -width.round())
  stretches.first_items(16).map(((_, middle)) => middle)
}

// A pond goes by its index among the scene's features.
pub type Ponds {
  ponds: Map<Int, Pond>,
  by_place: Buckets<Int>,

  // The narrowest name that had no room, by the ponds that it could have lain on.
  too_wide: Map<List<Int>, F64>,
}

pub fn Ponds.of(scene: Scene) -> Ponds {
  var found = Ponds { ponds: Map(), by_place: Buckets(), too_wide: Map() }
  for at, feature in scene.features {
    if feature.fill.is_empty() { continue }
    pond = Pond.of(feature)
    found.by_place.add(pond.bounds, at)
    found.ponds[at] = pond
  }

  found
}

fn Ponds.get(self, at: Int) -> read Pond { @ponds.get(at) else panic("the feature is a pond") }

// Names a pond with no leader, at one of these poses or in its water. Returns none if there's no
// room where it's plain that the name is its `own`.
pub fn Ponds.draw_nearby(
  self,
  edit board: Board,
  own: Int,
  name: Caption,
  usual: [Pose],
) -> Label? {
  poses = usual + @get(own).inner_places().map(center => Pose { center })
  size = name.size()
  chosen = board.choose(size, poses, pose => if @is_nearest(own, pose, size) { 0 } else { none })
    else board.choose(size, poses, pose => if @is_inside(own, pose, size) { 0 } else { none })
  name.draw_centered(edit board, [try chosen])
}

// The name is on or by its own pond, and nearer that than any other.
fn Ponds.is_nearest(self, own: Int, pose: Pose, size: Point) -> Bool {
  narrow = point(size.x * narrowest_font, size.y)
  padding = paddings.first_where(tried => @get(own).cover(pose, padded(narrow, tried)) is not :dry)
    else return false
  reach = padding.hypot(padding) + labels.min_advantage
  not @touches(pose, padded(size, reach), other => other != own)
}

// The name is all in its own pond, and on no smaller one, which it would seem to be for.
fn Ponds.is_inside(self, own: Int, pose: Pose, size: Point) -> Bool {
  room = padded(size, labels.min_advantage)
  @get(own).cover(pose, room) is :wholly
    and not @touches(pose, room, other => @get(other).span() < @get(own).span())
}

fn padded(size: Point, padding: F64) -> Point { size + point(padding, padding) * 2.0 }

fn Ponds.touches(self, pose: Pose, size: Point, counts: fn(Int) -> Bool) -> Bool {
  @by_place.any(pose.bounds(size), at => counts(at) and @get(at).cover(pose, size) is not :dry)
}

// Returns none if there's no room, or the sheet shows only an island of this pond.
pub fn Ponds.draw_with_leader(edit self, edit board: Board, own: Int, name: Caption) -> Label? {
  size = name.size()
  (inner, shore) = (@get(own).inner_places(), @get(own).shores.flat_map(piece => piece.points))
  end = try (inner.min_by(place => @holding([place]).size) else shore.first())

  // The name may lie on its own pond, or on one that overlaps it, if that's large enough to be
  // room.
  allowed = @holding(inner + shore).filter(at => @get(at).span() > size.x)
  if @too_wide.get(allowed) is some(width) and size.x >= width { return none }

  label = name.draw_anywhere(edit board, end, (_, pose) => {
    room = padded(size, labels.min_advantage)
    if @touches(pose, room, at => not allowed.has(at)) { return none }
    if @touches(pose, room, at => at != own and allowed.has(at)) { shared_water_cost } else { 0 }
  })

  if label is none { @too_wide[allowed] = size.x }
  label
}

// Returns, in order, the ponds that have any of these places in their water. The shore won't do.
fn Ponds.holding(self, places: [Point]) -> List<Int> {
  var found = Set<Int>()
  for center in places {
    for at in @by_place.near(center) {
      if not found.has(at) and @get(at).cover(Pose { center }, point(hair, hair)) is :wholly {
        _ = found.add(at)
      }
    }
  }

  found.keys().sorted()
}
