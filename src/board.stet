// Keeps track of what's on each square millimeter of a map, and finds room there for a label or a
// tag, so that none overlaps another and few hide a line.
import ./buckets { Buckets }
import ./dots { Dot, DotKind }
import ./layout { Paper }
import ./plane { Bounds, Point, point }
import ./pose { Pose }
import ./terrain { Scene }

// What's in a square millimeter of the map, and how much it would cost to write over that. Each ink
// outranks those above it, and a cell keeps the highest that it's given.
pub table Ink | cost: Int {
  blank       | 0
  feature     | 2
  leader      | 8  // from a label or a match line's tag
  key_line    | 8  // the route, a branch, a match line or a junction's leader
  dot         | 50
  taken       | 50  // Nothing may be written here, though a leader may pass.
}

// The highest ink that each kind of writing may hide. A tag can't be left out, so only it may share
// its room with a dot.
pub table Writing | may_hide: Ink {
  label           | :key_line
  tag             | :dot
}

fn Ink.outranks(self, other: Ink) -> Bool { Int(self) > Int(other) }

const max_dot_radius: F64 = DotKind.all.map(kind => kind.outer_radius()).max() else panic("no dots")

// A label keeps this far from a dot, since the tails of its letters hang below it.
const dot_clearance = 0.4

pub type Board {
  width: Int,
  height: Int,
  cells: List<Ink>,
  pub readonly dots: Buckets<Dot>,

  // The size of a label that had no open pose anywhere, by the most that it could hide.
  too_large: Map<Ink, Point> = Map(),
}

pub fn Board.new(paper: Paper) -> Board {
  (width, height) = (paper.map_width(), paper.map_height())
  Board { width, height, cells: List.filled(width * height, Ink.blank), dots: Buckets() }
}

fn Board.frame(self) -> Bounds {
  Bounds { low: point(0, 0), high: point(F64(@width), F64(@height)) }
}

// Tells the board where the scene's lines are, so that writing can keep off them.
pub fn Board.mark_scene(edit self, scene: Scene) {
  for feature in scene.features { @mark_lines(feature.pieces, :feature) }
  @mark_lines(scene.route, :key_line)
  @mark_lines(scene.branches, :key_line)
}

pub fn Board.mark_lines(edit self, pieces: [List<Point>], ink: Ink) {
  for piece in pieces {
    for at in 1..piece.size {
      steps = cell_of(piece[at - 1].distance_to(piece[at])) + 1
      for step in 0..=steps {
        @mark(piece[at - 1].toward(piece[at], F64(step) / F64(steps)), ink)
      }
    }
  }
}

const corners: List<Point> = [point(-1, -1), point(1, -1), point(-1, 1), point(1, 1)]

// Keeps every later label off this dot. A junction's dot is larger, and keeps tags off too.
pub fn Board.add_dot(edit self, dot: Dot) {
  if dot.kind is :junction {
    for corner in corners { @mark_four_cells(dot.place + corner, :taken) }
  } else {
    @mark_four_cells(dot.place, :dot)
  }

  @dots.add(Bounds.around([dot.place]), dot)
}

// The four cells that a labeled dot takes reach at most 1.5 mm from it each way, so they're all
// within this many millimeters of it, even on the diagonal.
pub const dot_cells_reach = 2.2

// Marks the two by two cells that are nearest to `place`.
fn Board.mark_four_cells(edit self, place: Point, ink: Ink) {
  for corner in corners { @mark(place + corner / 2.0, ink) }
}

fn Board.mark(edit self, place: Point, ink: Ink) {
  at = @cell_at(place) else return
  if ink.outranks(@cells[at]) { @cells[at] = ink }
}

fn Board.cell_at(self, place: Point) -> Int? {
  (column, row) = (cell_of(place.x), cell_of(place.y))
  if 0 <= column < @width and 0 <= row < @height { row * @width + column } else { none }
}

// Takes room at the pose that hides least, preferring earlier ones. Returns none if each pose would
// leave the frame or hide something that this writing may not.
pub fn Board.reserve(edit self, size: Point, poses: [Pose], writing: Writing = :label) -> Pose? {
  chosen = try @cheapest(writing, size, poses, _ => 0)
  @take_room(size, chosen)
  chosen
}

// Chooses a label's pose in the same way, but takes no room. `surcharge` adds to a pose's cost, or
// is none to rule it out.
pub fn Board.choose(self, size: Point, poses: [Pose], surcharge: fn(Pose) -> Int?) -> Pose? {
  @cheapest(:label, size, poses, surcharge)
}

fn Board.cheapest(
  self,
  writing: Writing,
  size: Point,
  poses: [Pose],
  surcharge: fn(Pose) -> Int?,
) -> Pose? {
  var best: Pose? = none, lowest = Int.max_value()
  for rank, pose in poses {
    if lowest <= rank { break }
    var cost = rank + (@cost_of(writing, size, pose) else continue)
    if lowest <= cost { continue }
    cost += surcharge(pose) else continue
    if lowest <= cost or (writing is :label and @touches_dot(size, pose)) { continue }
    (best, lowest) = (pose, cost)
  }

  best
}

// Returns level poses, 2 mm apart, that bring a label within `reach` of `place` each way, with the
// nearest first. None is on a dot, or on any ink that outranks `most`.
pub fn Board.open_poses(edit self, size: Point, place: Point, reach: F64, most: Ink) -> List<Pose> {
  // A sheet only gets fuller, so a crowd needn't search all of it for each label that's left out.
  if @too_large.get(most) is some(limit) and size.x >= limit.x and size.y >= limit.y { return [] }

  frame = @frame()
  area = Pose { center: place }.bounds(size).padded(reach)
  (low, high) = (frame.nearest_to(area.low), frame.nearest_to(area.high))
  var poses = List<Pose>()
  for y in cell_of(low.y).round_up(2)..cell_of(high.y) by 2 {
    for x in cell_of(low.x).round_up(2)..cell_of(high.x) by 2 {
      pose = Pose { center: point(F64(x), F64(y)) }
      if @cells[y * @width + x].outranks(most) { continue }
      if @is_open(size, pose, most) { poses.push(pose) }
    }
  }

  if poses.is_empty() and low == frame.low and high == frame.high { @too_large[most] = size }
  poses.sort_by_int(
    pose => (pose.side_facing(place, size).distance_to(place) * 10.0).to_int_clamped()
  )
  poses
}

// The pose has to be level.
fn Board.is_open(self, size: Point, pose: Pose, most: Ink) -> Bool {
  Bounds { low, high } = pose.bounds(size)
  if not @has_inside(low, high) { return false }
  (left, right) = (cell_of(low.x), cell_of(high.x) + 1)
  for row in cell_of(low.y)..=cell_of(high.y) {
    if @cells[row * @width..][left..right].any(ink => ink.outranks(most)) { return false }
  }

  not @touches_dot(size, pose)
}

fn Board.has_inside(self, low: Point, high: Point) -> Bool {
  @frame().depth_of(low) > 0.0 and @frame().depth_of(high) > 0.0
}

// A dot can reach beyond the cells that it takes.
fn Board.touches_dot(self, size: Point, pose: Pose) -> Bool {
  @dots.any(pose.bounds(size).padded(max_dot_radius + dot_clearance), dot => {
    pose.gap_to(dot.place, size) < dot.kind.outer_radius() + dot_clearance
  })
}

// Returns how much this writing would hide, or none if it would leave the frame or hide something
// that it may not.
pub fn Board.cost_of(self, writing: Writing, size: Point, pose: Pose) -> Int? {
  cells = try @cells_under(size, pose)
  most = writing.may_hide
  if cells.any(cell => @cells[cell].outranks(most)) { return none }
  cells.sum(cell => @cells[cell].cost)
}

// Returns how much ink a leader would run over.
pub fn Board.cost_along(self, from: Point, to: Point) -> Int {
  steps = cell_of(from.distance_to(to)) + 1
  var cost = 0
  for step in 0..=steps {
    if @cell_at(from.toward(to, F64(step) / F64(steps))) is some(at) { cost += @cells[at].cost }
  }

  cost
}

pub fn Board.take_room(edit self, size: Point, pose: Pose) {
  cells = @cells_under(size, pose) else panic("a label is inside the frame")
  for cell in cells { @cells[cell] = :taken }
}

// Returns every cell that a label could touch, or none if it isn't all inside the frame.
fn Board.cells_under(self, size: Point, pose: Pose) -> List<Int>? {
  Point { x: cosine, y: sine } = pose.heading()
  Bounds { low, high } = pose.bounds(size)
  if not @has_inside(low, high) { return none }

  // No part of a cell is as far as 0.71 mm from its middle.
  var cells = List<Int>()
  for row in cell_of(low.y)..=cell_of(high.y) {
    for column in cell_of(low.x)..=cell_of(high.x) {
      offset = point(F64(column) + 0.5, F64(row) + 0.5) - pose.center
      (along, across) = (offset.x * cosine + offset.y * sine, offset.y * cosine - offset.x * sine)
      if along.abs() < size.x / 2.0 + 0.71 and across.abs() < size.y / 2.0 + 0.71 {
        cells.push(row * @width + column)
      }
    }
  }

  cells
}

fn cell_of(millimeters: F64) -> Int {
  millimeters.floor().to_int() else panic("a place on paper is finite")
}
