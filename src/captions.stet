// Puts a label where it's plain what it's for, or else gives it a leader.
import markup
import ./labels { Board, Dot, Pose }
import ./plane { Bounds, Point, point }

// What a label says, and how it's written.
pub data Caption { class: Text, words: Text, font_size: F64 }

// These are painted apart, so that one label's leader doesn't strike through another's words.
pub data Label { leader: Html, words: Html }

// These are in millimeters. A label that's at least `min_leader` from its place has a leader. Any
// other is nearer its own place than another by `min_advantage`, which allows for the font.
const min_leader = 4.5
const min_advantage = 0.6
const leader_gaps: List<F64> = [5.0, 9.0, 14.0]

// These are weighed against the cost of the ink that a label hides.
const beside_wrong_dot_cost = 40
const under_wrong_dot_cost = 3000

pub fn Caption.size(self) -> Point { labels.size_of(@words, @font_size) }

// Labels a dot, from one of these `gaps` or else with a leader. All of the sheet's dots have to be
// on the board. Returns none if there's no room.
pub fn Caption.draw_by(self, edit board: Board, dot: Dot, gaps: [F64]) -> Label? {
  size = @size()
  poses = (gaps + leader_gaps).flat_map(gap => labels.around(dot.place, size, gap))
  chosen = try board.choose(size, poses, pose => {
    if needs_leader(dot.place, size, pose) { return leader_cost(board, dot, size, pose) }
    if is_plainly_for(board, dot, size, pose) { 0 } else { none }
  })

  @draw_at(edit board, dot.place, chosen)
}

fn Caption.draw_at(self, edit board: Board, place: Point, pose: Pose) -> Label {
  size = @size()
  board.take_room(size, pose)
  words = pose.facing(place, @class, @words, @font_size)
  if not needs_leader(place, size, pose) { return Label { leader: "", words } }
  Label { leader: labels.leader(edit board, place, pose.side_facing(place, size)), words }
}

fn needs_leader(place: Point, size: Point, pose: Pose) -> Bool {
  pose.gap_to(place, size) >= min_leader
}

fn is_plainly_for(board: Board, dot: Dot, size: Point, pose: Pose) -> Bool {
  reach = pose.gap_to(dot.place, size) + min_advantage
  var within_reach = 0  // One of them is the label's own.
  not board.dots.any(pose.bounds(size).padded(reach), other => {
    if other.kind == dot.kind and pose.gap_to(other.place, size) < reach { within_reach += 1 }
    within_reach > 1
  })
}

// Even with a leader, a label is better away from other dots of its kind.
fn leader_cost(board: Board, dot: Dot, size: Point, pose: Pose) -> Int {
  end = pose.side_facing(dot.place, size)
  var cost = ink_under_leader(board, dot.place, end)
  if passes_under_another(board, dot, end) { cost += under_wrong_dot_cost }
  is_beside_another = board.dots.any(pose.bounds(size).padded(min_leader), other => {
    other.kind == dot.kind and not needs_leader(other.place, size, pose)
  })

  if is_beside_another { cost + beside_wrong_dot_cost } else { cost }
}

// This leaves out the room that the leader's own dot takes.
fn ink_under_leader(board: Board, place: Point, end: Point) -> Int {
  board.cost_along(place + place.direction_to(end) * 2.2, end)
}

// Dots that mostly overlap are one spot to the eye, so they don't count.
fn passes_under_another(board: Board, dot: Dot, end: Point) -> Bool {
  (heading, length) = (dot.place.direction_to(end), dot.place.distance_to(end))
  radius = dot.kind.radius
  board.dots.any(Bounds.around([dot.place, end]).padded(radius), other => {
    offset = other.place - dot.place
    other.kind == dot.kind
      and radius / 2.0 < offset.dot(heading) < length
      and offset.dot(heading.across()).abs() < radius
  })
}
