// Puts a label where it's plain what it's for, or else gives it a leader. Unlike a tag, a label is
// left out if there's no room for it.
import markup
import ./board { Board, Ink, dot_cells_reach }
import ./dots { Dot, Leader }
import ./lettering
import ./plane { Bounds, Point, point }
import ./pose { Pose }
import ./svg

// What a label says, and how it's written.
pub data Caption { class: Text, words: Text, font_size: F64 }

// These are painted apart, so that one label's leader doesn't strike through another's words.
pub data Label { leader: Html, words: Html }

// These are in millimeters. A label that's at least `min_leader` from its place has a leader. Any
// other is nearer its own place than another by `min_advantage`, which allows for the font.
const min_leader = 4.5
pub const min_advantage = 0.6
const leader_gaps: List<F64> = [5.0, 9.0, 14.0]

// These are weighed against the cost of the ink that a label hides.
const beside_wrong_dot_cost = 40
const under_wrong_dot_cost = 3000

// The search for room widens to each of these distances in turn, with the most ink that a label may
// hide. Only on a full sheet may it lie across a leader.
const searches: List<(F64, Ink)> = [
  (20.0, :feature),
  (40.0, :feature),
  (80.0, :feature),
  (F64.infinity(), :feature),
  (F64.infinity(), :leader),
]

const poses_at_once = 400  // The best of the nearest so many will do.

pub fn Caption.size(self) -> Point { lettering.size_of(@words, @font_size) }

// Uses the best of these poses, with no leader. Returns none if none of them has room.
pub fn Caption.draw_centered(self, edit board: Board, poses: [Pose]) -> Label? {
  pose = try board.reserve(@size(), poses)
  Label { leader: "", words: lettering.centered(pose, @class, @words, @font_size) }
}

// Labels a dot, from `gap` away or else with a leader. All of the sheet's dots have to be on the
// board. Returns none if there's no room.
pub fn Caption.draw_by(self, edit board: Board, dot: Dot, gap: F64) -> Label? {
  size = @size()
  poses = ([gap] + leader_gaps).flat_map(tried => Pose.around(dot.place, size, tried))
  nearby = board.choose(size, poses, pose => {
    if not needs_leader(dot.place, size, pose) {
      return if is_nearest_own_dot(board, dot, size, pose) { 0 } else { none }
    }

    // If this leader runs into something, the wider search may find a better one.
    cost = ink_under_leader(board, dot.place, size, pose) + doubt_cost(board, dot, size, pose)
    if cost < Ink.taken.cost { cost } else { none }
  })

  if nearby is some(pose) { return @draw_at(edit board, dot.place, pose) }
  @draw_anywhere(edit board, dot.place, (sheet, pose) => doubt_cost(sheet, dot, size, pose))
}

// Looks all over the sheet for room, with a leader to `place`. `surcharge` adds to a pose's cost,
// or is none to rule it out.
pub fn Caption.draw_anywhere(
  self,
  edit board: Board,
  place: Point,
  surcharge: fn(Board, Pose) -> Int?,
) -> Label? {
  size = @size()
  for (reach, most) in searches {
    open =
      board.open_poses(size, place, reach, most).filter(pose => needs_leader(place, size, pose))
    for poses in open.chunks(poses_at_once) {
      chosen = board.choose(size, poses, pose => {
        (try surcharge(board, pose)) + ink_under_leader(board, place, size, pose)
      })

      if chosen is some(pose) { return @draw_at(edit board, place, pose) }
    }
  }

  none
}

fn Caption.draw_at(self, edit board: Board, place: Point, pose: Pose) -> Label {
  size = @size()
  board.take_room(size, pose)
  words = lettering.facing(pose, place, @class, @words, @font_size)
  if not needs_leader(place, size, pose) { return Label { leader: "", words } }
  Label { leader: draw_leader(edit board, place, pose.side_facing(place, size)), words }
}

// Draws a line from a place to its label or tag, and keeps later labels off it.
pub fn draw_leader(edit board: Board, place: Point, end: Point) -> Html {
  line: List<Point> = [place, end]
  board.mark_lines([line], :leader)
  svg.lines("leader", [line])
}

fn needs_leader(place: Point, size: Point, pose: Pose) -> Bool {
  pose.gap_to(place, size) >= min_leader
}

fn is_nearest_own_dot(board: Board, dot: Dot, size: Point, pose: Pose) -> Bool {
  reach = pose.gap_to(dot.place, size) + min_advantage
  var within_reach = 0  // One of them is the label's own.
  not board.dots.any(pose.bounds(size).padded(reach), other => {
    if other.kind == dot.kind and pose.gap_to(other.place, size) < reach { within_reach += 1 }
    within_reach > 1
  })
}

// Even with a leader, a label is better away from other dots of its kind.
fn doubt_cost(board: Board, dot: Dot, size: Point, pose: Pose) -> Int {
  if passes_under_another(board, dot, pose.side_facing(dot.place, size)) {
    return under_wrong_dot_cost
  }

  is_beside_another = board.dots.any(pose.bounds(size).padded(min_leader), other => {
    other.kind == dot.kind and not needs_leader(other.place, size, pose)
  })

  if is_beside_another { beside_wrong_dot_cost } else { 0 }
}

// This leaves out the cells that the leader's own dot takes.
fn ink_under_leader(board: Board, place: Point, size: Point, pose: Pose) -> Int {
  end = pose.side_facing(place, size)
  board.cost_along(place + place.direction_to(end) * dot_cells_reach, end)
}

fn passes_under_another(board: Board, dot: Dot, end: Point) -> Bool {
  (leader, radius) = (Leader(dot.place, end), dot.kind.outer_radius())
  board.dots.any(Bounds.around([dot.place, end]).padded(radius), other => {
    other.kind == dot.kind and leader.passes_under(other.place, radius)
  })
}
