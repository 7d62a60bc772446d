// Finds room on a page for its junctions' tags. Each has a leader to its dot, and none may be left
// out.
//
// No tag covers a dot or another tag, and no leader passes through a tag. Tags are placed one at a
// time, so an early one can wall in a dot. That's why several ways of going about it are tried.
import ./board { Board }
import ./clip
import ./dots { DotKind, Leader }
import ./plane { Bounds, Point, point }
import ./pose { Pose }

// A tag's size with its `full` words, and with its `brief` ones.
pub data Request { dot: Point, full: Point, brief: Point }

// A tag that has its place. The leader goes from the `dot` to `end`, which is the middle of the
// tag's nearer side.
pub data Callout { dot: Point, end: Point, center: Point, size: Point, is_brief: Bool, cost: Int }

pub fn Callout.box(self) -> Bounds {
  Bounds { low: @center - @size / 2.0, high: @center + @size / 2.0 }
}

// Tags keep at least `standoff` to the left or right of their dots. They prefer the `side`, which
// is 1 for the right or -1 for the left, and the other one costs `penalty`.
data Tactic { standoff: F64, side: F64, penalty: Int }

const tactics: List<Tactic> = [1.0, -1.0].flat_map(side => [
  Tactic { standoff: 2, side, penalty: 10 },   // as near as they can be
  Tactic { standoff: 2, side, penalty: 500 },  // in a staircase, for a row of dots
  Tactic { standoff: 12, side, penalty: 10 },  // in columns, for dots at one spot
  Tactic { standoff: 30, side, penalty: 10 },
])

// After the first few rounds of the search, every tag is brief.
const full_rounds = 2
const max_rounds = 10

// These are in millimeters.
const dot_radius = DotKind.junction.radius
const clearance = 0.6

// These are weighed against the cost of the ink that a tag hides.
const cost_per_millimeter = 4.0
const crossed_leader_cost = 60
const brief_cost = 1000
const wrong_dot_cost = 3000

// Where a leader may end, from its dot, with the nearest first.
const offsets: List<Point> = [2.0, 5.0, 8.0, 12.0, 16.0, 22.0, 30.0, 40.0, 52.0, 66.0]
  .flat_map(x => List.filled_by(162, at => {
    point(if at % 2 == 0 { x } else { -x }, F64(at / 2 - 40) * 2.5)
  }))
  .sorted_by(offset => offset.dot(offset))

// Takes room for every tag, and returns them in the same order. Returns none if they don't all fit.
// The dots have to be on the board.
pub fn arrange(edit board: Board, requests: [Request]) -> List<Callout>? {
  placed = try search(board, requests)
  for callout in placed {
    board.take_room(callout.size, Pose { center: callout.center })

    // On a full sheet a label may lie across `:leader` ink. This leader is painted under the
    // labels, and is all that ties the tag to its dot, so it's kept as clear as the route is.
    board.mark_lines([[callout.dot, callout.end]], :key_line)
  }

  placed
}

// Each round tries every tactic. A tag that has no room, or whose leader passes under another dot,
// goes first the next time. Dots can be too close to avoid that, and then the best try will do.
fn search(board: Board, requests: [Request]) -> List<Callout>? {
  var orders = tactics.map(tactic => first_order(requests, tactic))
  var best: List<Callout>? = none
  for round in 0..max_rounds {
    for at, tactic in tactics {
      edit order = orders[at]
      placed = place_in_turn(board, requests, order, tactic, all_brief: round >= full_rounds)
      if placed.size == order.size and (best is not some(found) or total(placed) < total(found)) {
        best = in_order_asked(placed, order)
      }

      worst = if placed.size < order.size { placed.size } else { first_unclear(placed) else 0 }
      if worst == 0 { continue }
      moved = order.remove(worst)
      order.insert(0, moved)
    }

    if best is some(found) and (first_unclear(found) is none or round >= full_rounds) { break }
  }

  best
}

fn total(placed: [Callout]) -> Int { placed.sum(callout => callout.cost) }

fn first_unclear(placed: [Callout]) -> Int? {
  placed.find_where(callout => {
    leader = Leader(callout.dot, callout.end)
    placed.any(other => leader.passes_under(other.dot, dot_radius))
  })
}

// Starts with the dot that's farthest to the tactic's side, so that tags point away from the dots
// that are still waiting.
fn first_order(requests: [Request], tactic: Tactic) -> List<Int> {
  List.filled_by(requests.size, at => at).sorted_by(at => -requests[at].dot.x * tactic.side)
}

fn in_order_asked(placed: [Callout], order: [Int]) -> List<Callout> {
  List.filled_by(order.size, at => placed[order.find(at) else panic("each has a turn")])
}

// Stops at the first tag that has no room. A tag is brief if its full words have no good place.
fn place_in_turn(
  board: Board,
  requests: [Request],
  order: [Int],
  tactic: Tactic,
  all_brief: Bool,
) -> List<Callout> {
  dots = requests.map(request => request.dot)
  var placed = List<Callout>()
  for at in order {
    var best: Callout? = none
    if not all_brief {
      improve(edit best, board, dots, placed, requests[at], tactic, false)
    }

    improve(edit best, board, dots, placed, requests[at], tactic, true)
    placed.push(best else break)
  }

  placed
}

// Replaces `best` if there's a cheaper place for the tag.
fn improve(
  edit best: Callout?,
  board: Board,
  dots: [Point],
  placed: [Callout],
  request: Request,
  tactic: Tactic,
  is_brief: Bool,
) {
  (dot, size) = (request.dot, if is_brief { request.brief } else { request.full })
  for offset in offsets {
    if offset.x.abs() < tactic.standoff { continue }
    var cost = (offset.x.hypot(offset.y) * cost_per_millimeter).to_int_clamped()
    if is_brief { cost += brief_cost }
    if best is some(found) and found.cost <= cost { break }

    end = dot + offset
    center = end + point(offset.x.sign() * size.x / 2.0, 0)
    var callout = Callout { dot, end, center, size, is_brief, cost }
    if placed.any(other => clashes(callout, other)) { continue }
    leader = Leader(dot, end)
    callout.cost += wrong_dot_cost * dots.count(other => leader.passes_under(other, dot_radius))
    if best is some(found) and found.cost <= callout.cost { continue }
    callout.cost += board.cost_of(:tag, size, Pose { center }) else continue
    callout.cost += board.cost_along(dot + dot.direction_to(end) * (2.0 * dot_radius), end)
    callout.cost += crossed_leader_cost * placed.count(other => leaders_cross(callout, other))
    if offset.x.sign() != tactic.side { callout.cost += tactic.penalty }
    if best is some(found) and found.cost <= callout.cost { continue }
    best = callout
  }
}

fn clashes(first: Callout, second: Callout) -> Bool {
  first.box().padded(clearance).overlaps(second.box())
    or clip.passes_through(first.dot, first.end, second.box().padded(clearance))
    or clip.passes_through(second.dot, second.end, first.box().padded(clearance))
}

fn leaders_cross(first: Callout, second: Callout) -> Bool {
  separates(first, second) and separates(second, first)
}

// The two ends of the other leader are on opposite sides of this one.
fn separates(callout: Callout, other: Callout) -> Bool {
  aside = (callout.end - callout.dot).across()
  aside.dot(other.dot - callout.dot) * aside.dot(other.end - callout.dot) < 0.0
}
