// The route and its branches, in the book's order, and the junctions where they meet.
import ./approach { Approach, nearest_within }
import ./clip { Polyline }
import ./plane { Point, length_tolerance }
import ./route { Distance, Route }

// A branch as it was drawn, which may be from either end.
pub data Branch { name: Text, course: Route }

// The route or a branch. Only a branch has a name here.
pub data Line { name: Text?, route: Route }

// A place on a line. That's given by its index, so the route is line 0.
pub data Station { line: Int, distance: Distance }

// An end of a `branch`, the station that it has `joined`, and the `place` where they both are.
pub data Junction { branch: Station, joined: Station, place: Point }

// Writes "km 3.80" for the route, or "Sand River km 3.80" for a branch.
pub fn describe(branch: Text?, distance: Distance) -> Text {
  figure = "km {route.kilometers(distance)}"
  if branch is some(name) { "{name} {figure}" } else { figure }
}

pub spec fn is_on(lines: [Line], station: Station) -> Bool {
  0 <= station.line < lines.size and 0 <= station.distance <= lines[station.line].route.length()
}

// The junctions are in the order of their branches, with km 0 first.
pub type Network { pub readonly lines: List<Line>, pub readonly junctions: List<Junction> }
  claim @lines.size > 0

  // A branch starts on a line that's earlier in the book, and never joins itself.
  claim every junction in @junctions {
    is_on(@lines, junction.branch)
      and is_on(@lines, junction.joined)
      and junction.joined.line != junction.branch.line
      and if junction.branch.distance == 0 { junction.joined.line < junction.branch.line }
  }

  // Every branch starts at a junction, so a ranger can get to it from the route.
  claim every line in 1..@lines.size {
    any junction in @junctions {
      junction.branch == Station { line, distance: 0 }
        and identical(junction.place, @lines[line].route.points[0])
    }
  }

pub fn Network.route(self) -> read Route { @lines[0].route }

pub fn Network.branches(self) -> [Line] { @lines[1..] }

pub fn Network.describe(self, station: Station) -> Text {
  describe(@lines[station.line].name, station.distance)
}

// Returns the two neighboring points that are farthest apart on any line. Of equal steps, it's the
// first.
pub fn Network.longest_step(self) -> (Point, Point) {
  route.longest_of(@lines.map(line => line.route.longest_step()))
}

pub data BadBranch { name: Text, reason: Text }

pub fn BadBranch.message(self) -> Text { "the branch \"{@name}\" {@reason}" }

pub const no_length = "has no length, or is too long to measure"

// An end of a branch joins a line that's within this many meters.
const junction_reach = 50.0

// `branches` are in the order of the file.
pub fn Network.of(take route: Route, take branches: List<Branch>) -> Network {
  // The route comes first, as it was surveyed, and no branch is left out.
  claim if succeeds { identical(result.lines[0].route, old route) }
  claim if succeeds { result.lines.size == 1 + (old branches).size }

  // `shapes` has what a branch may join of each line so far. That includes a step to an earlier
  // line, but not one to a later line, so it isn't changed once all of them are in.
  var shapes: List<Polyline> = [Polyline(route.points)], placed = List<Placed>()
  var waiting = branches.map(branch => Waiting { branch })
  while not waiting.is_empty() {
    next = place_next(take_next(edit waiting, newest: shapes.last_items(1)), shapes)
    shapes.push(Polyline(next.route.points))
    placed.push(next)
  }

  // A far end that joined no earlier line can now try the later ones.
  forks = forks_of(placed)
  for at in 0..placed.size {
    branch = placed[at]
    if branch.far_end is not none { continue }
    found = branch.later_approach(shapes, forks[at]) else continue
    placed[at] = Placed(branch.line, branch.name, branch.start, branch.route.points, found)
  }

  assemble(route, placed)
}

fn assemble(take route: Route, placed: [Placed]) -> Network {
  proved require every at in 0..placed.size { placed[at].line == at + 1 }

  claim identical(result.lines[0].route, old route) and result.lines.size == 1 + placed.size

  var lines: List<Line> = [Line { name: none, route }], junctions = List<Junction>()
  lines.append(placed.map(branch => Line { name: branch.name, route: branch.route }))
  for branch in placed {
    junctions.push(branch.junction_at(0, branch.start, lines))
    found = branch.far_end else continue
    junctions.push(branch.junction_at(branch.route.length(), found, lines))
  }

  Network { lines, junctions }
}

// A branch that isn't in the book yet.
data Waiting { branch: Branch, can_join: Bool = false }

// Removes the first branch that can join a line that's in the book. Each was tried against the
// other lines when they were the `newest`, and remembers the answer, so no pair is tried twice.
fn take_next(edit waiting: List<Waiting>, newest: [Polyline]) -> Branch {
  for edit candidate in waiting {
    candidate.can_join = candidate.can_join
      or ends_of(candidate.branch)
        .any(end => nearest_within(newest, end, junction_reach) is not none)
  }

  next = waiting.find_where(candidate => candidate.can_join) else fail BadBranch {
    name: waiting[0].branch.name,
    reason: "has no end within {junction_reach} m of the route, or of a branch that leads to it",
  }

  waiting.remove(next).branch
}

fn ends_of(branch: Branch) -> [Point; 2] {
  [branch.course.points[0], branch.course.points[branch.course.points.size - 1]]
}

// A branch that's in the book as the `line` with this index. Its `route` has the steps to the
// places that its ends join.
type Placed { line: Int, name: Text, route: Route, start: Approach, far_end: Approach? }
  claim 0 <= @start.line < @line and identical(@route.points[0], @start.place)
  claim if @far_end is some(found) { found.line != @line }

// Where there's no gap to close, a junction's place just repeats an end of the `course`.
fn Placed.new(
  line: Int,
  name: Str,
  start: Approach,
  course: [Point],
  far_end: Approach?,
) -> Placed {
  proved require 0 <= start.line < line
  proved require if far_end is some(found) { found.line != line }

  var points: List<Point> = [start.place]
  points.extend(course)
  if far_end is some(found) { points.push(found.place) }
  route = Route.through(points) else fail BadBranch { name, reason: no_length }
  Placed { line, name, route, start, far_end }
}

// Puts the branch after the lines with these shapes, and joins each end that's near one of them. At
// least one end has to be.
fn place_next(branch: Branch, shapes: [Polyline]) -> Placed {
  (line, course) = (shapes.size, branch.course.points[..])
  [first, last] = ends_of(branch)
  near_last = nearest_within(shapes, last, junction_reach)
  if nearest_within(shapes, first, junction_reach) is some(start) {
    return Placed(line, branch.name, start, course, far_end: near_last)
  }

  start = near_last else panic("the branch can join a line")
  Placed(line, branch.name, start, course.reversed(), far_end: none)
}

// Returns where the far end would join a later line, leaving out its `forks`.
fn Placed.later_approach(self, shapes: [Polyline], forks: [Int]) -> Approach? {
  end = @route.points[@route.points.size - 1]
  nearest_within(shapes, end, junction_reach, other => other > @line and not forks.has(other))
}

// Returns, for each branch, the lines that join it near a far end that's still free.
fn forks_of(placed: [Placed]) -> List<List<Int>> {
  var forks = List.filled(placed.size, List<Int>())
  for fork in placed {
    for end in [some(fork.start), fork.far_end] {
      found = end else continue
      if found.line == 0 { continue }  // That's the route.
      at = found.line - 1
      if placed[at].far_end is none and placed[at].is_near_end(found) { forks[at].push(fork.line) }
    }
  }

  forks
}

// This place on the branch is in its last 50 m. That's measured on the ground, since a distance is
// rounded.
fn Placed.is_near_end(self, found: Approach) -> Bool {
  distance = @route.distance_at(found.segment, found.fraction)
  var meters = 0.0, from = found.place
  for to in @route.points[@route.index_after(distance)..] {
    meters += from.distance_to(to)
    from = to
  }

  meters <= junction_reach + length_tolerance
}

fn Placed.junction_at(self, distance: Distance, found: Approach, lines: [Line]) -> Junction {
  branch = Station { line: @line, distance }
  Junction { branch, joined: station_at(lines, found), place: found.place }
}

pub fn station_at(lines: [Line], found: Approach) -> Station {
  claim is_on(lines, result)

  distance = lines[found.line].route.distance_at(found.segment, found.fraction)
  Station { line: found.line, distance }
}
