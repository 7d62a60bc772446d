// The route and its branches, in the book's order, and the junctions where they meet.
import ./approach { Approach, nearest_within }
import ./clip { Polyline }
import ./plane { Point, length_tolerance }
import ./route { Distance, Route }

// A branch as it was drawn, which may be from either end.
pub data Branch { name: Text, course: Route }

// The route or a branch. Only a branch has a name here.
pub data Line { name: Text?, route: Route }

// A place on a line. That's given by its index, so the route is line 0.
pub data Station { line: Int, distance: Distance }

// An end of a `branch`, the station that it has `joined`, and the `place` where they both are.
pub data Junction { branch: Station, joined: Station, place: Point }

// Writes "km 3.80" for the route, or "Sand River km 3.80" for a branch.
pub fn describe(branch: Text?, distance: Distance) -> Text {
  figure = "km {route.kilometers(distance)}"
  if branch is some(name) { "{name} {figure}" } else { figure }
}

pub spec fn is_on(lines: [Line], station: Station) -> Bool {
  0 <= station.line < lines.size and 0 <= station.distance <= lines[station.line].route.length()
}

// The junctions are in the order of their branches, with km 0 first.
pub type Network { pub readonly lines: List<Line>, pub readonly junctions: List<Junction> }
  claim @lines.size > 0

  // A branch starts on a line that's earlier in the book, and never joins itself.
  claim every junction in @junctions {
    is_on(@lines, junction.branch)
      and is_on(@lines, junction.joined)
      and junction.joined.line != junction.branch.line
      and if junction.branch.distance == 0 { junction.joined.line < junction.branch.line }
  }

  // Every branch starts at a junction, so a ranger can get to it from the route.
  claim every line in 1..@lines.size {
    any junction in @junctions {
      junction.branch == Station { line, distance: 0 }
        and identical(junction.place, @lines[line].route.points[0])
    }
  }

pub fn Network.route(self) -> read Route { @lines[0].route }

pub fn Network.branches(self) -> [Line] { @lines[1..] }

pub fn Network.describe(self, station: Station) -> Text {
  describe(@lines[station.line].name, station.distance)
}

// Returns the two neighboring points that are farthest apart on any line. Of equal steps, it's the
// first.
pub fn Network.longest_step(self) -> (Point, Point) {
  route.longest_of(@lines.map(line => line.route.longest_step()))
}

pub data BadBranch { name: Text, reason: Text }

pub fn BadBranch.message(self) -> Text { "the branch \"{@name}\" {@reason}" }

pub const no_length = "has no length, or is too long to measure"

// An end of a branch joins a line that's within this many meters.
const junction_reach = 50.0

// `branches` are in the order of the file.
pub fn Network.of(take route: Route, take branches: List<Branch>) -> Network {
  // The route comes first, as it was surveyed, and no branch is left out.
  claim if succeeds { identical(result.lines[0].route, old route) }
  claim if succeeds { result.lines.size == 1 + (old branches).size }

  var taken: List<Polyline> = [Polyline(route.points)]
  var network = Network { lines: [Line { name: none, route }], junctions: [] }
  var waiting = branches.map(branch => Waiting { branch })
  while not waiting.is_empty() {
    network.add(take_next(edit waiting, newest: taken.last_items(1)), taken)
    taken.push(Polyline(network.lines[network.lines.size - 1].route.points))
  }

  for line in 1..taken.size { network.join_later_line(line, taken) }
  network
}

// A branch that isn't in the book yet.
data Waiting { branch: Branch, can_join: Bool = false }

// Removes the first branch that can join a line that's in the book. Each was tried against the
// other lines when they were the `newest`, and remembers the answer, so no pair is tried twice.
fn take_next(edit waiting: List<Waiting>, newest: [Polyline]) -> Branch {
  for edit candidate in waiting {
    candidate.can_join = candidate.can_join
      or ends_of(candidate.branch)
        .any(end => nearest_within(newest, end, junction_reach) is not none)
  }

  next = waiting.find_where(candidate => candidate.can_join) else fail BadBranch {
    name: waiting[0].branch.name,
    reason: "has no end within {junction_reach} m of the route, or of a branch that leads to it",
  }

  waiting.remove(next).branch
}

fn ends_of(branch: Branch) -> [Point; 2] {
  [branch.course.points[0], branch.course.points[branch.course.points.size - 1]]
}

// `taken` has the points of each line so far, and the branch has to join one of them.
fn Network.add(edit self, branch: Branch, taken: [Polyline]) {
  ends = ends_of(branch)
  (first, last) =
    (nearest_within(taken, ends[0], junction_reach), nearest_within(taken, ends[1], junction_reach))
  start = first else last else panic("the branch can join a line")
  end = if first is none { none } else { last }

  // Where there's no gap to close, a junction's place just repeats the branch's end.
  var points: List<Point> = [start.place]
  points.extend(if first is none { branch.course.points.reversed() } else { branch.course.points })
  if end is some(found) { points.push(found.place) }
  route = Route.through(points) else fail BadBranch { name: branch.name, reason: no_length }

  (line, length) = (@lines.size, route.length())
  var added: List<Junction> = [junction_at(@lines, Station { line, distance: 0 }, start)]
  if end is some(found) {
    added.push(junction_at(@lines, Station { line, distance: length }, found))
  }

  @lines.push(Line { name: branch.name, route })
  @junctions.append(added)
}

// Gives this branch's far end a junction on a later line, if it has none on an earlier one. `taken`
// has the points of every line, before any step that this adds.
fn Network.join_later_line(edit self, line: Int, taken: [Polyline]) {
  last = @junctions.find_last_where(junction => junction.branch.line == line)
    else panic("a branch starts at a junction")
  if @junctions[last].branch.distance > 0 { return }

  Line { name, route: course } = @lines[line]
  forks = @junctions
    .filter(junction => junction.joined.line == line and is_near_end(course, junction))
    .map(junction => junction.branch.line)
  end = course.points[course.points.size - 1]
  found = nearest_within(taken, end, junction_reach, other => other > line and not forks.has(other))
    else return
  route = course.extended_to(found.place)
    else fail BadBranch { name: name else panic("a branch has a name"), reason: no_length }

  junction = junction_at(@lines, Station { line, distance: route.length() }, found)
  @lines[line].route = route
  @junctions.insert(last + 1, junction)
}

// The junction is in the last 50 m of the line that it joins. That's measured on the ground, since
// its distance is rounded.
fn is_near_end(joined: Route, junction: Junction) -> Bool {
  var meters = 0.0, from = junction.place
  for to in joined.points[joined.index_after(junction.joined.distance)..] {
    meters += from.distance_to(to)
    from = to
  }

  meters <= junction_reach + length_tolerance
}

fn junction_at(lines: [Line], branch: Station, found: Approach) -> Junction {
  Junction { branch, joined: station_at(lines, found), place: found.place }
}

pub fn station_at(lines: [Line], found: Approach) -> Station {
  claim is_on(lines, result)

  distance = lines[found.line].route.distance_at(found.segment, found.fraction)
  Station { line: found.line, distance }
}
