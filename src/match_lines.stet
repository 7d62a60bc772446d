// The lines across the route or a branch, where one page hands over to the next.
import markup
import ./board { Board }
import ./book { Book }
import ./clip { Polyline }
import ./dots { Dot, DotKind }
import ./labels
import ./lettering
import ./plane { Point, point }
import ./pose { Pose }
import ./route { Distance, Route }
import ./svg { number }
import ./view { View }

// `neighbor` is the number that's printed on the other page.
pub data MatchLine { distance: Distance, neighbor: Int }

// These are in millimeters on paper.
const half_length = 26.0
const min_half_length = 3.0  // This much is drawn even if it runs out over the frame.
const font_size = 2.7

pub fn on_page(book: Book, page_number: Int) -> List<MatchLine> {
  require 1 <= page_number <= book.pages.size

  spec page = book.pages[page_number - 1]

  // Only the two ends of the route or a branch have no match line.
  claim (page.start > 0) == result.any(line => line.distance == page.start)
  claim book.goes_on(page_number) == result.any(line => line.distance == page.end)

  // The page that a line names picks up the same route or branch, just where this one leaves it.
  claim every line in result {
    1 <= line.neighbor <= book.pages.size
      and line.neighbor != page_number
      and book.pages[line.neighbor - 1].line == page.line
      and ((line.distance == page.end and book.pages[line.neighbor - 1].start == page.end)
        or (line.distance == page.start and book.pages[line.neighbor - 1].end == page.start))
  }

  here = book.pages[page_number - 1]
  var lines = List<MatchLine>()
  if book.goes_on(page_number - 1) {
    lines.push(MatchLine { distance: here.start, neighbor: page_number - 1 })
  }

  if book.goes_on(page_number) {
    lines.push(MatchLine { distance: here.end, neighbor: page_number + 1 })
  }

  lines
}

// If one page names another, that page names it back, at the same place on the route.
pub proof fn is_named_back(book: Book, first: Int, second: Int, distance: Distance) {
  require 1 <= first <= book.pages.size, 1 <= second <= book.pages.size

  claim on_page(book, first).has(MatchLine { distance, neighbor: second })
    == on_page(book, second).has(MatchLine { distance, neighbor: first })
}

// Returns the ends of the line on the ground. They don't depend on which page draws it, so a ranger
// can lay one page over the other.
fn ground_ends(route: Route, distance: Distance, millimeters_per_meter: F64) -> (Point, Point) {
  // The route's heading is taken over 2 mm of paper each way, so that a small kink doesn't skew it.
  span = (2000.0 / millimeters_per_meter).to_int_clamped(1, route.length())
  var from = route.point_at(max(distance - span, 0))
  var to = route.point_at(min(distance + span, route.length()))
  if from == to {  // The route turns straight back here.
    next = route.index_after(distance)
    (from, to) = (route.points[next - 1], route.points[next])
  }

  aside = from.direction_to(to).across() * (half_length / millimeters_per_meter)
  (route.point_at(distance) - aside, route.point_at(distance) + aside)
}

// These are painted apart. A tag is solid, so it goes under the page's stretch, and its words go
// over everything.
pub data Drawn { tag: Html, line: Html, words: Html }

// Draws a page's match lines, and adds their dots to the board. It has to come before any other
// writing, so that their tags have room. Returns none if one has none even so.
pub fn draw(edit board: Board, route: Route, book: Book, page_number: Int) -> List<Drawn>? {
  view = book.pages[page_number - 1].view
  var drawn = List<Drawn>()
  lines = on_page(book, page_number)
  crossings = lines.map(line => view.to_paper(route.point_at(line.distance)))
  for place in crossings { board.add_dot(Dot { kind: :crossing, place }) }
  for which, line in lines {
    (from, to) = ground_ends(route, line.distance, view.millimeters_per_meter)
    crossing = crossings[which]
    along = crossing.direction_to(view.to_paper(to))
    [[first, last]] = Polyline([from, to]).visible_pieces(view) else {
      panic("a page's stretch ends inside its frame")
    }

    ends: List<Point> = [
      crossing - along * max(crossing.distance_to(first), min_half_length),
      crossing + along * max(crossing.distance_to(last), min_half_length),
    ]

    is_onward = line.neighbor > page_number
    words = if is_onward { "On to page {line.neighbor}" } else { "Back to page {line.neighbor}" }
    size = lettering.size_of(words, font_size) + point(1.6, 1.8)
    nearby = (
      poses_along(crossing, along, is_onward, size) + poses_around(crossing, 3, size, view)
    ).filter(pose => is_nearest_own_crossing(crossings, which, pose, size))
    (pose, leader) = try place_tag(edit board, crossing, size, nearby, view)
    board.mark_lines([ends], :key_line)

    parts = [svg.lines("match", [ends]), leader, Dot { kind: :crossing, place: crossing }.draw()]
    drawn.push(Drawn {
      tag: pose.place(tag(size)),
      line: "<g class=\"match-line\">\n{parts}</g>\n",
      words: lettering.centered(pose, "tag-name bold", words, font_size),
    })
  }

  drawn
}

// A page may end close to where it starts, as on a hairpin, and a tag is read as the nearer dot's.
// One that was moved into the frame may even have landed under its dot.
fn is_nearest_own_crossing(crossings: [Point], which: Int, pose: Pose, size: Point) -> Bool {
  gaps = crossings.map(crossing => pose.gap_to(crossing, size))
  gaps[which] > DotKind.crossing.radius and gaps.count(gap => gap <= gaps[which] + 0.5) == 1
}

// If there's no room nearby, the tag goes farther off, and this also returns a leader to it.
fn place_tag(
  edit board: Board,
  crossing: Point,
  size: Point,
  nearby: [Pose],
  view: View,
) -> (Pose, Html)? {
  if board.reserve(size, nearby, :tag) is some(pose) { return (pose, "") }
  farther = [8.0, 16.0, 32.0].flat_map(gap => poses_around(crossing, gap, size, view))

  // Only junctions' dots can take all of that room.
  pose = board.reserve(size, farther, :tag)
    else board.reserve(size, poses_anywhere(crossing, view), :tag)
    else return none
  (pose, labels.draw_leader(edit board, crossing, pose.nearest_to(crossing, size)))
}

// A tag lies along its line if it can, and preferably on the neighbor's side.
fn poses_along(crossing: Point, along: Point, is_onward: Bool, size: Point) -> List<Pose> {
  outward = along.across() * if is_onward { 1.0 } else { -1.0 }
  var poses = List<Pose>()
  for side in [1.0, -1.0] {
    for gap in [3.0, -3.0, 6.0, -6.0, 1.5, -1.5] {
      center =
        crossing + along * (gap + size.x / 2.0 * gap.sign()) + outward * (side * size.y / 2.0)
      poses.push(Pose.along(center, along))
    }
  }

  poses
}

// These are level, and moved into the frame, for a crossing that's in a tight corner.
fn poses_around(crossing: Point, gap: F64, size: Point, view: View) -> List<Pose> {
  (low, high) = (size / 2.0 + 0.5, view.frame.high - size / 2.0 - 0.5)
  Pose.around(crossing, size, gap).map(pose => {
    Pose { center: point(pose.center.x.clamp(low.x, high.x), pose.center.y.clamp(low.y, high.y)) }
  })
}

// These are level, 4 mm apart all over the map, with the nearest first.
fn poses_anywhere(crossing: Point, view: View) -> List<Pose> {
  var poses = List<Pose>()
  for x in 0..view.frame.high.x.to_int_clamped() by 4 {
    for y in 0..view.frame.high.y.to_int_clamped() by 4 {
      poses.push(Pose { center: point(F64(x), F64(y)) })
    }
  }

  poses.sorted_by(pose => pose.center.distance_to(crossing))
}

fn tag(size: Point) -> Html {
  (left, top) = (number(-size.x / 2.0), number(-size.y / 2.0))
  """
    <rect class="tag" x="{left}" y="{top}" width="{number(size.x)}" height="{number(size.y)}" rx="0.8"/>
    """
}
