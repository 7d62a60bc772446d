import math { tau }
import random
import ./layout { Paper }
import ./network { Branch, Network }
import ./plane { Point, point }
import ./samples { Leg, a4_layout, alone, line_along, no_limit, route_through }
import ./view { Turn }

test "a short route gets one upright page, and is in the middle of it" {
  [page] = plan(
    alone(route_through([point(0, 0), point(600, 800)])),
    a4_layout(),
    no_limit,
  ).pages else {
    panic("expected one page")
  }

  expect (page.start, page.end) == (0, 1_000_000)
  expect page.view.turn.degrees == 0.0
  expect page.view.center == point(300, 400)
}

test "a straight route runs along each page's diagonal, whichever way it heads" {
  heading = F64(17 * each(0..22)).to_radians()
  route = route_through([point(0, 0), point(heading.sin(), heading.cos()) * 26_000.0])

  // The diagonal is 2,648 m. Along the page's width, the route would take 12 pages.
  expect plan(alone(route), a4_layout(), no_limit).pages.size == 10
}

test "a route that circles in one place needs one page, however long it is" {
  laps = List.filled_by(2000, at => point((F64(at) * 0.3).sin(), (F64(at) * 0.3).cos()) * 600.0)
  expect plan(alone(route_through(laps)), a4_layout(), no_limit).pages.size == 1
}

test "the widest margin still gets through a zigzag" {
  layout = Layout.of(:a4, 10_000, 825) else panic("no room")
  route = route_through(List.filled_by(6, at => point(F64(at) * 500.0, F64(at % 2) * 500.0)))
  expect plan(alone(route), layout, no_limit).pages.size == 5
}

test "a route that was logged standing still for hours is still divided into pages" {
  standing = List.filled_by(60_000, at => point(F64(at % 2) * 0.00001, 0))
  route = route_through(standing + [point(50, 0), point(100, 0)])
  planned = plan(alone(route), Layout.of(:a4, 100, 2) else panic("no room"), no_limit)
  expect route.length() == 100_000 and planned.pages.size == 4
}

test "the check refuses a page that's off center, turned wrongly or too long" {
  route = route_through([point(0, 0), point(9000, 0)])
  page = plan(alone(route), a4_layout(), no_limit).pages[0]
  moved = View(page.view.center + point(2, 0), page.view.turn, 0.1, page.view.frame)
  upright = View(page.view.center, Turn(0), 0.1, page.view.frame)
  expect keeps_margin(route, a4_layout(), page)
  expect not keeps_margin(route, a4_layout(), Page { ..page, view: moved })
  expect not keeps_margin(route, a4_layout(), Page { ..page, view: upright })
  expect not keeps_margin(route, a4_layout(), Page { ..page, end: page.end + 2000 })
}

test "all the ground within the margin of the route is on its page" (legs: List<Leg>) {
  route = route_through(line_along(legs))
  for page in plan(alone(route), a4_layout(), no_limit).pages {
    for step in 0..=10 {
      place = route.point_at(page.start + (page.end - page.start) * step / 10)
      for spoke in 0..16 {
        angle = F64(spoke) * tau / 16.0
        shown = page.view.to_paper(place + point(angle.sin(), angle.cos()) * 200.0)
        expect 0.0 <= shown.x <= 273.0 and 0.0 <= shown.y <= 166.0
      }
    }
  }
}

test "each line gets the pages that it would have alone, and the limit counts them all" (
  first: List<Leg>,
  second: List<Leg>,
) {
  routes = [first, [], second].map(legs => route_through(line_along(legs)))
  lines = routes.flat_map(route => alone(route))
  var expected = List<Page>()
  for line, route in routes {
    for page in plan(alone(route), a4_layout(), no_limit).pages {
      expected.push(Page { ..page, line })
    }
  }

  expect plan(lines, a4_layout(), expected.size).pages == expected
  expect plan(lines, a4_layout(), expected.size - 1) fails TooManyPages {}
}

// This is the slow and obvious way to ask whether a line fits on a page at any quarter of a degree.
fn fits_somehow(line: [Point], width: F64, height: F64) -> Bool {
  for quarters in 0..720 {
    angle = (F64(quarters) / 4.0).to_radians()
    across = line.map(place => place.x * angle.cos() + place.y * angle.sin())
    up = line.map(place => place.y * angle.cos() - place.x * angle.sin())
    if spread(across) <= width and spread(up) <= height { return true }
  }

  false
}

fn spread(values: [F64]) -> F64 {
  var low = values[0], high = values[0]
  for value in values { (low, high) = (min(low, value), max(high, value)) }
  high - low
}

test "no page could hold another centimeter of the route" (legs: List<Leg>) {
  route = route_through(line_along(legs))
  for page in plan(alone(route), a4_layout(), no_limit).pages {
    // The room is 40 cm less each way than the margins leave, which is kept spare for rounding.
    expect fits_somehow(route.stretch(page.start, page.end), 2329.601, 1259.601)
    if page.end + 10 <= route.length() {
      expect not fits_somehow(route.stretch(page.start, page.end + 10), 2329.599, 1259.599)
    }
  }
}

// Checks the margin, and that each page is full, with the route drawn the same size at any scale.
fn check_pages(legs: [Leg], paper: Paper, scale: Int, margin_millimeters: Int, start: Point) {
  millimeter = F64(scale) / 1000.0  // of paper, in meters
  line = line_along(legs)
  route = route_through(line.map(place => start + (place - line[0]) * (millimeter / 20.0)))
  margin = margin_millimeters * scale / 1000
  (width, height) = (F64(paper.width - 24), F64(paper.height - 44))
  clearance = F64(margin) / millimeter
  for page in plan(
    alone(route),
    Layout.of(paper, scale, margin) else panic("no room"),
    no_limit,
  ).pages {
    expect -90.0 <= page.view.turn.degrees <= 90.0
    for step in 0..=16 {
      place = page.view.to_paper(route.point_at(page.start + (page.end - page.start) * step / 16))
      expect clearance <= place.x <= width - clearance
      expect clearance <= place.y <= height - clearance
    }

    // There's no turn at which another tenth of a millimeter fits. 0.04 mm is spare.
    further = page.end + scale / 10
    if further > route.length() { continue }
    room = (point(width, height) - point(2, 2) * clearance - 0.0401) * millimeter
    expect not fits_somehow(route.stretch(page.start, further), room.x, room.y)
  }
}

test "pages are full and keep the margin, on any paper and at any scale" (
  legs: List<Leg>,
  paper: Paper,
  margin: u8,
) {
  // The farthest coordinates are the least precise, and that shows most at the largest scale.
  (scale, start) = each(
    (100, point(-999_000_000, 999_000_000)),
    (24_999, point(500_000, 8_200_000)),
    (1_000_000_000, point(0, 0)),
  )

  check_pages(legs, paper, scale, Int(margin) / 5, start)
}

fn network_of(course: [Point], branches: [List<Point>]) -> Network {
  drawn = branches.map(line => Branch { name: "Creek", course: route_through(line) })
  Network.of(route_through(course), drawn)
}

fn plan_sharing(river: Network, max_pages: PageLimit = no_limit) -> Book {
  plan(river.lines, a4_layout(), max_pages, :on(river.junctions))
}

test "a branch only shares a page where it has the margin" {
  // The frame is 830 m from the route, and the margin is 200 m of that.
  (north, host) = each((630.0, some(1)), (630.01, none), (800.0, none), (900.0, none))
  hook: List<Point> = [point(500, 0), point(500, north), point(600, 300)]
  expect plan_sharing(network_of([point(0, 0), point(1000, 0)], [hook])).hosts == [none, host]
}

test "only the page that's joined at km 0 is tried, even for a side channel" {
  // The second page has room for the channel, but it runs off the first one's corner.
  channel: List<Point> = [point(2600, 0), point(2600, 300), point(3200, 300), point(3200, 0)]
  course = [point(0, 0), point(4000, 0)]
  expect plan_sharing(network_of(course, [channel])).hosts == [none, none]
  expect plan_sharing(network_of(course, [channel.reversed()])).hosts == [none, some(2)]
}

test "a branch that starts right at a match line is judged against the later page" {
  course = [point(0, 0), point(4000, 0)]
  handover = plan(alone(route_through(course)), a4_layout(), no_limit).pages[0].end
  creeks = [handover - 1, handover].map(distance => {
    [point(F64(distance) / 1000.0, 0), point(F64(distance) / 1000.0, 300)].map(place => place)
  })

  expect plan_sharing(network_of(course, creeks)).hosts == [none, none, some(2)]
}

// This follows the rules word for word, starting from the book in which no branch shares. It
// returns the pages that remain, and the number of the one that each line shares.
fn slow_share(river: Network) -> (List<Page>, List<Int?>) {
  var pages = copy plan(river.lines, a4_layout(), no_limit).pages
  var shared = Map<Int, Page>()
  for Junction { branch, joined, .. } in river.junctions {
    if branch.distance > 0 { continue }
    own = pages.filter(page => page.line == joined.line and page.start <= joined.distance)
    page = copy (shared.get(joined.line) else own[own.size - 1])
    on_paper = river.lines[branch.line].route.points.map(ground => page.view.to_paper(ground))
    if on_paper.all(place => 20.0 <= place.x <= 253.0 and 20.0 <= place.y <= 146.0) {
      shared[branch.line] = page
      pages.retain(other => other.line != branch.line)
    }
  }

  hosts = List.filled_by(river.lines.size, line => {
    shared.get(line).map(page => 1 + (pages.find(page) else panic("a shared page remains")))
  })

  (pages, hosts)
}

// Its steps are up to half of `span` each way.
fn wander(edit rng: random.Rng, start: Point, span: F64) -> List<Point> {
  var line: List<Point> = [start]
  for _ in 0..=rng.below(4) {
    line.push(line[line.size - 1] + point(rng.float() - 0.5, rng.float() - 0.5) * span)
  }

  line
}

test "branches share as the rules say, and the limit counts the pages that remain" (seed: u32) {
  var rng = random.new(seed)
  var drawn: List<List<Point>> = [wander(edit rng, point(500_000, 8_200_000), 6000)]
  for _ in 0..rng.below(16) {
    parent = route_through(drawn[rng.below(drawn.size)])
    ends = List.filled_by(2, _ => parent.point_at(parent.length() * rng.below(9) / 8))
    line = wander(edit rng, ends[0], [40.0, 400.0, 1000.0, 5000.0][rng.below(4)])
    drawn.push(if rng.below(4) == 0 { line + [ends[1]] } else { line })
  }

  rng.shuffle(edit drawn[1..])
  river = network_of(drawn[0], drawn[1..])
  (pages, hosts) = slow_share(river)
  planned = plan_sharing(river, pages.size)
  expect planned.pages == pages and planned.hosts == hosts
  if pages.size > 1 {
    expect plan_sharing(river, pages.size - 1) fails TooManyPages {}
  }
}
