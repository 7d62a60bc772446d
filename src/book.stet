// Divides the route among pages.
//
// Each page starts where the last one stopped, and is given the turn that reaches farthest. Any
// part of a stretch that fits on a page fits too, so stopping short can never save a page later on.
import ./layout { Layout }
import ./plane { Bounds, Point, point }
import ./route { Distance, Route }
import ./view { Turn, View }

// A page is responsible for the route from `start` to `end`, though it shows more around that.
pub data Page { start: Distance, end: Distance, view: View }

pub type Book { pub readonly pages: List<Page> }
  // The pages follow each other from the start of the route, with no gap.
  claim @pages.size > 0 and @pages[0].start == 0
  claim every page in @pages { page.start < page.end }
  claim every at in 1..@pages.size { @pages[at].start == @pages[at - 1].end }

// The most map pages that a book may have.
pub type PageLimit = Int where it >= 1

pub data TooManyPages {}

// Every quarter of a degree that keeps north out of the page's lower half, with the most upright
// first. Turning a page upside down wouldn't change what fits on it.
const turns: List<Turn> = List.filled_by(720, at => {
  quarters = if at % 2 == 0 { -at / 2 } else { (at + 1) / 2 }
  Turn(F64(quarters) / 4.0)
})

// The page puts this ground at least the margin away from each side of the paper's frame.
spec fn has_margin(layout: Layout, page: Page, ground: Point) -> Bool {
  margin = F64(layout.margin) * (1000.0 / F64(layout.scale))
  Point { x, y } = page.view.to_paper(ground)
  x >= margin
    and y >= margin
    and F64(layout.paper.map_width()) - x >= margin
    and F64(layout.paper.map_height()) - y >= margin
}

// The ends of the page's stretch have the margin, and so does each bend between them.
spec fn stretch_has_margin(route: Route, layout: Layout, page: Page) -> Bool {
  0 <= page.start < page.end <= route.length()
    and has_margin(layout, page, route.point_at(page.start))
    and has_margin(layout, page, route.point_at(page.end))
    and every at in 0..route.points.size {
      if page.start < route.distances[at] < page.end { has_margin(layout, page, route.points[at]) }
    }
}

// The page is at the scale that the user chose, and fills the paper's frame.
spec fn follows(page: Page, layout: Layout) -> Bool {
  identical(page.view.millimeters_per_meter, 1000.0 / F64(layout.scale))
    and identical(page.view.frame, layout.paper.frame())
}

// Returns where this many pages end, if there's no limit.
spec fn covered_by(route: Route, layout: Layout, count: Int) -> Distance {
  if count <= 0 { return 0 }
  start = covered_by(route, layout, count - 1)
  if 0 <= start < route.length() { longest_page(route, layout, start).end } else { start }
}

// Gives up as soon as it has used `max_pages`, however much of the route is left.
pub fn plan(route: Route, layout: Layout, max_pages: PageLimit) -> Book {
  claim if succeeds { result.pages.size <= max_pages }
  claim if succeeds { result.pages[result.pages.size - 1].end == route.length() }
  claim if succeeds {
    every page in result.pages { stretch_has_margin(route, layout, page) }
  }

  claim if succeeds {
    every page in result.pages { follows(page, layout) }
  }

  // No part of the route is left off.
  claim if succeeds {
    every distance in 0..route.length() {
      any page in result.pages { page.start <= distance < page.end }
    }
  }

  // The limit only stops a book that needs more pages, and has no say in any page.
  claim if fails { covered_by(route, layout, max_pages) < route.length() }
  claim if succeeds {
    every page in result.pages { identical(page, longest_page(route, layout, page.start)) }
  }

  var pages = List<Page>(), start = 0
  while pages.is_empty() or start < route.length() {
    invariant start == covered_by(route, layout, pages.size)
    invariant start == if pages.is_empty() { 0 } else { pages[pages.size - 1].end }
    invariant every distance in 0..start {
      any page in pages { page.start <= distance < page.end }
    }

    if pages.size == max_pages { fail TooManyPages {} }
    page = longest_page(route, layout, start)
    if not keeps_margin(route, layout, page) { panic("a page doesn't keep the margin") }
    pages.push(page)
    start = page.end
  }

  Book { pages }
}

// Checks the finished page, whatever the search did. The part of the frame that's clear of the
// margin is convex, so a segment is in it if both of its ends are.
fn keeps_margin(route: Route, layout: Layout, page: Page) -> Bool {
  claim if result { stretch_has_margin(route, layout, page) }

  line = route.stretch(page.start, page.end)
  is_clear = line.all(ground => {
    layout.paper.frame().depth_of(page.view.to_paper(ground)) >= layout.margin_on_paper()
  })

  prove if is_clear {
    every ground in line { has_margin(layout, page, ground) }
  }

  is_clear
}

fn longest_page(route: Route, layout: Layout, start: Distance) -> Page {
  claim result.start == start and start < result.end <= route.length()
  claim follows(result, layout)

  room = layout.room()
  var turn = turns[0], end = start
  for candidate in turns {
    reached = reach(route, start, candidate, room)
    if reached > end { (turn, end) = (candidate, reached) }
  }

  origin = route.point_at(start)
  extent = Bounds.around(route.stretch(start, end).map(ground => turn.apply(ground - origin)))
  center = origin + turn.apply(extent.center())
  view = View(center, turn, layout.millimeters_per_meter(), layout.paper.frame())
  Page { start, end, view }
}

// Returns how far the route can go from `start` before it outgrows a turned rectangle of the size
// `room`. That's usually partway along a segment.
fn reach(route: Route, start: Distance, turn: Turn, room: Point) -> Distance {
  origin = route.point_at(start)
  var here = point(0, 0), passed = start, extent = Bounds { low: here, high: here }
  for at in route.index_after(start)..route.points.size {
    next = turn.apply(route.points[at] - origin)
    fraction = min(
      fraction_within(here.x, next.x, extent.high.x - room.x, extent.low.x + room.x),
      fraction_within(here.y, next.y, extent.high.y - room.y, extent.low.y + room.y),
    )

    if fraction < 1.0 {
      more = (fraction * F64(route.distances[at] - passed)).floor().to_int()
      return passed + (more else panic("part of a segment is a finite distance"))
    }

    extent.include(next)
    (here, passed) = (next, route.distances[at])
  }

  route.length()
}

// Returns how much of a move from `from` to `to` can be made before it passes `low` or `high`.
fn fraction_within(from: F64, to: F64, low: F64, high: F64) -> F64 {
  if to > high and to > from { return (high - from) / (to - from) }
  if to < low and to < from { return (low - from) / (to - from) }
  1.0
}
