// Finds the turn at which a page holds the longest stretch of a line, and centers that stretch.
import ./book { Page }
import ./layout { Layout }
import ./network { Station }
import ./plane { Bounds, Point, point }
import ./route { Distance, Route }
import ./view { Turn, View }

// Every quarter of a degree that keeps north out of the page's lower half, with the most upright
// first. Turning a page upside down wouldn't change what fits on it.
const turns: List<Turn> = List.filled_by(720, at => {
  quarters = if at % 2 == 0 { -at / 2 } else { (at + 1) / 2 }
  Turn(F64(quarters) / 4.0)
})

// The page is at the scale that the user chose, and fills the paper's frame.
pub spec fn follows(page: Page, layout: Layout) -> Bool {
  identical(page.view.millimeters_per_meter, 1000.0 / F64(layout.scale))
    and identical(page.view.frame, layout.paper.frame())
}

// Returns the page that starts at this station and reaches farthest.
pub fn longest_page(route: Route, layout: Layout, station: Station) -> Page {
  claim result.line == station.line and result.start == station.distance
  claim result.start < result.end <= route.length()
  claim follows(result, layout)

  Station { line, distance: start } = station
  room = layout.room()
  var turn = turns[0], end = start
  for candidate in turns {
    reached = reach(route, start, candidate, room)
    if reached > end { (turn, end) = (candidate, reached) }
  }

  origin = route.point_at(start)
  extent = Bounds.around(route.stretch(start, end).map(ground => turn.apply(ground - origin)))
  center = origin + turn.apply(extent.center())
  view = View(center, turn, layout.millimeters_per_meter(), layout.paper.frame())
  Page { line, start, end, view }
}

// Returns how far the route can go from `start` before it outgrows a turned rectangle of the size
// `room`. That's usually partway along a segment.
fn reach(route: Route, start: Distance, turn: Turn, room: Point) -> Distance {
  origin = route.point_at(start)
  var here = point(0, 0), passed = start, extent = Bounds { low: here, high: here }
  for at in route.index_after(start)..route.points.size {
    next = turn.apply(route.points[at] - origin)
    fraction = min(
      fraction_within(here.x, next.x, extent.high.x - room.x, extent.low.x + room.x),
      fraction_within(here.y, next.y, extent.high.y - room.y, extent.low.y + room.y),
    )

    if fraction < 1.0 {
      more = (fraction * F64(route.distances[at] - passed)).floor().to_int()
      return passed + (more else panic("part of a segment is a finite distance"))
    }

    extent.include(next)
    (here, passed) = (next, route.distances[at])
  }

  route.length()
}

// Returns how much of a move from `from` to `to` can be made before it passes `low` or `high`.
fn fraction_within(from: F64, to: F64, low: F64, high: F64) -> F64 {
  if to > high and to > from { return (high - from) / (to - from) }
  if to < low and to < from { return (low - from) / (to - from) }
  1.0
}
