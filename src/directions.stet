// Says how to walk to a site from the route or a branch, with a compass.
import ./approach
import ./book { Book }
import ./clip { Polyline }
import ./network { Line, Station }
import ./plane { Point }

// Whole degrees, clockwise from the survey's north.
pub type Bearing = Int where 0 <= it <= 359

// Leave the line at `start`, which is on the page with this number, and go `meters` on `bearing`.
// `branch` is that line's name, unless it's the route.
pub data Directions { start: Station, branch: Text?, page: Int, meters: F64, bearing: Bearing }

pub fn Directions.walk(self) -> Text {
  "{(@meters / 1000.0).to_fixed(2)} km at {@bearing.zero_pad(3)}°"
}

pub fn Directions.origin(self) -> Text {
  "from {network.describe(@branch, @start.distance)} on page {@page}"
}

// This is how the origin ends, after any branch's name.
pub fn Directions.figures(self) -> Text {
  "{network.describe(none, @start.distance)} on page {@page}"
}

pub fn Directions.text(self) -> Text { "{@walk()} {@origin()}" }

// They start on their page's own stretch, and name the line that it belongs to.
pub spec fn start_on_their_page(lines: [Line], planned: Book, directions: Directions) -> Bool {
  book.holds(planned, directions.page, directions.start)
    and network.is_on(lines, directions.start)
    and directions.branch == lines[directions.start.line].name
}

// `shapes` are the lines' own points, which are prepared once for any number of sites.
pub fn to_site(lines: [Line], shapes: [Polyline], planned: Book, site: Point) -> Directions {
  proved require book.finishes(planned, lines)

  claim start_on_their_page(lines, planned, result)

  nearest = approach.nearest(shapes, site)
  start = network.station_at(lines, nearest)
  Directions {
    start,
    branch: lines[start.line].name,
    page: planned.page_holding(lines, start),
    meters: nearest.meters,
    bearing: bearing_of(site - nearest.place),
  }
}

fn bearing_of(offset: Point) -> Bearing {
  degrees = offset.x.atan2(offset.y).to_degrees().round().to_int() else panic("an angle is finite")
  degrees.floor_mod(360)
}
