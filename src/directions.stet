// Says how to walk to a site from the route, with a compass.
import ./book { Book }
import ./clip { Polyline }
import ./plane { Point, length_tolerance }
import ./route { Distance, Route, kilometers }

// Whole degrees, clockwise from the survey's north.
pub type Bearing = Int where 0 <= it <= 359

// Leave the route at `start`, which is on the page with this number, and go `meters` on `bearing`.
pub data Directions { start: Distance, page: Int, meters: F64, bearing: Bearing }

pub fn Directions.walk(self) -> Text {
  "{(@meters / 1000.0).to_fixed(2)} km at {@bearing.zero_pad(3)}°"
}

pub fn Directions.origin(self) -> Text { "from km {kilometers(@start)} on page {@page}" }

pub fn Directions.text(self) -> Text { "{@walk()} {@origin()}" }

// They start on their page's own stretch. A match line belongs to the later page.
pub spec fn start_on_their_page(book: Book, directions: Directions) -> Bool {
  1 <= directions.page <= book.pages.size
    and book.pages[directions.page - 1].start <= directions.start
    and if directions.page < book.pages.size {
      directions.start < book.pages[directions.page - 1].end
    } else {
      directions.start <= book.pages[directions.page - 1].end
    }
}

// `line` is the route's own points, which are prepared once for any number of sites.
pub fn to_site(route: Route, line: Polyline, book: Book, site: Point) -> Directions {
  require book.pages[book.pages.size - 1].end == route.length()

  claim start_on_their_page(book, result)

  Approach { segment, fraction, place, meters } = nearest_approach(route, line, site)
  start = route.distance_at(segment, fraction)
  at = book.pages.find_last_where(page => page.start <= start) else panic("a book starts at 0")
  Directions { start, page: at + 1, meters, bearing: bearing_of(site - place) }
}

// The `place` on a segment that's nearest to a site. It's `fraction` of the way along the segment,
// and `meters` from the site.
data Approach { segment: Int, fraction: F64, place: Point, meters: F64 }

// If the route passes equally near more than once, returns the first pass.
fn nearest_approach(route: Route, line: Polyline, site: Point) -> Approach {
  var approaches = List<Approach>()
  for segment in line.segments_near(site) {
    (from, to) = (route.points[segment], route.points[segment + 1])
    (step, offset) = (to - from, site - from)
    fraction = (offset.dot(step) / step.dot(step)).clamp(0, 1)

    // The route may still be getting nearer at this bend, so it's left to the next segment. Here,
    // it could tie with a truly nearer place just beyond it.
    if fraction == 1.0 and segment + 2 < route.points.size { continue }
    place = from.toward(to, fraction)
    approaches.push(Approach { segment, fraction, place, meters: place.distance_to(site) })
  }

  least = approaches.min_by(approach => approach.meters)?.meters else panic("some place is nearest")
  approaches.first_where(approach => approach.meters <= least + length_tolerance)
    else panic("the nearest place ties with itself")
}

fn bearing_of(offset: Point) -> Bearing {
  degrees = offset.x.atan2(offset.y).to_degrees().round().to_int() else panic("an angle is finite")
  degrees.floor_mod(360)
}
