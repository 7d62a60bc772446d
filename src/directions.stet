// Says how to walk to a site from the route, with a compass.
import ./approach { Approach }
import ./book { Book }
import ./clip { Polyline }
import ./plane { Point }
import ./route { Distance, Route, kilometers }

// Whole degrees, clockwise from the survey's north.
pub type Bearing = Int where 0 <= it <= 359

// Leave the route at `start`, which is on the page with this number, and go `meters` on `bearing`.
pub data Directions { start: Distance, page: Int, meters: F64, bearing: Bearing }

pub fn Directions.walk(self) -> Text {
  "{(@meters / 1000.0).to_fixed(2)} km at {@bearing.zero_pad(3)}°"
}

pub fn Directions.origin(self) -> Text { "from km {kilometers(@start)} on page {@page}" }

pub fn Directions.text(self) -> Text { "{@walk()} {@origin()}" }

// They start on their page's own stretch. A match line belongs to the later page.
pub spec fn start_on_their_page(book: Book, directions: Directions) -> Bool {
  1 <= directions.page <= book.pages.size
    and book.pages[directions.page - 1].start <= directions.start
    and if directions.page < book.pages.size {
      directions.start < book.pages[directions.page - 1].end
    } else {
      directions.start <= book.pages[directions.page - 1].end
    }
}

// `lines` has the route's own points, which are prepared once for any number of sites.
pub fn to_site(route: Route, lines: [Polyline], book: Book, site: Point) -> Directions {
  require book.pages[book.pages.size - 1].end == route.length()

  claim start_on_their_page(book, result)

  Approach { segment, fraction, place, meters, .. } = approach.nearest(lines, site)
  start = route.distance_at(segment, fraction)
  at = book.pages.find_last_where(page => page.start <= start) else panic("a book starts at 0")
  Directions { start, page: at + 1, meters, bearing: bearing_of(site - place) }
}

fn bearing_of(offset: Point) -> Bearing {
  degrees = offset.x.atan2(offset.y).to_degrees().round().to_int() else panic("an angle is finite")
  degrees.floor_mod(360)
}
