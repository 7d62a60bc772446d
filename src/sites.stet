// Draws the sites on a page.
import markup
import ./grid
import ./index { Entry }
import ./labels { Board, Ink }
import ./plane { Point, point }
import ./svg { number }
import ./view { View }

// `is_indexed_here` is false if the index sends the reader to another page that shows it too.
pub data Dot { name: Text, place: Point, is_indexed_here: Bool }

const font_size = 3.0

// These are the gaps to try between a dot and its name. Past the first, a line joins them.
const gaps = [2.0, 5.0, 9.0, 14.0]

// Returns the sites that a page shows. Those indexed here come first, to be sure of room for a
// name.
pub fn on_page(entries: [Entry], view: View, page_number: Int) -> List<Dot> {
  var dots = List<Dot>()
  for entry in entries {
    spot = grid.spot_of(view, entry.site.place) else continue
    is_indexed_here = entry.location is :on_page(reference) and reference.page == page_number
    dots.push(Dot { name: entry.site.name, place: spot.place(), is_indexed_here })
  }

  dots.sort_by(dot => not dot.is_indexed_here)
  dots
}

pub fn mark(edit board: Board, dots: [Dot], ink: Ink) {
  for dot in dots { board.mark_symbol(dot.place, ink) }
}

// Every dot is drawn. Also returns how many that are indexed here had no room for a name.
pub fn draw(edit board: Board, dots: [Dot]) -> (List<Html>, Int) {
  var drawn = List<Html>(), unnamed = 0
  for dot in dots {
    name = draw_name(edit board, dot) else {
      if dot.is_indexed_here { unnamed += 1 }
      continue
    }

    drawn.push(name)
  }

  for dot in dots { drawn.push(symbol(dot.name, dot.place)) }
  (drawn, unnamed)
}

pub fn symbol(name: Str, place: Point) -> Html {
  "<circle class=\"site\" cx=\"{number(place.x)}\" cy=\"{number(place.y)}\" r=\"1\"><title>{name}</title></circle>\n"
}

fn draw_name(edit board: Board, dot: Dot) -> Html? {
  size = labels.size_of(dot.name, font_size)
  pose = try board.reserve(size, gaps.flat_map(gap => labels.around(dot.place, size, gap)))
  name = pose.facing(dot.place, "halo", dot.name, font_size)

  nearest = pose.nearest_to(dot.place, size)
  if nearest.distance_to(dot.place) < (gaps[0] + gaps[1]) / 2.0 { return name }
  "{labels.leader(edit board, dot.place, nearest)}{name}"
}

fn draw_crowd(count: Size) -> (Text, Int) {
  dots = List.filled(count, Dot { name: "Camp", place: point(90, 50), is_indexed_here: true })
  var board = Board(:a5)
  mark(edit board, dots, :taken)
  (drawn, unnamed) = draw(edit board, dots)
  whole: Html = "{drawn}"
  (whole.xml(), unnamed)
}

test "a name has a line to its dot only if it had to move away" {
  expect not draw_crowd(1).0.contains("leader")
  expect draw_crowd(8).0.contains("leader") and draw_crowd(8).1 == 0
}

test "in a crowd, every dot is drawn, and the names that are left out are counted" {
  (drawn, unnamed) = draw_crowd(50)
  expect drawn.count("<circle") == 50
  expect unnamed > 0 and drawn.count("</text>") + unnamed == 50
}
