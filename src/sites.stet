// Draws the sites on a page.
import markup
import ./captions { Caption, Label }
import ./grid
import ./index { Entry }
import ./labels { Board }
import ./plane { Point, point }
import ./svg { number }
import ./view { View }

// `is_indexed_here` is false if the index sends the reader to another page that shows it too.
pub data Dot { name: Text, place: Point, is_indexed_here: Bool }

const font_size = 3.0

// A name with no leader is this many millimeters from the middle of its dot.
const gap = 2.0

// Returns the sites that a page shows. Those indexed here come first, to be sure of room for a
// name.
pub fn on_page(entries: [Entry], view: View, page_number: Int) -> List<Dot> {
  var dots = List<Dot>()
  for entry in entries {
    spot = grid.spot_of(view, entry.site.place) else continue
    is_indexed_here = entry.location is :on_page(reference) and reference.page == page_number
    dots.push(Dot { name: entry.site.name, place: spot.place(), is_indexed_here })
  }

  dots.sort_by(dot => not dot.is_indexed_here)
  dots
}

// Also returns how many sites that are indexed here had no room for a name.
pub fn draw_names(edit board: Board, dots: [Dot]) -> (List<Label>, Int) {
  var drawn = List<Label>(), unnamed = 0
  for dot in dots {
    caption = Caption { class: "halo", words: dot.name, font_size }
    name = caption.draw_by(edit board, labels.Dot { kind: :site, place: dot.place }, gap) else {
      if dot.is_indexed_here { unnamed += 1 }
      continue
    }

    drawn.push(name)
  }

  (drawn, unnamed)
}

pub fn symbol(name: Str, place: Point) -> Html {
  "<circle class=\"site\" cx=\"{number(place.x)}\" cy=\"{number(place.y)}\" r=\"1\"><title>{name}</title></circle>\n"
}

fn draw_crowd(count: Size) -> (Text, Int) {
  dots = List.filled(count, Dot { name: "Camp", place: point(90, 50), is_indexed_here: true })
  var board = Board(:a5)
  for dot in dots { board.add_dot(:site, dot.place) }
  (drawn, unnamed) = draw_names(edit board, dots)
  whole: Html = "{drawn.map(name => name.leader)}{drawn.map(name => name.words)}"
  (whole.xml(), unnamed)
}

test "a name has a line to its dot only if it had to move away" {
  expect not draw_crowd(1).0.contains("leader")
  expect draw_crowd(8).0.contains("leader") and draw_crowd(8).1 == 0
}
