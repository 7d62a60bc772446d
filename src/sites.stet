// Draws the sites on a page.
import markup
import ./board { Board }
import ./dots { Dot, DotKind }
import ./grid
import ./index { Entry }
import ./labels { Caption, Label }
import ./plane { Point, point }
import ./svg { number }
import ./view { View }

// A site as one page shows it. `is_indexed_here` is false if the index sends the reader to another
// page that shows it too.
pub data ShownSite { name: Text, place: Point, is_indexed_here: Bool }

pub fn ShownSite.dot(self) -> Dot { Dot { kind: :site, place: @place } }

const font_size = 3.0

// A name with no leader is this many millimeters from the middle of its dot.
const gap = 2.0

// Returns the sites that a page shows. Those indexed here come first, to be sure of room for a
// name.
pub fn on_page(entries: [Entry], view: View, page_number: Int) -> List<ShownSite> {
  var shown = List<ShownSite>()
  for entry in entries {
    spot = grid.spot_of(view, entry.site.place) else continue
    is_indexed_here = entry.location is :on_page(reference) and reference.page == page_number
    shown.push(ShownSite { name: entry.site.name, place: spot.place(), is_indexed_here })
  }

  shown.sort_by(site => not site.is_indexed_here)
  shown
}

// Also returns how many sites that are indexed here had no room for a name.
pub fn draw_names(edit board: Board, shown: [ShownSite]) -> (List<Label>, Int) {
  var drawn = List<Label>(), unnamed = 0
  for site in shown {
    caption = Caption { class: "halo", words: site.name, font_size }
    name = caption.draw_by(edit board, site.dot(), gap) else {
      if site.is_indexed_here { unnamed += 1 }
      continue
    }

    drawn.push(name)
  }

  (drawn, unnamed)
}

// Draws a site's dot, with its name as a title, which a screen can show even if it has no label.
pub fn symbol(name: Str, place: Point) -> Html {
  (class, radius) = (DotKind.site.class, DotKind.site.radius)
  "<circle class=\"{class}\" cx=\"{number(place.x)}\" cy=\"{number(place.y)}\" r=\"{radius}\"><title>{name}</title></circle>\n"
}

fn draw_crowd(count: Size) -> (Text, Int) {
  camp = ShownSite { name: "Camp", place: point(90, 50), is_indexed_here: true }
  shown = List.filled(count, camp)
  var board = Board(:a5)
  for site in shown { board.add_dot(site.dot()) }
  (drawn, unnamed) = draw_names(edit board, shown)
  whole: Html = "{drawn.map(name => name.leader)}{drawn.map(name => name.words)}"
  (whole.xml(), unnamed)
}

test "a name has a line to its dot only if it had to move away" {
  expect not draw_crowd(1).0.contains("leader")
  expect draw_crowd(8).0.contains("leader") and draw_crowd(8).1 == 0
}
