// Finds the page and square for each site, or else directions to it.
import text_search
import unicode
import ./book { Book, finishes }
import ./clip { Polyline }
import ./directions { Directions }
import ./grid { Square }
import ./network { Line }
import ./plane { Point }
import ./survey { Site }

// `page` is the number that's printed on it.
pub data Reference { page: Int, square: Square }

pub type Location = on_page(Reference) | off_the_pages(Directions)

pub data Entry { site: Site, location: Location }

pub fn Reference.name(self) -> Text { "{@page} {@square.name()}" }

spec fn leads_to(book: Book, reference: Reference, ground: Point) -> Bool {
  1 <= reference.page <= book.pages.size
    and grid.spot_of(book.pages[reference.page - 1].view, ground) is some(spot)
    and grid.contains(reference.square, spot)
}

spec fn is_on_no_page(book: Book, ground: Point) -> Bool {
  every page in book.pages { grid.spot_of(page.view, ground) is none }
}

spec fn is_right(lines: [Line], book: Book, location: Location, ground: Point) -> Bool {
  match location {
    :on_page(reference) => leads_to(book, reference, ground)
    :off_the_pages(way) =>
      is_on_no_page(book, ground) and directions.start_on_their_page(lines, book, way)
  }
}

// Where pages overlap, chooses the one that shows most around the site.
fn locate(book: Book, ground: Point) -> Reference? {
  claim if result is some(found) {
    leads_to(book, found, ground)
  } else {
    is_on_no_page(book, ground)
  }

  var best: Reference? = none, best_depth = 0.0
  for at, page in book.pages {
    spot = grid.spot_of(page.view, ground) else continue
    depth = page.view.frame.depth_of(spot.place())
    if best is none or depth > best_depth {
      best = Reference { page: at + 1, square: spot.square() }
      best_depth = depth
    }
  }

  best
}

// Returns an entry for each site, in alphabetical order.
pub fn build(lines: [Line], book: Book, sites: [Site]) -> List<Entry> {
  proved require finishes(book, lines)

  claim result.size == sites.size
  claim every site in sites {
    any entry in result { identical(entry.site, site) }
  }

  claim every entry in result { is_right(lines, book, entry.location, entry.site.place) }

  var keyed = sites.map(site => (sort_key(site.name), site))
  keyed.sort_by(((key, _)) => key[..])
  shapes = lines.map(line => Polyline(line.route.points))
  keyed.map(((_, site)) => {
    location = if locate(book, site.place) is some(reference) {
      Location.on_page(reference)
    } else {
      Location.off_the_pages(directions.to_site(lines, shapes, book, site.place))
    }

    Entry { site, location }
  })
}

// Returns the name of each site that no page shows, with its directions, in the index's order.
pub fn off_the_pages(entries: [Entry]) -> List<(Text, Directions)> {
  entries.filter_map(entry => {
    :off_the_pages(way) = entry.location else return none
    (entry.site.name, way)
  })
}

// Returns the heading that a name is listed under.
pub fn initial(name: Str) -> Text {
  first = text_search.fold(name).char_list().first() else return "#"
  if unicode.is_letter(first) { "{unicode.upper_char(first)}" } else { "#" }
}

// Keeps each heading's names together, ignores case and accents, and puts Camp 2 before Camp 10.
fn sort_key(name: Str) -> Text {
  var key = initial(name), digits = ""
  for letter in "{text_search.fold(name)} ".chars {
    if letter.is_digit() {
      digits.push_char(letter)
      continue
    }

    if not digits.is_empty() { key.add(digits.pad_start(20, '0')) }
    digits.clear()
    key.push_char(letter)
  }

  key
}
