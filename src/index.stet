// Finds the page and square for each site.
import text_search
import unicode
import ./book { Book }
import ./grid { Square }
import ./plane { Point }
import ./survey { Site }

// `page` is the number that's printed on it.
pub data Reference { page: Int, square: Square }

// A site that no page shows has no reference.
pub data Entry { site: Site, reference: Reference? }

pub fn Reference.name(self) -> Text { "{@page} {@square.name()}" }

spec fn leads_to(book: Book, reference: Reference, ground: Point) -> Bool {
  1 <= reference.page <= book.pages.size
    and grid.spot_of(book.pages[reference.page - 1].view, ground) is some(spot)
    and grid.contains(reference.square, spot)
}

spec fn is_right(book: Book, reference: Reference?, ground: Point) -> Bool {
  if reference is some(given) {
    leads_to(book, given, ground)
  } else {
    every page in book.pages { grid.spot_of(page.view, ground) is none }
  }
}

// Where pages overlap, chooses the one that shows most around the site.
fn locate(book: Book, ground: Point) -> Reference? {
  claim is_right(book, result, ground)

  var best: Reference? = none, best_depth = 0.0
  for at, page in book.pages {
    spot = grid.spot_of(page.view, ground) else continue
    depth = page.view.frame.depth_of(spot.place())
    if best is none or depth > best_depth {
      best = Reference { page: at + 1, square: spot.square() }
      best_depth = depth
    }
  }

  best
}

// Returns an entry for each site, in alphabetical order.
pub fn build(book: Book, sites: [Site]) -> List<Entry> {
  claim result.size == sites.size
  claim every site in sites {
    any entry in result { identical(entry.site, site) }
  }

  claim every entry in result { is_right(book, entry.reference, entry.site.place) }

  var keyed = sites.map(site => (sort_key(site.name), site))
  keyed.sort_by(((key, _)) => key[..])
  keyed.map(((_, site)) => Entry { site, reference: locate(book, site.place) })
}

// Returns the heading that a name is listed under.
pub fn initial(name: Str) -> Text {
  first = text_search.fold(name).char_list().first() else return "#"
  if unicode.is_letter(first) { "{unicode.upper_char(first)}" } else { "#" }
}

// Keeps each heading's names together, ignores case and accents, and puts Camp 2 before Camp 10.
fn sort_key(name: Str) -> Text {
  var key = initial(name), digits = ""
  for letter in "{text_search.fold(name)} ".chars {
    if letter.is_digit() {
      digits.push_char(letter)
      continue
    }

    if not digits.is_empty() { key.add(digits.pad_start(20, '0')) }
    digits.clear()
    key.push_char(letter)
  }

  key
}
