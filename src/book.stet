// A book's pages, and which of them shows each part of a line.
//
// book_plan.stet makes one. It's a part of this module, since no other module may build a Book.
part book_plan, book_spec

import ./layout { Layout }
import ./margins { fits, is_clear, keeps_margin, stretch_has_margin }
import ./network { Junction, Line, Station }
import ./page_search { follows, longest_page }
import ./route { Distance, Route }
import ./view { View }

// A page is responsible for the line with this index from `start` to `end`, though it shows more
// around that.
pub data Page { line: Int, start: Distance, end: Distance, view: View }

// `hosts` has an item for each line, which is the number of the page that it shares, if it does.
pub type Book { pub readonly pages: List<Page>, pub readonly hosts: List<Int?> }
  // The lines come in order, and each one's pages follow each other from its start, with no gap.
  claim @pages.size > 0 and @pages[0].line == 0 and @pages[0].start == 0
  claim every page in @pages { 0 <= page.start < page.end }
  claim every at in 1..@pages.size { comes_after(@pages[at], @pages[at - 1]) }

  // A line either has pages of its own, or shares one that's in the book.
  claim every page in @pages { 0 <= page.line < @hosts.size and @hosts[page.line] is none }
  claim every line in 0..@hosts.size {
    if @hosts[line] is some(number) {
      1 <= number <= @pages.size
    } else {
      any page in @pages { page.line == line and page.start == 0 }
    }
  }

spec fn comes_after(page: Page, earlier: Page) -> Bool {
  (page.line == earlier.line and page.start == earlier.end)
    or (page.line > earlier.line and page.start == 0)
}

// Returns whether the line of the page with this number goes on to the next page.
pub fn Book.goes_on(self, number: Int) -> Bool {
  1 <= number < @pages.size and @pages[number].line == @pages[number - 1].line
}

// The book has every line, and only leaves one at its very end.
pub spec fn finishes(book: Book, lines: [Line]) -> Bool {
  book.hosts.size == lines.size and every at in 0..book.pages.size {
    page = book.pages[at]
    0 <= page.line < lines.size
      and book.goes_on(at + 1) == (page.end != lines[page.line].route.length())
  }
}

// The station is in the own stretch of the page with this number, or on a branch that shares it. A
// match line belongs to the later page.
pub spec fn holds(book: Book, number: Int, station: Station) -> Bool {
  if not (1 <= number <= book.pages.size and 0 <= station.line < book.hosts.size) { return false }
  if book.hosts[station.line] is some(host) { return number == host }
  book.pages[number - 1].line == station.line
    and book.pages[number - 1].start <= station.distance <= book.pages[number - 1].end
    and if book.goes_on(number) { station.distance < book.pages[number - 1].end }
}

// Returns the page's number.
pub fn Book.page_holding(self, lines: [Line], station: Station) -> Int {
  proved require finishes(self, lines)
  require 0 <= station.line < lines.size, station.distance <= lines[station.line].route.length()

  claim holds(self, result, station)

  if @hosts[station.line] is some(number) { return number }
  at = @pages.find_last_where(page => page.line == station.line and page.start <= station.distance)
    else panic("each line that doesn't share has a page that starts at 0")
  at + 1
}

// Returns the lines that share the page with this number, as indexes in the book's order.
pub fn Book.sharing(self, number: Int) -> List<Int> {
  claim every line in result { 0 <= line < @hosts.size and @hosts[line] == number }
  claim every line in 0..@hosts.size {
    if @hosts[line] == number { result.has(line) }
  }

  List.filled_by(@hosts.size, line => line).filter(line => @hosts[line] == number)
}
