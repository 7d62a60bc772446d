// Divides the route among pages, and then each branch.
//
// Each page starts where the last one stopped, and is given the turn that reaches farthest. Any
// part of a stretch that fits on a page fits too, so stopping short can never save a page later on.
//
// A branch may share an earlier page instead. That never changes the page.
import ./layout { Layout }
import ./margins { fits, is_clear, keeps_margin, stretch_has_margin }
import ./network { Junction, Line, Station }
import ./page_search { follows, longest_page }
import ./route { Distance, Route }
import ./view { View }

// A page is responsible for the line with this index from `start` to `end`, though it shows more
// around that.
pub data Page { line: Int, start: Distance, end: Distance, view: View }

// `hosts` has an item for each line, which is the number of the page that it shares, if it does.
pub type Book { pub readonly pages: List<Page>, pub readonly hosts: List<Int?> }
  // The lines come in order, and each one's pages follow each other from its start, with no gap.
  claim @pages.size > 0 and @pages[0].line == 0 and @pages[0].start == 0
  claim every page in @pages { 0 <= page.start < page.end }
  claim every at in 1..@pages.size { comes_after(@pages[at], @pages[at - 1]) }

  // A line either has pages of its own, or shares one that's in the book.
  claim every page in @pages { 0 <= page.line < @hosts.size and @hosts[page.line] is none }
  claim every line in 0..@hosts.size {
    if @hosts[line] is some(number) {
      1 <= number <= @pages.size
    } else {
      any page in @pages { page.line == line and page.start == 0 }
    }
  }

spec fn comes_after(page: Page, earlier: Page) -> Bool {
  (page.line == earlier.line and page.start == earlier.end)
    or (page.line > earlier.line and page.start == 0)
}

// Returns whether the line of the page with this number goes on to the next page.
pub fn Book.goes_on(self, number: Int) -> Bool {
  1 <= number < @pages.size and @pages[number].line == @pages[number - 1].line
}

// The book has every line, and only leaves one at its very end.
pub spec fn finishes(book: Book, lines: [Line]) -> Bool {
  book.hosts.size == lines.size and every at in 0..book.pages.size {
    page = book.pages[at]
    0 <= page.line < lines.size
      and book.goes_on(at + 1) == (page.end != lines[page.line].route.length())
  }
}

// The station is in the own stretch of the page with this number, or on a branch that shares it. A
// match line belongs to the later page.
pub spec fn holds(book: Book, number: Int, station: Station) -> Bool {
  if not (1 <= number <= book.pages.size and 0 <= station.line < book.hosts.size) { return false }
  if book.hosts[station.line] is some(host) { return number == host }
  book.pages[number - 1].line == station.line
    and book.pages[number - 1].start <= station.distance <= book.pages[number - 1].end
    and if book.goes_on(number) { station.distance < book.pages[number - 1].end }
}

// Returns the page's number.
pub fn Book.page_holding(self, lines: [Line], station: Station) -> Int {
  proved require finishes(self, lines)
  require 0 <= station.line < lines.size, station.distance <= lines[station.line].route.length()

  claim holds(self, result, station)

  if @hosts[station.line] is some(number) { return number }
  at = @pages.find_last_where(page => page.line == station.line and page.start <= station.distance)
    else panic("each line that doesn't share has a page that starts at 0")
  at + 1
}

// Returns the lines that share the page with this number, as indexes in the book's order.
pub fn Book.sharing(self, number: Int) -> List<Int> {
  claim every line in result { 0 <= line < @hosts.size and @hosts[line] == number }
  claim every line in 0..@hosts.size {
    if @hosts[line] == number { result.has(line) }
  }

  List.filled_by(@hosts.size, line => line).filter(line => @hosts[line] == number)
}

// The most map pages that a book may have.
pub type PageLimit = Int where it >= 1

pub data TooManyPages {}

// The pages that a line has from `start` on, if there's no limit.
spec fn pages_from(route: Route, layout: Layout, start: Station) -> [Page] {
  decreases max(route.length() - start.distance, 0)

  if not (0 <= start.distance < route.length()) { return [] }
  page = longest_page(route, layout, start)
  if page.end <= start.distance { return [page] }
  [page] + pages_from(route, layout, Station { line: start.line, distance: page.end })
}

// The pages of the first `count` lines, if there's no limit and none of them shares.
spec fn all_pages(lines: [Line], layout: Layout, count: Int) -> [Page] {
  if not (1 <= count <= lines.size <= Int.max_value()) { return [] }
  start = Station { line: count - 1, distance: 0 }
  all_pages(lines, layout, count - 1) + pages_from(lines[count - 1].route, layout, start)
}

// A Book, as the claims work it out.
spec data Draft { pages: [Page], hosts: [Int?] }

// The book of the first `count` lines, if there's no limit.
spec fn unlimited(lines: [Line], layout: Layout, shareable: [Junction], count: Int) -> Draft {
  if not (1 <= count <= lines.size <= Int.max_value()) { return Draft { pages: [], hosts: [] } }
  earlier = unlimited(lines, layout, shareable, count - 1)
  (route, start) = (lines[count - 1].route, Station { line: count - 1, distance: 0 })
  host = host_for(earlier, route, layout, shareable, count - 1)
  Draft {
    pages: if host is none {
      earlier.pages + pages_from(route, layout, start)
    } else {
      earlier.pages
    },
    hosts: earlier.hosts + [host],
  }
}

// The page that this line joins at km 0, if all of it has the margin there.
spec fn host_for(
  earlier: Draft,
  route: Route,
  layout: Layout,
  shareable: [Junction],
  line: Int,
) -> Int? {
  start = try shareable.first_where(junction => junction.branch == Station { line, distance: 0 })
  joined = start.joined
  if not (0 <= joined.line < earlier.hosts.size) { return none }
  own = earlier.pages.find_last_where(
    page => page.line == joined.line and page.start <= joined.distance
  )
  number = earlier.hosts[joined.line] else ((try own) + 1)
  if not (1 <= number <= earlier.pages.size) { return none }
  if fits(route, layout, earlier.pages[number - 1].view) { number } else { none }
}

// More lines never need fewer pages, so a refusal partway is right for the whole book.
proof fn only_grows(lines: [Line], layout: Layout, shareable: [Junction], fewer: Int, more: Int) {
  require 0 <= fewer <= more <= lines.size <= Int.max_value()

  claim unlimited(lines, layout, shareable, fewer).pages.size
    <= unlimited(lines, layout, shareable, more).pages.size

  if fewer < more { only_grows(lines, layout, shareable, fewer, more - 1) }
}

// All that sharing can do to a book is to leave out some of its pages.
proof fn only_drops_pages(lines: [Line], layout: Layout, shareable: [Junction], count: Int) {
  spec draft = unlimited(lines, layout, shareable, count)
  spec unshared = all_pages(lines, layout, count)

  claim draft.pages.size <= unshared.size
  claim every page in draft.pages {
    any other in unshared { identical(page, other) }
  }

  claim if shareable.is_empty() {
    identical(draft.pages, unshared) and every host in draft.hosts { host is none }
  }

  if count > 0 { only_drops_pages(lines, layout, shareable, count - 1) }
}

// A branch that starts at one of the `shareable` junctions shares the page that it joins, if it
// fits there. Gives up as soon as it needs more than `max_pages`, however much is left.
pub fn plan(
  lines: [Line],
  layout: Layout,
  max_pages: PageLimit,
  shareable: [Junction] = [],
) -> Book {
  require lines.size > 0

  spec whole = unlimited(lines, layout, shareable, lines.size)

  claim if succeeds { result.pages.size <= max_pages }
  claim if succeeds { finishes(result, lines) }
  claim if succeeds {
    every page in result.pages { stretch_has_margin(lines[page.line].route, layout, page) }
  }

  claim if succeeds {
    every page in result.pages { follows(page, layout) }
  }

  // No part of any line is left off, or has less than the margin.
  claim if succeeds {
    every line in 0..lines.size {
      route = lines[line].route
      if result.hosts[line] is some(number) {
        fits(route, layout, result.pages[number - 1].view)
      } else {
        has_all_of(result.pages, line, route.length())
      }
    }
  }

  // The limit only stops a book that needs more pages, and just the branches that fit share.
  claim if fails { whole.pages.size > max_pages }
  claim if succeeds {
    identical(result.pages, whole.pages) and result.hosts == whole.hosts
  }

  // Neither the limit nor any other line has a say in a page.
  claim if succeeds {
    every page in result.pages {
      start = Station { line: page.line, distance: page.start }
      identical(page, longest_page(lines[page.line].route, layout, start))
    }
  }

  // Sharing adds no page, and moves or turns none. Without it, every line has all of its own.
  spec unshared = all_pages(lines, layout, lines.size)
  claim if succeeds { result.pages.size <= unshared.size } else { unshared.size > max_pages }
  claim if succeeds {
    every page in result.pages {
      any other in unshared { identical(page, other) }
    }
  }

  claim if succeeds and shareable.is_empty() {
    identical(result.pages, unshared) and every host in result.hosts { host is none }
  }

  proof only_drops_pages(lines, layout, shareable, lines.size)
  proof only_grows(lines, layout, shareable, 1, lines.size)

  var book = Book { pages: plan_line(lines[0].route, 0, layout, max_pages), hosts: [none] }
  for line in 1..lines.size {
    invariant finishes(book, lines[..line]) and book.pages.size <= max_pages
    invariant identical(book.pages, unlimited(lines, layout, shareable, line).pages)
    invariant book.hosts == unlimited(lines, layout, shareable, line).hosts
    invariant every page in book.pages { is_sound(lines[page.line].route, layout, page) }
    invariant every done in 0..line {
      route = lines[done].route
      if book.hosts[done] is some(number) {
        fits(route, layout, book.pages[number - 1].view)
      } else {
        has_all_of(book.pages, done, route.length())
      }
    }

    proof only_grows(lines, layout, shareable, line + 1, lines.size)
    host = book.page_to_share(lines, line, layout, shareable)
    if host is none {
      book.pages.append(plan_line(lines[line].route, line, layout, max_pages - book.pages.size))
    }

    book.hosts.push(host)
  }

  book
}

// The book has the lines before this one. Returns the number of the page that it joins at km 0, if
// that shows all of it with the margin.
fn Book.page_to_share(
  self,
  lines: [Line],
  line: Int,
  layout: Layout,
  shareable: [Junction],
) -> Int? {
  proved require 0 <= line < lines.size and finishes(self, lines[..line])

  claim result
    == host_for(Draft { pages: @pages, hosts: @hosts }, lines[line].route, layout, shareable, line)

  start = try shareable.first_where(junction => junction.branch == Station { line, distance: 0 })
  number = @page_holding(lines[..line], start.joined)
  if is_clear(lines[line].route.points, layout, @pages[number - 1].view) { number } else { none }
}

// Returns the pages of the line with this index, unless it needs more than are `allowed`.
fn plan_line(route: Route, line: Int, layout: Layout, allowed: Int) -> List<Page> {
  require allowed >= 0

  spec whole = pages_from(route, layout, Station { line, distance: 0 })

  claim fails == (whole.size > allowed)
  claim if succeeds { identical(result, whole) }
  claim if succeeds { covers(result, line, route.length()) }
  claim if succeeds { has_all_of(result, line, route.length()) }
  claim if succeeds {
    every page in result { is_sound(route, layout, page) }
  }

  var pages = List<Page>(), start = 0
  while start < route.length() {
    invariant 0 <= start <= route.length() and pages.size <= allowed
    invariant identical(whole, pages + pages_from(route, layout, Station { line, distance: start }))
    invariant if pages.is_empty() { start == 0 } else { covers(pages, line, start) }

    if pages.size == allowed { fail TooManyPages {} }
    page = longest_page(route, layout, Station { line, distance: start })
    if not keeps_margin(route, layout, page) { panic("a page doesn't keep the margin") }
    pages.push(page)
    start = page.end
  }

  pages
}

// The pages follow each other along this line, from its start to `end`.
spec fn covers(pages: [Page], line: Int, end: Distance) -> Bool {
  pages.size > 0
    and pages[0].start == 0
    and pages[pages.size - 1].end == end
    and every page in pages { page.line == line and 0 <= page.start < page.end <= end }
    and every at in 1..pages.size { pages[at].start == pages[at - 1].end }
}

// The page has the margin, the scale and the frame, and depends on nothing but its line and start.
spec fn is_sound(route: Route, layout: Layout, page: Page) -> Bool {
  start = Station { line: page.line, distance: page.start }
  stretch_has_margin(route, layout, page)
    and follows(page, layout)
    and identical(page, longest_page(route, layout, start))
}

// Each distance on this line before `end` is in some page's own stretch.
spec fn has_all_of(pages: [Page], line: Int, end: Distance) -> Bool {
  every distance in 0..end {
    any page in pages { page.line == line and page.start <= distance < page.end }
  }
}
