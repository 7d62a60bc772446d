// Divides the route among pages, and then each branch.
//
// Each page starts where the last one stopped, and is given the turn that reaches farthest. Any
// part of a stretch that fits on a page fits too, so stopping short can never save a page later on.
//
// A branch may share an earlier page instead. That never changes the page.
part of book

// The most map pages that a book may have.
pub type PageLimit = Int where it >= 1

pub data TooManyPages {}

// Whether a branch that fits on the page that it joins shares it. The junctions say which page that
// is.
pub type Sharing = off | on([Junction])

// Gives up as soon as it needs more than `max_pages`, however much is left.
pub fn plan(lines: [Line], layout: Layout, max_pages: PageLimit, sharing: Sharing = :off) -> Book {
  require lines.size > 0

  spec whole = unlimited(lines, layout, sharing, lines.size)

  claim if succeeds { result.pages.size <= max_pages }
  claim if succeeds { finishes(result, lines) }
  claim if succeeds {
    every page in result.pages { is_sound(lines[page.line].route, layout, page) }
  }

  // No part of any line is left off, or has less than the margin.
  claim if succeeds {
    every line in 0..lines.size { shows_all_of(result, line, lines[line].route, layout) }
  }

  // The limit only stops a book that needs more pages, and just the branches that fit share.
  claim if fails { whole.pages.size > max_pages }
  claim if succeeds {
    identical(result.pages, whole.pages) and result.hosts == whole.hosts
  }

  // Sharing adds no page, and moves or turns none. Without it, every line has all of its own.
  spec unshared = all_pages(lines, layout, lines.size)
  claim if succeeds { result.pages.size <= unshared.size } else { unshared.size > max_pages }
  claim if succeeds {
    every page in result.pages {
      any other in unshared { identical(page, other) }
    }
  }

  claim if succeeds and sharing is :off {
    identical(result.pages, unshared) and every host in result.hosts { host is none }
  }

  proof only_drops_pages(lines, layout, sharing, lines.size)
  proof only_grows(lines, layout, sharing, 1, lines.size)

  var book = Book { pages: plan_line(lines[0].route, 0, layout, max_pages), hosts: [none] }
  for line in 1..lines.size {
    invariant finishes(book, lines[..line]) and book.pages.size <= max_pages
    invariant identical(book.pages, unlimited(lines, layout, sharing, line).pages)
    invariant book.hosts == unlimited(lines, layout, sharing, line).hosts

    // The plan's rules already hold of the lines so far.
    invariant every page in book.pages { is_sound(lines[page.line].route, layout, page) }
    invariant every done in 0..line { shows_all_of(book, done, lines[done].route, layout) }

    proof only_grows(lines, layout, sharing, line + 1, lines.size)
    host = book.page_to_share(lines, line, layout, sharing)
    if host is none {
      book.pages.append(plan_line(lines[line].route, line, layout, max_pages - book.pages.size))
    }

    book.hosts.push(host)
  }

  book
}

// The book has the lines before this one. Returns the number of the page that it joins at km 0, if
// that shows all of it with the margin.
fn Book.page_to_share(self, lines: [Line], line: Int, layout: Layout, sharing: Sharing) -> Int? {
  proved require 0 <= line < lines.size and finishes(self, lines[..line])

  claim result
    == host_for(Draft { pages: @pages, hosts: @hosts }, lines[line].route, layout, sharing, line)

  :on(junctions) = sharing else return none
  start = try junctions.first_where(junction => junction.branch == Station { line, distance: 0 })
  number = @page_holding(lines[..line], start.joined)
  if is_clear(lines[line].route.points, layout, @pages[number - 1].view) { number } else { none }
}

// Returns the pages of the line with this index, unless it needs more than are `allowed`.
fn plan_line(route: Route, line: Int, layout: Layout, allowed: Int) -> List<Page> {
  require allowed >= 0

  spec whole = pages_from(route, layout, Station { line, distance: 0 })

  claim fails == (whole.size > allowed)
  claim if succeeds { identical(result, whole) }
  claim if succeeds { covers(result, line, route.length()) }
  claim if succeeds { has_all_of(result, line, route.length()) }
  claim if succeeds {
    every page in result { is_sound(route, layout, page) }
  }

  var pages = List<Page>(), start = 0
  while start < route.length() {
    invariant 0 <= start <= route.length() and pages.size <= allowed
    invariant identical(whole, pages + pages_from(route, layout, Station { line, distance: start }))
    invariant if pages.is_empty() { start == 0 } else { covers(pages, line, start) }

    if pages.size == allowed { fail TooManyPages {} }
    page = longest_page(route, layout, Station { line, distance: start })
    if not keeps_margin(route, layout, page) { panic("a page doesn't keep the margin") }
    pages.push(page)
    start = page.end
  }

  pages
}
