// The terms that the planner's claims use, and a slow model of it. None of this is ever run.
part of book

// The pages follow each other along this line, from its start to `end`.
spec fn covers(pages: [Page], line: Int, end: Distance) -> Bool {
  pages.size > 0
    and pages[0].start == 0
    and pages[pages.size - 1].end == end
    and every page in pages { page.line == line and 0 <= page.start < page.end <= end }
    and every at in 1..pages.size { pages[at].start == pages[at - 1].end }
}

// The page has the margin, the scale and the frame. It depends on nothing but its line and start,
// so neither the limit nor any other line has a say in it.
spec fn is_sound(route: Route, layout: Layout, page: Page) -> Bool {
  start = Station { line: page.line, distance: page.start }
  stretch_has_margin(route, layout, page)
    and follows(page, layout)
    and identical(page, longest_page(route, layout, start))
}

// Each distance on this line before `end` is in some page's own stretch.
spec fn has_all_of(pages: [Page], line: Int, end: Distance) -> Bool {
  every distance in 0..end {
    any page in pages { page.line == line and page.start <= distance < page.end }
  }
}

// The line fits on the page that it shares, or else its own pages have all of it.
spec fn shows_all_of(book: Book, line: Int, route: Route, layout: Layout) -> Bool {
  if not (0 <= line < book.hosts.size) { return false }
  if book.hosts[line] is some(number) {
    fits(route, layout, book.pages[number - 1].view)
  } else {
    has_all_of(book.pages, line, route.length())
  }
}

// The pages that a line has from `start` on, if there's no limit.
spec fn pages_from(route: Route, layout: Layout, start: Station) -> [Page] {
  decreases max(route.length() - start.distance, 0)

  if not (0 <= start.distance < route.length()) { return [] }
  page = longest_page(route, layout, start)
  if page.end <= start.distance { return [page] }
  [page] + pages_from(route, layout, Station { line: start.line, distance: page.end })
}

// The pages of the first `count` lines, if there's no limit and none of them shares.
spec fn all_pages(lines: [Line], layout: Layout, count: Int) -> [Page] {
  if not (1 <= count <= lines.size <= Int.max_value()) { return [] }
  start = Station { line: count - 1, distance: 0 }
  all_pages(lines, layout, count - 1) + pages_from(lines[count - 1].route, layout, start)
}

// A Book, as the claims work it out.
spec data Draft { pages: [Page], hosts: [Int?] }

// The book of the first `count` lines, if there's no limit.
spec fn unlimited(lines: [Line], layout: Layout, sharing: Sharing, count: Int) -> Draft {
  if not (1 <= count <= lines.size <= Int.max_value()) { return Draft { pages: [], hosts: [] } }
  earlier = unlimited(lines, layout, sharing, count - 1)
  (route, start) = (lines[count - 1].route, Station { line: count - 1, distance: 0 })
  host = host_for(earlier, route, layout, sharing, count - 1)
  Draft {
    pages: if host is none {
      earlier.pages + pages_from(route, layout, start)
    } else {
      earlier.pages
    },
    hosts: earlier.hosts + [host],
  }
}

// The page that this line joins at km 0, if all of it has the margin there.
spec fn host_for(
  earlier: Draft,
  route: Route,
  layout: Layout,
  sharing: Sharing,
  line: Int,
) -> Int? {
  :on(junctions) = sharing else return none
  start = try junctions.first_where(junction => junction.branch == Station { line, distance: 0 })
  joined = start.joined
  if not (0 <= joined.line < earlier.hosts.size) { return none }
  own = earlier.pages.find_last_where(
    page => page.line == joined.line and page.start <= joined.distance
  )
  number = earlier.hosts[joined.line] else ((try own) + 1)
  if not (1 <= number <= earlier.pages.size) { return none }
  if fits(route, layout, earlier.pages[number - 1].view) { number } else { none }
}

// More lines never need fewer pages, so a refusal partway is right for the whole book.
proof fn only_grows(lines: [Line], layout: Layout, sharing: Sharing, fewer: Int, more: Int) {
  require 0 <= fewer <= more <= lines.size <= Int.max_value()

  claim unlimited(lines, layout, sharing, fewer).pages.size
    <= unlimited(lines, layout, sharing, more).pages.size

  if fewer < more { only_grows(lines, layout, sharing, fewer, more - 1) }
}

// All that sharing can do to a book is to leave out some of its pages.
proof fn only_drops_pages(lines: [Line], layout: Layout, sharing: Sharing, count: Int) {
  spec draft = unlimited(lines, layout, sharing, count)
  spec unshared = all_pages(lines, layout, count)

  claim draft.pages.size <= unshared.size
  claim every page in draft.pages {
    any other in unshared { identical(page, other) }
  }

  claim if sharing is :off {
    identical(draft.pages, unshared) and every host in draft.hosts { host is none }
  }

  if count > 0 { only_drops_pages(lines, layout, sharing, count - 1) }
}
