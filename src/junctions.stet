// Finds the two pages that each junction links, and the tag that each of them gets. Where a branch
// shares a page, they may be the same one.
import ./book { Book }
import ./network { Junction, Network }
import ./plane { Point }

// These are the numbers of the pages that hold the junction's two stations.
pub data Link { junction: Junction, branch_page: Int, joined_page: Int }

pub fn link(lines: Network, planned: Book) -> List<Link> {
  proved require book.finishes(planned, lines.lines)

  claim result.size == lines.junctions.size
  claim every at in 0..result.size {
    Link { junction, branch_page, joined_page } = result[at]
    identical(junction, lines.junctions[at])
      and book.holds(planned, branch_page, junction.branch)
      and book.holds(planned, joined_page, junction.joined)
  }

  lines.junctions.map(junction => Link {
    junction,
    branch_page: planned.page_holding(lines.lines, junction.branch),
    joined_page: planned.page_holding(lines.lines, junction.joined),
  })
}

pub fn Link.text(self, lines: Network) -> Text {
  "{lines.describe(@junction.branch)} on page {@branch_page} "
    + "joins {lines.describe(@junction.joined)} on page {@joined_page}"
}

// A tag says that at this `place` on the ground, the `line` with this index goes on to `page`.
pub data Tag { place: Point, line: Int, page: Int }

// The tag is the one that this link puts on the page with this number. If both lines are there, it
// names the branch.
spec fn is_tag_of(tag: Tag, link: Link, page_number: Int) -> Bool {
  Link { junction, branch_page, joined_page } = link
  identical(tag.place, junction.place)
    and ((page_number == branch_page
        and page_number != joined_page
        and tag.line == junction.joined.line
        and tag.page == joined_page)
      or (page_number == joined_page
        and tag.line == junction.branch.line
        and tag.page == branch_page))
}

pub fn on_page(links: [Link], page_number: Int) -> List<Tag> {
  claim every tag in result {
    any link in links { is_tag_of(tag, link, page_number) }
  }

  claim every link in links {
    if link.branch_page == page_number or link.joined_page == page_number {
      any tag in result { is_tag_of(tag, link, page_number) }
    }
  }

  // No junction has two tags on a page.
  claim result.size
    == links.count(link => link.branch_page == page_number or link.joined_page == page_number)

  var tags = List<Tag>()
  for link in links {
    Junction { branch, joined, place } = link.junction
    if link.joined_page == page_number {
      tags.push(Tag { place, line: branch.line, page: link.branch_page })
    } else if link.branch_page == page_number {
      tags.push(Tag { place, line: joined.line, page: link.joined_page })
    }
  }

  tags
}

// If one page's tag names another, that page names it back, at the same place on the ground.
pub proof fn is_named_back(links: [Link], first: Int, second: Int) {
  claim every tag in on_page(links, first) {
    if tag.page == second {
      any back in on_page(links, second) { back.page == first and identical(back.place, tag.place) }
    }
  }
}
