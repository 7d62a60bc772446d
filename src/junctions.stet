// Finds the two pages that each junction links.
import ./book { Book }
import ./network { Junction, Network }

// These are the numbers of the pages whose own stretches hold the junction's two stations.
pub data Link { junction: Junction, branch_page: Int, joined_page: Int }

pub fn link(lines: Network, planned: Book) -> List<Link> {
  proved require book.finishes(planned, lines.lines)

  claim result.size == lines.junctions.size
  claim every at in 0..result.size {
    Link { junction, branch_page, joined_page } = result[at]
    identical(junction, lines.junctions[at])
      and book.holds(planned, branch_page, junction.branch)
      and book.holds(planned, joined_page, junction.joined)
  }

  lines.junctions.map(junction => Link {
    junction,
    branch_page: planned.page_holding(lines.lines, junction.branch),
    joined_page: planned.page_holding(lines.lines, junction.joined),
  })
}

pub fn Link.text(self, lines: Network) -> Text {
  "{lines.describe(@junction.branch)} on page {@branch_page} "
    + "joins {lines.describe(@junction.joined)} on page {@joined_page}"
}
