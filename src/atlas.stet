// All that the sheets are drawn from, and the heading that they share.
import markup
import ./book { Book, PageLimit, Sharing }
import ./index { Entry }
import ./junctions { Link }
import ./layout { Layout }
import ./plane { point }
import ./survey { Survey }
import ./svg
import ./terrain { Terrain }

// These are the styles of branches and junctions, so only a book with branches includes them.
const branch_style: Html = embed "branch_style.html"

pub data Atlas {
  survey: Survey,
  layout: Layout,
  book: Book,
  links: List<Link>,
  terrain: Terrain,
  entries: List<Entry>,
}

pub fn Atlas.new(
  take survey: Survey,
  layout: Layout,
  max_pages: PageLimit,
  share_pages: Bool,
) -> Atlas {
  claim if succeeds { result.book.pages.size <= max_pages }
  claim if succeeds and not share_pages {
    every host in result.book.hosts { host is none }
  }

  sharing: Sharing = if share_pages { :on(survey.network.junctions) } else { :off }
  planned = book.plan(survey.network.lines, layout, max_pages, sharing)
  entries = index.build(survey.network.lines, planned, survey.sites)
  links = junctions.link(survey.network, planned)
  Atlas { book: planned, links, terrain: Terrain(survey), entries, survey, layout }
}

pub fn Atlas.has_branches(self) -> Bool { not @survey.network.branches().is_empty() }

// Returns a whole SVG file. `name` says which sheet it is, as in "Page 2 of 6". A `branch`'s name
// takes the place of the book's title.
pub fn Atlas.sheet(self, name: Str, subtitle: Str, content: [Html], branch: Text? = none) -> Text {
  title = branch else @survey.name else "Map book"
  width = F64(@layout.paper.map_width())
  title_size = min(5.0, (width - svg.text_width(name, 6.0)) / svg.text_width(title, 1.1))
  var heading: List<Html> = [
    svg.text("bold", title, point(0, -10), title_size),
    svg.text("quiet", subtitle, point(0, -5.8), 2.8),
    svg.text("bold", name, point(width, -10), 5, :end),
  ]

  if @has_branches() { heading.push(branch_style) }
  svg.sheet(@layout.paper, "{title}: {name}", heading + content)
}
