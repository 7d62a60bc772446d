// Draws one page of the map.
import markup
import ./atlas { Atlas }
import ./distance_marks
import ./footer
import ./grid
import ./labels { Board }
import ./match_lines
import ./names
import ./plane { point }
import ./route { kilometers }
import ./sites
import ./survey { Kind }
import ./svg
import ./terrain { Scene }

// `unnamed_sites` counts the sites that are indexed on this page, but had no room for a name.
pub data Drawing { file: Text, unnamed_sites: Int }

pub fn draw(atlas: Atlas, page_number: Int) -> Drawing {
  page = atlas.book.pages[page_number - 1]
  paper = atlas.layout.paper
  line = atlas.survey.network.lines[page.line]
  scene = atlas.terrain.seen_from(page.view)
  stretch = line.route.stretch(page.start, page.end).map(ground => page.view.to_paper(ground))

  Labeled { tags, rest, unnamed_sites } = draw_labeled(atlas, page_number, scene)
  var layers = scene.draw_features(Kind.all)
  layers.push(svg.lines("highlight", [stretch]))
  layers.push(grid.draw_lines(paper))
  layers.push(svg.lines("branch", scene.branches))
  layers.push(svg.lines("route", scene.route))
  layers.append(tags)
  layers.push(svg.lines("stretch", [stretch]))

  file = atlas.sheet(
    "Page {page_number} of {atlas.book.pages.size}",
    "km {kilometers(page.start)} to {kilometers(page.end)}",
    [
      svg.framed(paper, layers, rest),
      grid.draw_names(paper),
      footer.draw(paper, atlas.layout.scale, page.view.turn, legend(atlas)),
    ],
    branch: line.name,
  )

  Drawing { file, unnamed_sites }
}

// The match lines' `tags` go under the page's stretch, and the `rest` goes over it.
data Labeled { tags: List<Html>, rest: List<Html>, unnamed_sites: Int }

// Draws all that competes for room, with the most important first.
fn draw_labeled(atlas: Atlas, page_number: Int, scene: Scene) -> Labeled {
  page = atlas.book.pages[page_number - 1]
  course = atlas.survey.network.lines[page.line].route
  dots = sites.on_page(atlas.entries, page.view, page_number)
  marks = distance_marks.between(course, page.start, page.end, page.view, atlas.layout.scale)

  // A match line's tag has to go somewhere, so only it may share its room with a dot.
  var board = Board(atlas.layout.paper)
  names.mark_scene(edit board, scene)
  sites.mark(edit board, dots, :symbol)
  for mark in marks { board.mark_symbol(mark.place, :symbol) }
  handovers = match_lines.draw(edit board, course, atlas.book, page_number)
  sites.mark(edit board, dots, :taken)

  var drawn = handovers.map(handover => handover.line)
  drawn.append(distance_marks.draw(edit board, marks))
  (drawn_sites, unnamed_sites) = sites.draw(edit board, dots)
  drawn.append(drawn_sites)
  drawn.append(names.draw(edit board, scene))
  drawn.append(handovers.map(handover => handover.words))
  Labeled { tags: handovers.map(handover => handover.tag), rest: drawn, unnamed_sites }
}

fn legend(atlas: Atlas) -> List<footer.Symbol> {
  line = footer.sample_line()
  var symbols: List<footer.Symbol> = [
    footer.Symbol {
      name: "This page’s route",
      sample: "{svg.lines("highlight", line)}{svg.lines("stretch", line)}",
    },
    footer.Symbol { name: "Match line", sample: svg.lines("match", line) },
    footer.Symbol { name: "Site", sample: sites.symbol("Site", point(0, 0)) },
  ]

  if atlas.has_branches() { symbols.push(footer.branch_symbol()) }
  symbols
}
