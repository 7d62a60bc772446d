// Draws one page of the map.
import markup
import ./atlas { Atlas }
import ./board { Board }
import ./distance_marks
import ./feature_names
import ./footer
import ./grid
import ./junction_tags
import ./junctions
import ./match_lines
import ./plane { Point, point }
import ./route { kilometers }
import ./sites
import ./survey { Kind }
import ./svg
import ./terrain { Scene }

// `unnamed_sites` counts the sites that are indexed on this page, but had no room for a name.
pub data Drawing { file: Text, unnamed_sites: Int }

// The tags of the page with this number don't all fit on it.
pub data Crowded { page: Int }

// Finds out before anything is saved whether each page can be drawn. One with no junctions always
// can.
pub fn check_room(atlas: Atlas) {
  for at, page in atlas.book.pages {
    if junctions.on_page(atlas.links, at + 1).is_empty() { continue }
    _ = draw_labeled(atlas, at + 1, atlas.terrain.seen_from(page.view)) catch _ {
      fail Crowded { page: at + 1 }
    }
  }
}

// The atlas has to have passed `check_room`.
pub fn draw(atlas: Atlas, page_number: Int) -> Drawing {
  page = atlas.book.pages[page_number - 1]
  paper = atlas.layout.paper
  line = atlas.survey.network.lines[page.line]
  scene = atlas.terrain.seen_from(page.view)
  var on_ground: List<List<Point>> = [line.route.stretch(page.start, page.end)]
  for branch in atlas.book.sharing(page_number) {
    on_ground.push(atlas.survey.network.lines[branch].route.points)
  }

  stretches = on_ground.map(stretch => stretch.map(ground => page.view.to_paper(ground)))

  Labeled { tags, rest, unnamed_sites } = draw_labeled(atlas, page_number, scene) catch _ {
    panic("the page has room for its tags")
  }

  var layers = scene.draw_features(Kind.all)
  layers.push(svg.lines("highlight", stretches))
  layers.push(grid.draw_lines(paper))
  layers.push(svg.lines("branch", scene.branches))
  layers.push(svg.lines("route", scene.route))
  layers.append(tags)
  layers.push(svg.lines("stretch", stretches))

  file = atlas.sheet(
    "Page {page_number} of {atlas.book.pages.size}",
    "km {kilometers(page.start)} to {kilometers(page.end)}",
    [
      svg.framed(paper, layers, rest),
      grid.draw_names(paper),
      footer.draw(paper, atlas.layout.scale, page.view.turn, legend(atlas)),
    ],
    branch: line.name,
  )

  Drawing { file, unnamed_sites }
}

// The `tags` go under the page's stretch, and the `rest` goes over it.
data Labeled { tags: List<Html>, rest: List<Html>, unnamed_sites: Int }

// Draws all that competes for room, with the most important first.
fn draw_labeled(atlas: Atlas, page_number: Int, scene: Scene) -> Labeled {
  page = atlas.book.pages[page_number - 1]
  course = atlas.survey.network.lines[page.line].route
  shown = sites.on_page(atlas.entries, page.view, page_number)
  var marks = distance_marks.between(course, page.start, page.end, page.view, atlas.layout.scale)
  for line in atlas.book.sharing(page_number) {
    branch = atlas.survey.network.lines[line].route
    marks.append(distance_marks.after_start(branch, page.view, atlas.layout.scale))
  }

  // The lines and dots can't move, so they're on the board before anything looks for room.
  var board = Board(atlas.layout.paper)
  board.mark_scene(scene)
  for site in shown { board.add_dot(site.dot()) }
  for mark in marks { board.add_dot(mark.dot()) }
  for dot in junction_tags.dots_on(atlas, page_number) { board.add_dot(dot) }

  handovers = match_lines.draw(edit board, course, atlas.book, page_number)
  joins = junction_tags.draw(edit board, atlas, page_number)
  mark_names = distance_marks.draw_labels(edit board, marks)
  (site_names, unnamed_sites) = sites.draw_names(edit board, shown)
  written = mark_names + site_names + feature_names.draw(edit board, scene)

  // A junction's dot is the largest, so it still shows around any other that's painted on it.
  var drawn = written.map(label => label.leader) + joins.dots
  drawn.append(handovers.map(handover => handover.line))
  drawn.append(marks.map(mark => mark.dot().draw()))
  drawn.append(written.map(label => label.words))
  drawn.append(shown.map(site => sites.symbol(site.name, site.place)))
  drawn.append(handovers.map(handover => handover.words))
  drawn.extend(joins.words)
  tags = joins.under + handovers.map(handover => handover.tag)
  Labeled { tags, rest: drawn, unnamed_sites }
}

fn legend(atlas: Atlas) -> List<footer.Symbol> {
  line = footer.sample_line()
  var symbols: List<footer.Symbol> = [
    footer.Symbol {
      name: "This page’s route",
      sample: "{svg.lines("highlight", line)}{svg.lines("stretch", line)}",
    },
    footer.Symbol { name: "Match line", sample: svg.lines("match", line) },
    footer.Symbol { name: "Site", sample: sites.symbol("Site", point(0, 0)) },
  ]

  if atlas.has_branches() {
    symbols.append([footer.branch_symbol(), junction_tags.symbol()])
  }

  symbols
}
