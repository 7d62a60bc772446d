// Draws one page of the map.
import markup
import ./atlas { Atlas }
import ./board { Board }
import ./book { Page }
import ./distance_marks { Mark }
import ./feature_names
import ./footer
import ./grid
import ./junction_tags { ShownJunction }
import ./junctions
import ./labels { Label }
import ./match_lines
import ./plane { Point, point }
import ./route { kilometers }
import ./sites { ShownSite }
import ./survey { Kind }
import ./svg
import ./terrain { Scene }

// `unnamed_sites` counts the sites that are indexed on this page, but had no room for a name.
pub data Drawing { file: Text, unnamed_sites: Int }

// The tags of the page with this number don't all fit on it.
pub data Crowded { page: Int }

// Finds out before anything is saved whether each page can be drawn. Only tags can fail to fit, and
// only on a page that has junctions.
pub fn check_room(atlas: Atlas) {
  for page_number in 1..=atlas.book.pages.size {
    if junctions.on_page(atlas.links, page_number).is_empty() { continue }
    contents = Contents.of(atlas, page_number)
    var board = contents.board(atlas)
    if contents.draw_tags(edit board, atlas) is none { fail Crowded { page: page_number } }
  }
}

// The atlas has to have passed `check_room`.
pub fn draw(atlas: Atlas, page_number: Int) -> Drawing {
  page = atlas.book.pages[page_number - 1]
  contents = Contents.of(atlas, page_number)

  // The writing takes its room with the most important first.
  var board = contents.board(atlas)
  tags = contents.draw_tags(edit board, atlas) else panic("the page has room for its tags")
  mark_names = distance_marks.draw_labels(edit board, contents.marks)
  (site_names, unnamed_sites) = sites.draw_names(edit board, contents.sites)
  written = mark_names + site_names + feature_names.draw(edit board, contents.scene)

  paper = atlas.layout.paper
  file = atlas.sheet(
    "Page {page_number} of {atlas.book.pages.size}",
    "km {kilometers(page.start)} to {kilometers(page.end)}",
    [
      svg.framed(paper, contents.lower_layers(atlas, tags), contents.upper_layers(tags, written)),
      grid.draw_names(paper),
      footer.draw(paper, atlas.layout.scale, page.view.turn, legend(atlas)),
    ],
    branch: atlas.survey.network.lines[page.line].name,
  )

  Drawing { file, unnamed_sites }
}

// What a page shows, on paper, before any writing has its place. `sharing` has the indexes of the
// lines that share it.
data Contents {
  page_number: Int,
  sharing: List<Int>,
  scene: Scene,
  sites: List<ShownSite>,
  marks: List<Mark>,
  junctions: List<ShownJunction>,
}

fn Contents.of(atlas: Atlas, page_number: Int) -> Contents {
  Page { line, start, end, view } = atlas.book.pages[page_number - 1]
  (lines, scale) = (atlas.survey.network.lines[..], atlas.layout.scale)
  sharing = atlas.book.sharing(page_number)
  marks = distance_marks.between(lines[line].route, start, end, view, scale)
    + sharing.flat_map(branch => distance_marks.after_start(lines[branch].route, view, scale))

  Contents {
    page_number,
    sharing,
    scene: atlas.terrain.seen_from(view),
    sites: sites.on_page(atlas.entries, view, page_number),
    marks,
    junctions: junction_tags.on_page(atlas, page_number),
  }
}

// The lines and dots can't move, so they're on the board before anything looks for room.
fn Contents.board(self, atlas: Atlas) -> Board {
  var board = Board(atlas.layout.paper)
  board.mark_scene(@scene)
  for site in @sites { board.add_dot(site.dot()) }
  for mark in @marks { board.add_dot(mark.dot()) }
  for junction in @junctions { board.add_dot(junction.dot) }
  board
}

data Tags { handovers: List<match_lines.Drawn>, joins: List<junction_tags.Drawn> }

// Tags get their room before any label, so the labels have no say in whether they fit. Returns none
// if they don't.
fn Contents.draw_tags(self, edit board: Board, atlas: Atlas) -> Tags? {
  course = atlas.survey.network.lines[atlas.book.pages[@page_number - 1].line].route
  handovers = try match_lines.draw(edit board, course, atlas.book, @page_number)
  Tags { handovers, joins: try junction_tags.draw(edit board, @junctions) }
}

// These are cut to the frame. The page's stretch comes last, so that it shows through a tag.
fn Contents.lower_layers(self, atlas: Atlas, tags: Tags) -> List<Html> {
  Page { line, start, end, view } = atlas.book.pages[@page_number - 1]
  lines = atlas.survey.network.lines
  var on_ground: List<List<Point>> = [lines[line].route.stretch(start, end)]
  for branch in @sharing { on_ground.push(lines[branch].route.points) }
  stretches = on_ground.map(stretch => stretch.map(ground => view.to_paper(ground)))

  var layers = @scene.draw_features(Kind.all)
  layers.push(svg.lines("highlight", stretches))
  layers.push(grid.draw_lines(atlas.layout.paper))
  layers.push(svg.lines("branch", @scene.branches))
  layers.push(svg.lines("route", @scene.route))
  layers.append(tags.joins.map(join => join.under))
  layers.append(tags.handovers.map(handover => handover.tag))
  layers.push(svg.lines("stretch", stretches))
  layers
}

// A junction's dot is the largest, so it still shows around any other that's painted on it.
fn Contents.upper_layers(self, tags: Tags, written: [Label]) -> List<Html> {
  var layers = written.map(label => label.leader)
  layers.append(@junctions.map(junction => junction.dot.draw()))
  layers.append(tags.handovers.map(handover => handover.line))
  layers.append(@marks.map(mark => mark.dot().draw()))
  layers.append(written.map(label => label.words))
  layers.append(@sites.map(site => sites.symbol(site.name, site.place)))
  layers.append(tags.handovers.map(handover => handover.words))
  layers.append(tags.joins.map(join => join.words))
  layers
}

fn legend(atlas: Atlas) -> List<footer.Symbol> {
  line = footer.sample_line()
  var symbols: List<footer.Symbol> = [
    footer.Symbol {
      name: "This page’s route",
      sample: "{svg.lines("highlight", line)}{svg.lines("stretch", line)}",
    },
    footer.Symbol { name: "Match line", sample: svg.lines("match", line) },
    footer.Symbol { name: "Site", sample: sites.symbol("Site", point(0, 0)) },
  ]

  if atlas.has_branches() {
    symbols.append([footer.branch_symbol(), junction_tags.symbol()])
  }

  symbols
}
