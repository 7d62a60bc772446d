// Draws one page of the map.
import markup
import ./atlas { Atlas }
import ./distance_marks
import ./footer
import ./grid
import ./labels { Board }
import ./match_lines
import ./names
import ./route { kilometers }
import ./svg

// `at` is the page's index, which is one less than its number.
pub fn draw(atlas: Atlas, at: Int) -> Text {
  page = atlas.book.pages[at]
  scene = atlas.terrain.seen_from(page.view)
  stretch =
    atlas.survey.route.stretch(page.start, page.end).map(ground => page.view.to_paper(ground))

  var layers: List<Html> = [svg.lines("highlight", [stretch])]
  layers.append(scene.draw_features())
  layers.push(grid.draw_lines(atlas.layout.paper))
  layers.push(svg.lines("route", scene.route))
  layers.push(svg.lines("stretch", [stretch]))

  var board = Board(atlas.layout.paper)
  names.mark_scene(edit board, scene)
  layers.append(match_lines.draw(edit board, atlas.survey.route, atlas.book, at + 1))
  marks =
    distance_marks.between(atlas.survey.route, page.start, page.end, page.view, atlas.layout.scale)
  layers.append(distance_marks.draw(edit board, marks))
  layers.append(names.draw(edit board, scene))

  atlas.sheet(
    "Page {at + 1} of {atlas.book.pages.size}",
    "km {kilometers(page.start)} to {kilometers(page.end)}",
    [
      svg.framed(atlas.layout.paper, layers),
      grid.draw_names(atlas.layout.paper),
      footer.draw(atlas.layout.paper, atlas.layout.scale, page.view.turn, legend()),
    ],
  )
}

fn legend() -> List<footer.Symbol> {
  line = footer.sample_line()
  [
    footer.Symbol {
      name: "This page’s route",
      sample: "{svg.lines("highlight", line)}{svg.lines("stretch", line)}",
    },
    footer.Symbol { name: "Match line", sample: svg.lines("match", line) },
  ]
}
