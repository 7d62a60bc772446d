// Draws the whole route on one sheet, with north up and the outline of each page.
import markup
import ./atlas { Atlas }
import ./distance_marks { Mark }
import ./footer
import ./labels { Board, Pose }
import ./names
import ./plane { Bounds, Point, point }
import ./route { kilometers }
import ./svg
import ./view { Turn, View }

// This much paper is left between the pages' outlines and the frame, in millimeters.
const padding = 5.0

pub fn draw(atlas: Atlas) -> Text {
  paper = atlas.layout.paper
  extent = Bounds.around(atlas.book.pages.flat_map(page => page.view.ground_corners()))
  scale = scale_to_fit(extent.high - extent.low, paper.frame().high - point(padding, padding) * 2.0)
  upright = View(extent.center(), Turn(0), 1000.0 / F64(scale), paper.frame())
  scene = atlas.terrain.seen_from(upright)
  outlines = atlas.book.pages.map(page => {
    page.view.ground_corners().map(ground => upright.to_paper(ground))
  })

  var layers = outlines.map(outline => svg.area("page-outline", [outline]))
  layers.append(scene.draw_features())
  layers.push(svg.lines("whole-route", scene.route))

  var board = Board(paper)
  names.mark_scene(edit board, scene)
  layers.append(draw_page_numbers(edit board, outlines))
  layers.append(draw_ends(edit board, atlas, upright))
  layers.append(names.draw(edit board, scene))

  pages = atlas.book.pages.size.with_noun("page", "pages")
  length = kilometers(atlas.survey.route.length())
  atlas.sheet(
    "Overview",
    "{length} km on {pages} at 1:{atlas.layout.scale.with_commas()}, with a margin of {atlas.layout.margin} m",
    [svg.framed(paper, layers), footer.draw(paper, scale, upright.turn, legend())],
  )
}

// Returns the N of 1:N at which `meters` fits in `millimeters`, rounded up to two figures.
fn scale_to_fit(meters: Point, millimeters: Point) -> Int {
  exact = 1000.0 * max(meters.x / millimeters.x, meters.y / millimeters.y)
  scale = exact.ceil().to_int() else panic("coordinates and scales are limited")
  var step = 1
  while step * 100 <= scale { step *= 10 }
  scale.round_up(step)
}

// A number goes near the middle of its outline. If pages are too small for all of their numbers,
// some are skipped, and the reader counts along.
fn draw_page_numbers(edit board: Board, outlines: [List<Point>]) -> List<Html> {
  var drawn = List<Html>()
  for at, outline in outlines {
    center = outline[0].toward(outline[2], 0.5)
    height = outline[1].distance_to(outline[2])
    font_size = (height / 5.0).clamp(2.6, 6.0)
    words = "{at + 1}"
    size = labels.size_of(words, font_size)
    poses = [Pose { center }] + labels.around(center, size, height / 10.0)
    pose = board.reserve(size, poses) else continue
    drawn.push(pose.place(labels.centered("page-number halo bold", words, font_size)))
  }

  drawn
}

fn draw_ends(edit board: Board, atlas: Atlas, upright: View) -> List<Html> {
  course = atlas.survey.route
  distance_marks.draw(edit board, [
    Mark { place: upright.to_paper(course.point_at(0)), words: "Start" },
    Mark { place: upright.to_paper(course.point_at(course.length())), words: "End" },
  ])
}

fn legend() -> List<footer.Symbol> {
  outline: List<Point> = [point(-3, -1.8), point(3, -1.8), point(3, 1.8), point(-3, 1.8)]
  [
    footer.Symbol { name: "Route", sample: svg.lines("whole-route", footer.sample_line()) },
    footer.Symbol { name: "Page and its number", sample: svg.area("page-outline", [outline]) },
  ]
}

test "the overview's scale is a round number at which everything fits" {
  expect scale_to_fit(point(30_000, 1000), point(263, 156)) == 120_000
  expect scale_to_fit(point(1000, 15_600), point(263, 156)) == 100_000
}
