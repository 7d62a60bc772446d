// Draws the route and its branches on one sheet, with north up and the outline of each page.
import ./atlas { Atlas }
import ./board { Board }
import ./distance_marks { Mark }
import ./dots { Dot }
import ./feature_names
import ./footer
import ./labels { Caption, Label }
import ./plane { Bounds, Point, point }
import ./pose { Pose }
import ./route { kilometers }
import ./survey { Kind }
import ./svg
import ./view { Turn, View }

// This much paper is left between the pages' outlines and the frame, in millimeters.
const padding = 5.0

// An outline that's lower than this has its number beside it, and a dot to show which it is.
const min_numbered_height = 8.0

// `unnamed_branches` counts those that had no room for a name.
pub data Drawing { file: Text, unnamed_branches: Int }

pub fn draw(atlas: Atlas) -> Drawing {
  paper = atlas.layout.paper
  extent = Bounds.around(atlas.book.pages.flat_map(page => page.view.ground_corners()))
  scale = scale_to_fit(extent.high - extent.low, paper.frame().high - point(padding, padding) * 2.0)
  upright = View(extent.center(), Turn(0), 1000.0 / F64(scale), paper.frame())
  scene = atlas.terrain.seen_from(upright)
  outlines = atlas.book.pages.map(page => {
    page.view.ground_corners().map(ground => upright.to_paper(ground))
  })

  // Water is solid, so it goes under the outlines.
  var layers = scene.draw_features([:water])
  layers.append(outlines.map(outline => svg.area("page-outline", [outline])))
  layers.append(scene.draw_features(Kind.all.filter(kind => kind is not :water)))
  layers.push(svg.lines("branch", scene.branches))
  layers.push(svg.lines("whole-route", scene.route))

  var board = Board(paper)
  board.mark_scene(scene)
  numbering = Numbering.of(outlines)
  ends = end_marks(atlas, upright)
  all_dots = numbering.dots() + ends.map(end => end.dot())
  for dot in all_dots { board.add_dot(dot) }

  var written = numbering.draw(edit board)
  written.append(distance_marks.draw_labels(edit board, ends))
  branch_names = name_branches(edit board, atlas, upright)
  written.extend(branch_names)
  written.append(feature_names.draw(edit board, scene))

  layers.append(written.map(label => label.leader))
  labeled = all_dots.map(dot => dot.draw()) + written.map(label => label.words)

  pages = atlas.book.pages.size.with_noun("page", "pages")
  file = atlas.sheet(
    "Overview",
    "{describe_length(atlas)} on {pages} at 1:{atlas.layout.scale.with_commas()}, with a margin of {atlas.layout.margin} m",
    [svg.framed(paper, layers, labeled), footer.draw(paper, scale, upright.turn, legend(atlas))],
  )

  Drawing { file, unnamed_branches: atlas.survey.network.branches().size - branch_names.size }
}

fn describe_length(atlas: Atlas) -> Text {
  network = atlas.survey.network
  length = "{kilometers(network.route().length())} km"
  if not atlas.has_branches() { return length }
  "{length} and {kilometers(network.branches().sum(line => line.route.length()))} km of branches"
}

fn name_branches(edit board: Board, atlas: Atlas, upright: View) -> List<Label> {
  var drawn = List<Label>()
  for branch in atlas.survey.network.branches() {
    name = branch.name else panic("a branch has a name")
    line = branch.route.points.map(ground => upright.to_paper(ground))
    middle = upright.to_paper(branch.route.point_at(branch.route.length() / 2))
    if feature_names.draw_branch(edit board, name, line, middle) is some(label) {
      drawn.push(label)
    }
  }

  drawn
}

// Returns the N of 1:N at which `meters` fits in `millimeters`, rounded up to two figures.
fn scale_to_fit(meters: Point, millimeters: Point) -> Int {
  exact = 1000.0 * max(meters.x / millimeters.x, meters.y / millimeters.y)
  scale = exact.ceil().to_int() else panic("coordinates and scales are limited")
  var step = 1
  while step * 100 <= scale { step *= 10 }
  scale.round_up(step)
}

// The `height` of the outlines, and the number and middle of each one that's numbered.
data Numbering { height: F64, pages: List<(Int, Point)> }

fn Numbering.of(outlines: [List<Point>]) -> Numbering {
  height = outlines[0][1].distance_to(outlines[0][2])
  step = numbering_step(height)
  var pages = List<(Int, Point)>()
  for number in step..=outlines.size by step {
    outline = outlines[number - 1]
    pages.push((number, outline[0].toward(outline[2], 0.5)))
  }

  Numbering { height, pages }
}

fn Numbering.has_dots(self) -> Bool { @height < min_numbered_height }

fn Numbering.dots(self) -> List<Dot> {
  if @has_dots() { @pages.map(((_, place)) => Dot { kind: :page, place }) } else { [] }
}

fn Numbering.draw(self, edit board: Board) -> List<Label> {
  @pages.filter_map(((number, center)) => @draw_number(edit board, number, center))
}

fn Numbering.draw_number(self, edit board: Board, number: Int, center: Point) -> Label? {
  font_size = (@height / 5.0).clamp(2.6, 6.0)
  caption = Caption { class: "page-number halo bold", words: "{number}", font_size }
  if @has_dots() {
    return caption.draw_by(edit board, Dot { kind: :page, place: center }, gap: 1.8)
  }

  poses = [Pose { center }] + Pose.around(center, caption.size(), @height / 10.0)
  caption.draw_centered(edit board, poses)
    else caption.draw_anywhere(edit board, center, (_, _) => 0)
}

// If the outlines are tiny, only every second, fifth or tenth page is numbered, and so on, which
// puts about a centimeter between numbers.
fn numbering_step(outline_height: F64) -> Int {
  footer.round_length(max(12.0 / outline_height, 1.0))
}

fn end_marks(atlas: Atlas, upright: View) -> List<Mark> {
  course = atlas.survey.network.route()
  [
    Mark { place: upright.to_paper(course.point_at(0)), words: "Start" },
    Mark { place: upright.to_paper(course.point_at(course.length())), words: "End" },
  ]
}

fn legend(atlas: Atlas) -> List<footer.Symbol> {
  outline: List<Point> = [point(-3, -1.8), point(3, -1.8), point(3, 1.8), point(-3, 1.8)]
  var symbols: List<footer.Symbol> = [
    footer.Symbol { name: "Route", sample: svg.lines("whole-route", footer.sample_line()) },
    footer.Symbol { name: "Page and its number", sample: svg.area("page-outline", [outline]) },
  ]

  if atlas.has_branches() { symbols.push(footer.branch_symbol()) }
  symbols
}

test "the overview's scale is a round number at which everything fits" {
  expect scale_to_fit(point(30_000, 1000), point(263, 156)) == 120_000
  expect scale_to_fit(point(1000, 15_600), point(263, 156)) == 100_000
}

test "a long book's overview numbers fewer of its pages" {
  expect [30.0, 7.0, 5.0, 2.0, 0.4].map(height => numbering_step(height)) == [1, 1, 2, 5, 20]
}
