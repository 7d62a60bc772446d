// Reads a finished book as a ranger would, from its printed sheets alone, and checks it against the
// ground. It uses none of the program's code.
import vectors { vec2 }
import ./geometry {
  Place, distance_to_line, encloses, is_on, length_of, line_tolerance, places_along, tolerance,
  walk,
}
import ./index_reading { Entry, read_index }
import ./placed_sheet { Branch, Sheet, rounding }
import ./printer { Figure, Printout, number_in, of_class, only, saying }
import ./reading { is_beside }

// What was surveyed besides the route and the sites. Each lake is its shore, and then its islands.
pub data Terrain {
  tracks: List<List<Place>>,
  boundaries: List<List<Place>>,
  streams: List<List<Place>>,
  lakes: List<List<List<Place>>>,
  branches: List<Branch> = [],
}

// The sheet shows water just where there is some. That's tried all over it, and beside each shore.
fn Sheet.check_lakes(self, surveyed: [List<List<Place>>]) {
  drawn = of_class(@map, "lake")
  lakes = surveyed.map(rings => @lines_on_paper(rings))
  shores = lakes.flat_map(rings => rings)
  var places = shores.flat_map(shore => shore.flat_map(place => [place - 0.7, place + 0.7]))
  for cell in 0..48 {
    places.push(@low + (@high - @low).times(vec2(F64(cell % 8) / 8.0, F64(cell / 8) / 6.0)) + 9.0)
  }

  for place in places {
    if @depth_of(place) <= line_tolerance or is_on(shores, place) { continue }
    expect drawn.any(lake => lake.is_filled and encloses(lake.lines, place))
      == lakes.any(rings => encloses(rings, place))
  }
}

fn Sheet.check_terrain(self, terrain: Terrain) {
  @check_lines("track", terrain.tracks)
  @check_lines("boundary", terrain.boundaries)
  @check_lines("boundary-band", terrain.boundaries)
  @check_lines("water", terrain.streams)
  @check_lines("branch", terrain.branches.map(branch => branch.line))
  @check_lakes(terrain.lakes)

  // The legend has each name just after a sample of its line.
  expect saying(@border, "Branch").is_empty() == terrain.branches.is_empty()
  for name in ["Track", "Boundary", "Water", "Branch"] {
    if name == "Branch" and terrain.branches.is_empty() { continue }
    sample = only(of_class(@border, name.lower_ascii())).lines[0][1]
    expect (only(saying(@border, name)).place() - sample).length() <= 3.0
  }

  // A lake would hide whatever was painted before it.
  last_lake = @map.find_last_where(figure => figure.is_a("lake")) else return
  expect @map[..last_lake].all(figure => figure.class is "lake" | "water")
}

// `skipped` counts the pages that come before these sheets.
pub data PrintedBook {
  sheets: List<Sheet>,
  skipped: Int = 0,
  index: List<Entry>,
  overview: Printout,
}

// The sizes are from the standards, in whole millimeters.
table size_of(paper: Str) -> Place {
  "a5"     => vec2(210.0, 148.0)
  "a4"     => vec2(297.0, 210.0)
  "a3"     => vec2(420.0, 297.0)
  "letter" => vec2(279.0, 215.0)
  else     => vec2(431.0, 279.0)  // tabloid
}

// Returns how bright a color is, from 0 to 1, by WCAG's formula.
fn luminance(color: Str) -> F64 {
  if color == "white" { return 1.0 }
  var total = 0.0
  for at, weight in [0.2126, 0.7152, 0.0722] {
    level =
      F64(color[1 + 2 * at..3 + 2 * at].parse_digits(16) else panic("expected a color")) / 255.0
    total += weight
      * if level <= 0.04045 { level / 12.92 } else { ((level + 0.055) / 1.055).pow(2.4) }
  }

  total
}

// Words, and the lines that a ranger follows, stand out from what they're on. A line is judged by
// the land or water where it begins.
fn check_contrast(figures: [Figure]) {
  var shapes = List<Figure>()
  for figure in figures {
    if figure.is_opaque and (figure.tag == "rect" or figure.is_a("lake")) { shapes.push(figure) }
    is_line = figure.class is "stretch" | "whole-route" | "match" | "track" | "boundary"
    if figure.tag != "text" and not is_line { continue }
    under = shapes.last_where(shape => {
      encloses(shape.lines, figure.place()) and not (is_line and shape.is_a("tag"))
    })

    ink = luminance(figure.color) + 0.05
    ground = luminance(under?.color else panic("no paper")) + 0.05
    expect max(ink, ground) >= 3.0 * min(ink, ground)
  }
}

fn print_on(paper: Str, file: Str) -> Printout {
  printout = printer.print(file)
  check_contrast(printout.figures)
  expect printout.size == size_of(paper)
  printout
}

// Each page has to show one of the sites "Landmark 0", "Landmark 1" and so on.
pub fn PrintedBook.of(
  pages: [Text],
  index: [Text],
  overview: Str,
  paper: Str,
  landmarks: [Place],
  branches: [Branch],
) -> PrintedBook {
  var sheets = List<Sheet>()
  for at, file in pages {
    printout = print_on(paper, file)
    expect saying(printout.figures, "Page {at + 1} of {pages.size}").size == 1
    dot = of_class(printout.figures, "site").filter(site => site.words.starts_with("Landmark "))[0]
    number = dot.words.trim_prefix("Landmark ").to_int() else panic("expected a number")
    sheets.push(Sheet.of(printout, landmarks[number], dot.place()))
  }

  for branch in branches {
    if branch.shared_page is some(number) { sheets[number - 1].sharing.push(branch) }
  }

  PrintedBook {
    sheets,
    index: index.flat_map(file => read_index(print_on(paper, file).figures)),
    overview: print_on(paper, overview),
  }
}

// Splits the book wherever the heading changes, which has to give just these titles.
pub fn PrintedBook.chapters(self, titles: [Text]) -> List<PrintedBook> {
  runs = @sheets.chunks_by(sheet => sheet.title())
  expect runs.map(run => run[0].title()) == titles
  List.filled_by(runs.size, at => {
    PrintedBook { ..self, sheets: copy runs[at], skipped: runs[..at].sum(run => run.size) }
  })
}

pub fn PrintedBook.check_route(self, route: [Place], scale: Int, margin: Int) {
  clearance = F64(margin) * 1000.0 / F64(scale)
  for sheet in @sheets {
    expect only(of_class(sheet.border, "scale")).words == "1:{scale.with_commas()}"
    expect sheet.north.y <= 1e-9  // North is never in the lower half.
    expect only(of_class(sheet.map, "highlight")).lines == [sheet.stretch] + sheet.shared
    sheet.check_sharing(clearance)
    for class in ["stretch", "match", "crossing", "mark", "site"] { sheet.check_uncovered(class) }
    on_paper = route.map(ground => sheet.on_paper(ground))
    for place in sheet.stretch {
      expect sheet.low.x + clearance <= place.x <= sheet.high.x - clearance
      expect sheet.low.y + clearance <= place.y <= sheet.high.y - clearance
      expect distance_to_line(on_paper, place) <= tolerance
    }
  }

  for at in 1..route.size {
    for step in 0..=8 {
      ground = route[at - 1].mix(route[at], F64(step) / 8.0)
      expect @sheets.any(
        sheet => distance_to_line(sheet.stretch, sheet.on_paper(ground)) <= line_tolerance
      )
    }
  }
}

// The sheet highlights all of each branch that shares it, with the margin, and no other. Such a
// branch may have just the margin, so rounding can take it 0.005 mm nearer the frame.
fn Sheet.check_sharing(self, clearance: F64) {
  expect @shared.size == @sharing.size
  for at, line in @lines_on_paper(@sharing.map(branch => branch.line)) {
    for place in places_along(line) { expect is_on([@shared[at]], place) }
    for place in places_along(@shared[at]) {
      expect is_on([line], place) and @depth_of(place) >= clearance - 0.005
    }
  }
}

// Each page also shows the parts of the route that pass through it on the way to other pages.
pub fn PrintedBook.check_terrain(self, route: List<Place>, terrain: Terrain) {
  for sheet in @sheets {
    sheet.check_lines("route", [route])
    sheet.check_terrain(terrain)
  }
}

// The headings and the marks give true distances, and there's a mark for each length of the scale
// bar.
pub fn PrintedBook.check_distances(self, route: [Place]) {
  (length, spacing) = (length_of(route), @sheets[0].bar_meters)
  expect @sheets.all(sheet => sheet.bar_meters == spacing)
  due = marks_due(length, spacing)

  var marked = List<F64>(), reached = 0.0
  for sheet in @sheets {
    (start, end) = sheet.stated_range()
    slack = rounding + tolerance / sheet.north.length()
    expect start == reached
    expect (walk(route, start) - sheet.start()).length() <= slack
    expect (walk(route, end) - sheet.end()).length() <= slack
    reached = end

    nearby = due.filter(distance => start - rounding <= distance <= end + rounding)
    for mark in sheet.own_marks() {
      here = nearby.filter(distance => sheet.shows(walk(route, distance), mark.place()))
      expect not here.is_empty()
      marked.extend(here)
    }

    for label in sheet.own_mark_names() {
      distance = distance_named(label.words, length)
      expect nearby.any(mark => mark.is_near(distance, 1e-6))
      expect sheet.shows(walk(route, distance), reading.mark_for(sheet.map, label))
    }

    sheet.check_marks_are_named()
  }

  expect reached.is_near(length, rounding)
  expect due.all(distance => marked.has(distance))
}

// Each mark has one label that reads as its own.
fn Sheet.check_marks_are_named(self) {
  expect of_class(@map, "mark-name").map(label => reading.mark_for(@map, label))
    == of_class(@map, "mark").map(mark => mark.place())
}

fn marks_due(length: F64, spacing: F64) -> List<F64> {
  List.filled_by((length / spacing).ceil().to_int_clamped(), count => F64(count) * spacing)
    + [length]
}

// A mark that's `along` a sharing branch, in meters, and where it belongs on paper.
data SharedMark { place: Place, along: F64, is_end: Bool }

// None is at km 0.
fn Sheet.shared_marks(self) -> List<SharedMark> {
  @sharing.flat_map(branch => {
    length = length_of(branch.line)
    marks_due(length, @bar_meters)[1..].map(along => {
      SharedMark { place: @on_paper(walk(branch.line, along)), along, is_end: along == length }
    })
  })
}

fn SharedMark.has_label(self, map: [Figure], label: Figure) -> Bool {
  (reading.mark_for(map, label) - @place).length() <= tolerance
    and match label.words.split(' ').list() {
      ["km", count] => not @is_end and @along.is_near(number_in(count) * 1000.0, 1e-6)
      ["End,", "km", count] => @is_end and @along.is_near(number_in(count) * 1000.0, rounding)
      else => false
    }
}

// Checks the sharing branches' marks, which come last, and returns the others. Two may be too close
// to tell apart but by their order.
fn Sheet.own_marks(self) -> List<Figure> {
  var marks = of_class(@map, "mark")
  for due in @shared_marks().reversed() {
    mark = marks.pop() else panic("a sharing branch lacks a mark")
    expect (mark.place() - due.place).length() <= tolerance
  }

  marks
}

fn Sheet.own_mark_names(self) -> List<Figure> {
  shared = @shared_marks()
  of_class(@map, "mark-name").filter(label => not shared.any(mark => mark.has_label(@map, label)))
}

// Returns the meters that a mark's label gives, on a route of this length.
fn distance_named(words: Str, length: F64) -> F64 {
  match words.split(' ').list() {
    ["Start"] => 0.0
    ["km", count] => number_in(count) * 1000.0
    ["End,", "km", count] => {
      expect length.is_near(number_in(count) * 1000.0, rounding)
      length
    }
    else => panic("expected a distance")
  }
}

// Returns the labels of this class on each page.
pub fn PrintedBook.labels(self, class: Str) -> List<List<Text>> {
  @sheets.map(sheet => of_class(sheet.map, class).map(label => label.words))
}

fn Sheet.ground_corners(self) -> List<Place> {
  [@low, vec2(@high.x, @low.y), @high, vec2(@low.x, @high.y)].map(corner => @on_ground(corner))
}

// The overview outlines the very ground that each page shows, and has that page's number there.
pub fn PrintedBook.check_overview(self, route: List<Place>, terrain: Terrain) {
  [start, end] = of_class(@overview.figures, "mark") else panic("expected the route's two ends")
  overview = Sheet.of(@overview, route[0], start.place())
  expect overview.north.x.abs() <= 1e-9 * -overview.north.y
  expect overview.shows(route[route.size - 1], end.place())
  expect @overview_labels("mark-name") == ["Start", "End"]
  overview.check_marks_are_named()

  overview.check_lines("whole-route", [route])
  overview.check_terrain(terrain)
  for class in ["page-outline", "page-number", "whole-route"] { overview.check_uncovered(class) }

  // A branch's name lies along it, or has a leader from it.
  for label in of_class(overview.map, "branch-name") {
    branch =
      terrain.branches.first_where(found => found.name == label.words) else panic("no such branch")
    line = branch.line.map(ground => overview.on_paper(ground))
    expect distance_to_line(line, label.place()) <= 4.0
      or of_class(overview.map, "leader").any(leader => {
        is_on([line], leader.place()) and is_beside(label, leader.lines[0][1], 0.0)
      })
  }

  outlines = of_class(overview.map, "page-outline").map(outline => outline.lines[0])
  pages = overview.lines_on_paper(@sheets.map(sheet => sheet.ground_corners()))
  expect outlines.size == pages.size
  for corners in pages {
    expect corners.all(corner => overview.depth_of(corner) > 0.0)
    expect outlines.any(outline => {
      outline.size == 5
        and corners.all(corner => outline.any(drawn => (drawn - corner).length() <= tolerance))
    })
  }

  for label in of_class(overview.map, "page-number") {
    corners = pages[(label.words.to_int() else panic("expected a page")) - 1]
    reading.check_page_number(overview.map, label, corners)
  }
}

pub fn PrintedBook.overview_labels(self, class: Str) -> List<Text> {
  of_class(@overview.figures, class).map(label => label.words)
}
