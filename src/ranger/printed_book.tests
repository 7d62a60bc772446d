// Reads a finished book as a ranger would, from its printed sheets alone, and checks it against the
// ground. It uses none of the program's code.
import vectors { vec2 }
import ./geometry {
  Place, distance_to_line, encloses, is_on, is_within, length_of, line_tolerance, places_along,
  tolerance, walk,
}
import ./index_reading { Entry, read_index }
import ./placed_sheet { Branch, Sheet, rounding }
import ./printer { Figure, Printout, number_in, of_class, only, saying }
import ./reading { is_beside }

// What was surveyed besides the route and the sites. Each lake is its shore, and then its islands.
pub data Terrain {
  tracks: List<List<Place>>,
  boundaries: List<List<Place>>,
  streams: List<List<Place>>,
  lakes: List<List<List<Place>>>,
  branches: List<Branch> = [],
}

// One side of a junction: its line's name, and the meters along that line.
pub data Side { title: Text, along: F64 }

pub data Junction { place: Place, sides: List<Side> }

// The sheet shows water just where there is some. That's tried all over it, and beside each shore.
fn Sheet.check_lakes(self, surveyed: [List<List<Place>>]) {
  drawn = of_class(@map, "lake")
  lakes = surveyed.map(rings => @lines_on_paper(rings))
  shores = lakes.flat_map(rings => rings)
  var places = shores.flat_map(shore => shore.flat_map(place => [place - 0.7, place + 0.7]))
  for cell in 0..48 {
    places.push(@low + (@high - @low).times(vec2(F64(cell % 8) / 8.0, F64(cell / 8) / 6.0)) + 9.0)
  }

  for place in places {
    if @depth_of(place) <= line_tolerance or is_on(shores, place) { continue }
    expect drawn.any(lake => lake.is_filled and encloses(lake.lines, place))
      == lakes.any(rings => encloses(rings, place))
  }
}

fn Sheet.check_terrain(self, terrain: Terrain) {
  @check_lines("track", terrain.tracks)
  @check_lines("boundary", terrain.boundaries)
  @check_lines("boundary-band", terrain.boundaries)
  @check_lines("water", terrain.streams)
  @check_lines("branch", terrain.branches.map(branch => branch.line))
  @check_lakes(terrain.lakes)

  // The legend has each name just after a sample of its line.
  expect saying(@border, "Branch").is_empty() == terrain.branches.is_empty()
  for name in ["Track", "Boundary", "Water", "Branch"] {
    if name == "Branch" and terrain.branches.is_empty() { continue }
    sample = only(of_class(@border, name.lower_ascii())).lines[0][1]
    expect (only(saying(@border, name)).place() - sample).length() <= 3.0
  }

  // A lake would hide whatever was painted before it.
  last_lake = @map.find_last_where(figure => figure.is_a("lake")) else return
  expect @map[..last_lake].all(figure => figure.class is "lake" | "water")
}

// These places are on paper.
data MatchLine { words: Text, crossing: Place, from: Place, to: Place }

// A ranger takes a tag to be for the dot that a leader joins it to, or else for the nearest one.
fn Sheet.belongs_to(self, tag: [Place], crossing: Place) -> Bool {
  for leader in of_class(@map, "leader") {
    [[from, to]] = leader.lines else panic("expected a straight line")
    if from == crossing and is_on([tag], to) { return true }
  }

  gap = distance_to_line(tag, crossing)
  of_class(@map, "crossing").count(dot => distance_to_line(tag, dot.place()) <= gap + 0.3) == 1
}

// Each one needs its line, its dot and its tag.
fn Sheet.match_lines(self) -> List<MatchLine> {
  groups =
    @map.filter(figure => figure.group.class == "match-line").chunks_by(part => part.group.id)
  names = of_class(@map, "tag-name")
  expect names.size == groups.size
  List.filled_by(groups.size, at => @match_line(groups[at], names[at]))
}

fn Sheet.match_line(self, parts: [Figure], name: Figure) -> MatchLine {
  crossing = only(of_class(parts, "crossing")).place()
  [[from, to]] = only(of_class(parts, "match")).lines else panic("expected a straight line")
  expect distance_to_line([from, to], crossing) <= tolerance
  for end in [from, to] {
    expect (end - crossing).length() >= 20.0
      or @depth_of(end).abs() <= tolerance
      or (@depth_of(end) < 0.0 and (end - crossing).length().is_near(3.0, tolerance))
  }

  // However near the frame it is, the whole dot shows, and some of the line on each side.
  for part in parts.filter(part => not part.clip.is_empty()) {
    expect part.lines[0].all(place => @depth_of(place) >= part.size - tolerance)
  }

  expect min((from - crossing).length(), (to - crossing).length()) >= 2.5

  // The words are white, so they have to be on the tag, and that has to be near its line.
  tag = only(of_class(@map, "tag").filter(box => encloses(box.lines, name.place()))).lines[0]
  expect tag.all(corner => @depth_of(corner) >= -tolerance)
  expect distance_to_line(tag, crossing) <= 33.0
  expect @belongs_to(tag, crossing)
  MatchLine { words: name.words, crossing, from, to }
}

// No line, dot or shape is painted on a tag after its words.
fn Sheet.check_tags_are_legible(self, box_class: Str, words_class: Str) {
  @check_uncovered(words_class)
  for tag in of_class(@map, box_class) {
    words_at = @map.find_where(
      figure => figure.is_a(words_class) and encloses(tag.lines, figure.place())
    ) else panic("a tag has no words")
    for line in @map[words_at + 1..].flat_map(figure => figure.lines) {
      expect not places_along(line, spacing: 1.0)
        .any(place => { encloses(tag.lines, place) and not is_on(tag.lines, place) })
    }
  }
}

// What a junction's tag says, and the dot that its leader starts from. It has no `page` if it says
// "this page".
data JunctionTag { title: Text?, page: Int?, dot: Place }

// Each needs a dot, a leader, a box and words. No other box or leader runs into it.
fn Sheet.junction_tags(self) -> List<JunctionTag> {
  (dots, leaders) = (of_class(@map, "junction"), of_class(@map, "junction-leader"))
  (boxes, names) = (of_class(@map, "junction-tag"), of_class(@map, "junction-name"))
  expect [leaders.size, boxes.size, names.size] == [dots.size; 3]
  @check_tags_are_legible("junction-tag", "junction-name")
  @check_uncovered("junction")

  all_boxes = (boxes + of_class(@map, "tag")).map(box => box.lines[0])
  for box in all_boxes {
    expect box.all(corner => @depth_of(corner) >= -tolerance)
    for dot in dots {
      expect not encloses([box], dot.place())
        and distance_to_line(box, dot.place()) >= dot.size - tolerance
    }

    for place in places_along(box, spacing: 1.0) {
      expect all_boxes.count(other => encloses([other], place) or is_on([other], place)) == 1
    }
  }

  boxes.map(box => {
    leader = only(leaders.filter(leader => {
      places_along(leader.lines[0], spacing: 1.0)
        .any(place => encloses(box.lines, place) or is_on(box.lines, place))
    }))

    [[from, to]] = leader.lines else panic("expected a straight line")
    expect is_on(box.lines, to) and dots.any(dot => dot.place() == from)
    words = only(names.filter(name => encloses(box.lines, name.place()))).words
    (before, after) = words.cut_text(": ")
    page: Int? = match (after else before).split(' ').list() {
      ["this", "page"] => none
      ["page", number] => number.to_int() else panic("expected a page")
      else => panic("no page")
    }

    JunctionTag { title: if after is none { none } else { "{before}" }, page, dot: from }
  })
}

// Returns the corners of a square, from the grid lines on each side of its letter and its number.
// Those are on two edges each, and a ranger may go by either.
fn Sheet.square(self, name: Str) -> (Place, Place) {
  [above, below] = saying(of_class(@border, "column"), name[..1]) else panic("expected two letters")
  [left, right] = saying(of_class(@border, "row"), name[1..]) else panic("expected two numbers")
  (x, y) = (above.place().x, left.place().y)
  expect below.place().x == x and right.place().y == y
  var low = @low, high = @high
  for end in only(of_class(@map, "grid")).lines.flat_map(line => line) {
    if end.x < x { low.x = max(low.x, end.x) } else { high.x = min(high.x, end.x) }
    if end.y < y { low.y = max(low.y, end.y) } else { high.y = min(high.y, end.y) }
  }

  (low, high)
}

// `skipped` counts the pages that come before these sheets.
pub type PrintedBook {
  sheets: List<Sheet>,
  skipped: Int = 0,
  index: List<Entry>,
  overview: Printout,
}

// The sizes are from the standards, in whole millimeters.
table size_of(paper: Str) -> Place {
  "a5"     => vec2(210.0, 148.0)
  "a4"     => vec2(297.0, 210.0)
  "a3"     => vec2(420.0, 297.0)
  "letter" => vec2(279.0, 215.0)
  else     => vec2(431.0, 279.0)  // tabloid
}

// Returns how bright a color is, from 0 to 1, by WCAG's formula.
fn luminance(color: Str) -> F64 {
  if color == "white" { return 1.0 }
  var total = 0.0
  for at, weight in [0.2126, 0.7152, 0.0722] {
    level =
      F64(color[1 + 2 * at..3 + 2 * at].parse_digits(16) else panic("expected a color")) / 255.0
    total += weight
      * if level <= 0.04045 { level / 12.92 } else { ((level + 0.055) / 1.055).pow(2.4) }
  }

  total
}

// Words, and the lines that a ranger follows, stand out from what they're on. A line is judged by
// the land or water where it begins.
fn check_contrast(figures: [Figure]) {
  var shapes = List<Figure>()
  for figure in figures {
    if figure.is_opaque and (figure.tag == "rect" or figure.is_a("lake")) { shapes.push(figure) }
    is_line = figure.class is "stretch" | "whole-route" | "match" | "track" | "boundary"
    if figure.tag != "text" and not is_line { continue }
    under = shapes.last_where(shape => {
      encloses(shape.lines, figure.place()) and not (is_line and shape.is_a("tag"))
    })

    ink = luminance(figure.color) + 0.05
    ground = luminance(under?.color else panic("no paper")) + 0.05
    expect max(ink, ground) >= 3.0 * min(ink, ground)
  }
}

fn print_on(paper: Str, file: Str) -> Printout {
  printout = printer.print(file)
  check_contrast(printout.figures)
  expect printout.size == size_of(paper)
  printout
}

// Each page has to show one of the sites "Landmark 0", "Landmark 1" and so on.
pub fn PrintedBook.of(
  pages: [Text],
  index: [Text],
  overview: Str,
  paper: Str,
  landmarks: [Place],
  branches: [Branch],
) -> PrintedBook {
  var sheets = List<Sheet>()
  for at, file in pages {
    printout = print_on(paper, file)
    expect saying(printout.figures, "Page {at + 1} of {pages.size}").size == 1
    dot = of_class(printout.figures, "site").filter(site => site.words.starts_with("Landmark "))[0]
    number = dot.words.trim_prefix("Landmark ").to_int() else panic("expected a number")
    sheets.push(Sheet.of(printout, landmarks[number], dot.place()))
  }

  for branch in branches {
    if branch.shared_page is some(number) { sheets[number - 1].sharing.push(branch) }
  }

  PrintedBook {
    sheets,
    index: index.flat_map(file => read_index(print_on(paper, file).figures)),
    overview: print_on(paper, overview),
  }
}

// Splits the book wherever the heading changes, which has to give just these titles.
pub fn PrintedBook.chapters(self, titles: [Text]) -> List<PrintedBook> {
  runs = @sheets.chunks_by(sheet => sheet.title())
  expect runs.map(run => run[0].title()) == titles
  List.filled_by(runs.size, at => {
    PrintedBook { ..self, sheets: copy runs[at], skipped: runs[..at].sum(run => run.size) }
  })
}

pub fn PrintedBook.check_route(self, route: [Place], scale: Int, margin: Int) {
  clearance = F64(margin) * 1000.0 / F64(scale)
  for sheet in @sheets {
    expect only(of_class(sheet.border, "scale")).words == "1:{scale.with_commas()}"
    expect sheet.north.y <= 1e-9  // North is never in the lower half.
    expect only(of_class(sheet.map, "highlight")).lines == [sheet.stretch] + sheet.shared
    sheet.check_sharing(clearance)
    for class in ["stretch", "match", "crossing", "mark", "site"] { sheet.check_uncovered(class) }
    on_paper = route.map(ground => sheet.on_paper(ground))
    for place in sheet.stretch {
      expect sheet.low.x + clearance <= place.x <= sheet.high.x - clearance
      expect sheet.low.y + clearance <= place.y <= sheet.high.y - clearance
      expect distance_to_line(on_paper, place) <= tolerance
    }
  }

  for at in 1..route.size {
    for step in 0..=8 {
      ground = route[at - 1].mix(route[at], F64(step) / 8.0)
      expect @sheets.any(
        sheet => distance_to_line(sheet.stretch, sheet.on_paper(ground)) <= line_tolerance
      )
    }
  }
}

// The sheet highlights all of each branch that shares it, with the margin, and no other. Such a
// branch may have just the margin, so rounding can take it 0.005 mm nearer the frame.
fn Sheet.check_sharing(self, clearance: F64) {
  expect @shared.size == @sharing.size
  for at, line in @lines_on_paper(@sharing.map(branch => branch.line)) {
    for place in places_along(line) { expect is_on([@shared[at]], place) }
    for place in places_along(@shared[at]) {
      expect is_on([line], place) and @depth_of(place) >= clearance - 0.005
    }
  }
}

// Each page also shows the parts of the route that pass through it on the way to other pages.
pub fn PrintedBook.check_terrain(self, route: List<Place>, terrain: Terrain) {
  for sheet in @sheets {
    sheet.check_lines("route", [route])
    sheet.check_terrain(terrain)
  }
}

// The headings and the marks give true distances, and there's a mark for each length of the scale
// bar.
pub fn PrintedBook.check_distances(self, route: [Place]) {
  (length, spacing) = (length_of(route), @sheets[0].bar_meters)
  expect @sheets.all(sheet => sheet.bar_meters == spacing)
  due = marks_due(length, spacing)

  var marked = List<F64>(), reached = 0.0
  for sheet in @sheets {
    (start, end) = sheet.stated_range()
    slack = rounding + tolerance / sheet.north.length()
    expect start == reached
    expect (walk(route, start) - sheet.start()).length() <= slack
    expect (walk(route, end) - sheet.end()).length() <= slack
    reached = end

    nearby = due.filter(distance => start - rounding <= distance <= end + rounding)
    for mark in sheet.own_marks() {
      here = nearby.filter(distance => sheet.shows(walk(route, distance), mark.place()))
      expect not here.is_empty()
      marked.extend(here)
    }

    for label in sheet.own_mark_names() {
      distance = distance_named(label.words, length)
      expect nearby.any(mark => mark.is_near(distance, 1e-6))
      expect sheet.shows(walk(route, distance), reading.mark_for(sheet.map, label))
    }

    sheet.check_marks_are_named()
  }

  expect reached.is_near(length, rounding)
  expect due.all(distance => marked.has(distance))
}

// Each mark has one label that reads as its own.
fn Sheet.check_marks_are_named(self) {
  expect of_class(@map, "mark-name").map(label => reading.mark_for(@map, label))
    == of_class(@map, "mark").map(mark => mark.place())
}

fn marks_due(length: F64, spacing: F64) -> List<F64> {
  List.filled_by((length / spacing).ceil().to_int_clamped(), count => F64(count) * spacing)
    + [length]
}

// A mark that's `along` a sharing branch, in meters, and where it belongs on paper.
data SharedMark { place: Place, along: F64, is_end: Bool }

// None is at km 0.
fn Sheet.shared_marks(self) -> List<SharedMark> {
  @sharing.flat_map(branch => {
    length = length_of(branch.line)
    marks_due(length, @bar_meters)[1..].map(along => {
      SharedMark { place: @on_paper(walk(branch.line, along)), along, is_end: along == length }
    })
  })
}

fn SharedMark.has_label(self, map: [Figure], label: Figure) -> Bool {
  (reading.mark_for(map, label) - @place).length() <= tolerance
    and match label.words.split(' ').list() {
      ["km", count] => not @is_end and @along.is_near(number_in(count) * 1000.0, 1e-6)
      ["End,", "km", count] => @is_end and @along.is_near(number_in(count) * 1000.0, rounding)
      else => false
    }
}

// Checks the sharing branches' marks, which come last, and returns the others. Two may be too close
// to tell apart but by their order.
fn Sheet.own_marks(self) -> List<Figure> {
  var marks = of_class(@map, "mark")
  for due in @shared_marks().reversed() {
    mark = marks.pop() else panic("a sharing branch lacks a mark")
    expect (mark.place() - due.place).length() <= tolerance
  }

  marks
}

fn Sheet.own_mark_names(self) -> List<Figure> {
  shared = @shared_marks()
  of_class(@map, "mark-name").filter(label => not shared.any(mark => mark.has_label(@map, label)))
}

// Returns the meters that a mark's label gives, on a route of this length.
fn distance_named(words: Str, length: F64) -> F64 {
  match words.split(' ').list() {
    ["Start"] => 0.0
    ["km", count] => number_in(count) * 1000.0
    ["End,", "km", count] => {
      expect length.is_near(number_in(count) * 1000.0, rounding)
      length
    }
    else => panic("expected a distance")
  }
}

// Returns the labels of this class on each page.
pub fn PrintedBook.labels(self, class: Str) -> List<List<Text>> {
  @sheets.map(sheet => of_class(sheet.map, class).map(label => label.words))
}

pub fn PrintedBook.check_match_lines(self) {
  for at, sheet in @sheets {
    var expected = List<(Text, Place)>()
    if at > 0 {
      expected.push(("Back to page {@skipped + at}", @sheets[at - 1].end()))
    }

    if at + 1 < @sheets.size {
      expected.push(("On to page {@skipped + at + 2}", @sheets[at + 1].start()))
    }

    found = sheet.match_lines()
    expect of_class(sheet.map, "tag").size == found.size
    sheet.check_tags_are_legible("tag", "tag-name")
    expect found.map(line => line.words) == expected.map(line => line.0)
    for which, line in found { expect sheet.shows(expected[which].1, line.crossing) }
  }

  for at in 1..@sheets.size { check_handover(@sheets[at - 1], @sheets[at]) }
}

// Laid one over the other, the two pages have their line in the same place, across the route.
fn check_handover(first: Sheet, second: Sheet) {
  onward = first.match_lines().last() else panic("no match line")
  back = second.match_lines()[0]
  across = onward.to - onward.from
  if across.length() < 10.0 { return }  // It only cuts a corner, which is too short to aim by.

  // A measured direction is out by up to 0.002, which comes to 0.05 mm at the other line's ends.
  direction = across / across.length()
  for end in [back.from, back.to] {
    offset = first.on_paper(second.on_ground(end)) - onward.crossing
    expect offset.cross(direction).abs() <= 2.0 * tolerance
  }

  arriving = onward.crossing - first.stretch[first.stretch.size - 2]
  leaving = first.on_paper(second.on_ground(second.stretch[1])) - onward.crossing
  (before, after) = (arriving.normalize_or_zero(), leaving.normalize_or_zero())

  // Only a straight route has one way that's square to it.
  if min(arriving.length(), leaving.length()) < 3.0 or before.dot(after) < 0.99 { return }
  expect (before + after).normalize_or_zero().dot(direction).abs() <= 0.01
}

// The page's own stretch has this side of a junction, or a branch that shares the page does.
fn Sheet.holds(self, side: Side, place: Place) -> Bool {
  if @sharing.find_where(branch => branch.name == side.title) is some(at) {
    return is_on([@shared[at]], @on_paper(place))
  }

  (start, end) = @stated_range()
  @title() == side.title
    and start - rounding <= side.along <= end + rounding
    and is_on([@stretch], @on_paper(place))
}

// Each junction has a tag on a page of each line, and those name each other. If that's one page, it
// has one tag, which names the branch. There are no others.
pub fn PrintedBook.check_junctions(self, junctions: [Junction]) {
  var unused = List<(Int, JunctionTag)>()
  for at, sheet in @sheets {
    expect saying(sheet.border, "Junction").is_empty() == junctions.is_empty()
    for tag in sheet.junction_tags() { unused.push((at + 1, tag)) }
  }

  for Junction { place, sides } in junctions {
    (page, tag) = unused.remove(
      unused.find_where(((number, found)) => {
        @sheets[number - 1].holds(sides[0], place)
          and @sheets[number - 1].shows(place, found.dot)
          and @sheets[(found.page else number) - 1].holds(sides[1], place)
          and (found.title is none
            or found.title == sides[if found.page is none { 0 } else { 1 }].title)
      }) else panic("a junction has no tag")
    )

    other = tag.page else continue
    expect other != page
    _ = unused.remove(
      unused.find_where(((number, found)) => {
        number == other
          and found.page == page
          and @sheets[number - 1].shows(place, found.dot)
          and (found.title is none or found.title == sides[0].title)
      }) else panic("a tag isn't named back")
    )
  }

  expect unused.is_empty()
}

fn Sheet.ground_corners(self) -> List<Place> {
  [@low, vec2(@high.x, @low.y), @high, vec2(@low.x, @high.y)].map(corner => @on_ground(corner))
}

// The overview outlines the very ground that each page shows, and has that page's number there.
pub fn PrintedBook.check_overview(self, route: List<Place>, terrain: Terrain) {
  [start, end] = of_class(@overview.figures, "mark") else panic("expected the route's two ends")
  overview = Sheet.of(@overview, route[0], start.place())
  expect overview.north.x.abs() <= 1e-9 * -overview.north.y
  expect overview.shows(route[route.size - 1], end.place())
  expect @overview_labels("mark-name") == ["Start", "End"]
  overview.check_marks_are_named()

  overview.check_lines("whole-route", [route])
  overview.check_terrain(terrain)
  for class in ["page-outline", "page-number", "whole-route"] { overview.check_uncovered(class) }

  // A branch's name lies along it, or has a leader from it.
  for label in of_class(overview.map, "branch-name") {
    branch =
      terrain.branches.first_where(found => found.name == label.words) else panic("no such branch")
    line = branch.line.map(ground => overview.on_paper(ground))
    expect distance_to_line(line, label.place()) <= 4.0
      or of_class(overview.map, "leader").any(leader => {
        is_on([line], leader.place()) and is_beside(label, leader.lines[0][1], 0.0)
      })
  }

  outlines = of_class(overview.map, "page-outline").map(outline => outline.lines[0])
  pages = overview.lines_on_paper(@sheets.map(sheet => sheet.ground_corners()))
  expect outlines.size == pages.size
  for corners in pages {
    expect corners.all(corner => overview.depth_of(corner) > 0.0)
    expect outlines.any(outline => {
      outline.size == 5
        and corners.all(corner => outline.any(drawn => (drawn - corner).length() <= tolerance))
    })
  }

  for label in of_class(overview.map, "page-number") {
    corners = pages[(label.words.to_int() else panic("expected a page")) - 1]
    reading.check_page_number(overview.map, label, corners)
  }
}

pub fn PrintedBook.overview_labels(self, class: Str) -> List<Text> {
  of_class(@overview.figures, class).map(label => label.words)
}

// Returns false if the page that the index gives for the site doesn't name it.
pub fn PrintedBook.check_site(
  self,
  route: [Place],
  branches: [Branch],
  name: Str,
  ground: Place,
) -> Bool {
  for sheet in @sheets { sheet.check_site(name, ground) }

  [entry] = @index.filter(entry => entry.name == name) else panic("expected one entry")
  reference = entry.reference else {
    for sheet in @sheets {
      expect not is_within(sheet.on_paper(ground), sheet.low + tolerance, sheet.high - tolerance)
    }

    @check_directions(route, branches, entry.directions, ground)
    return true
  }

  (page, square) = reference.cut(' ')
  sheet = @sheets[(page.to_int() else panic("expected a page")) - 1]
  (low, high) = sheet.square(square else "")
  dot = only(of_class(saying(sheet.map, name), "site"))
  expect is_within(dot.place(), low, high)
  expect sheet.shows(ground, dot.place())
  saying(sheet.map, name).any(figure => figure.tag == "text")
}

// Following them leads to the site. They start on their page, and no place on any line is nearer.
fn PrintedBook.check_directions(
  self,
  route: [Place],
  branches: [Branch],
  directions: Str,
  site: Place,
) {
  branch = branches.first_where(each_branch => directions.contains("from {each_branch.name} km"))
  line = if branch is some(found) { found.line[..] } else { route }
  words = directions.replace("from {branch?.name else ""} km", "from km").split(' ').list()
  [walk_km, "km", "at", degrees, "from", "km", start_km, "on", "page", page] = words else {
    panic("expected directions")
  }

  (meters, along) = (number_in(walk_km) * 1000.0, number_in(start_km) * 1000.0)
  bearing = number_in(degrees.trim_suffix("°"))
  expect degrees.char_count() == 4 and 0.0 <= bearing <= 359.0
  expect meters.is_near(distance_to_line(line, site), rounding)
  expect distance_to_line(route, site) >= meters - rounding
  expect branches.all(other => distance_to_line(other.line, site) >= meters - rounding)

  step = vec2(bearing.to_radians().sin(), bearing.to_radians().cos()) * meters
  expect (walk(line, along) + step - site).length()
    <= 2.0 * rounding + (meters + rounding) * 0.5.to_radians()

  sheet = @sheets[(page.to_int() else panic("expected a page")) - 1]
  if branch?.shared_page is some(number) {
    expect page == "{number}"
    return
  }

  expect sheet.title() == (branch?.name else @sheets[0].title())
  (start, end) = sheet.stated_range()
  expect start <= along <= end
}

// Every page that shows the site has its dot, and any name reads as that dot's.
fn Sheet.check_site(self, name: Str, ground: Place) {
  (place, figures) = (@on_paper(ground), saying(@map, name))
  if @depth_of(place) > tolerance { expect of_class(figures, "site").size == 1 }
  for figure in figures {
    dot = if figure.is_a("site") { figure.place() } else { reading.site_for(@map, figure) }
    expect @shows(ground, dot)
  }
}
