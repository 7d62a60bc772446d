// Checks that match lines and junctions' tags name the right pages, and can be read.
import ./geometry { Place, distance_to_line, encloses, is_on, places_along, tolerance }
import ./placed_sheet { Sheet, rounding }
import ./printed_book { PrintedBook }
import ./printer { Figure, of_class, only, saying }

pub fn check_match_lines(printed: PrintedBook) {
  for at, sheet in printed.sheets {
    var expected = List<(Text, Place)>()
    if at > 0 {
      expected.push(("Back to page {printed.skipped + at}", printed.sheets[at - 1].end()))
    }

    if at + 1 < printed.sheets.size {
      expected.push(("On to page {printed.skipped + at + 2}", printed.sheets[at + 1].start()))
    }

    found = sheet.match_lines()
    expect of_class(sheet.map, "tag").size == found.size
    sheet.check_tags_are_legible("tag", "tag-name")
    expect found.map(line => line.words) == expected.map(line => line.0)
    for which, line in found { expect sheet.shows(expected[which].1, line.crossing) }
  }

  for at in 1..printed.sheets.size { check_handover(printed.sheets[at - 1], printed.sheets[at]) }
}

// Laid one over the other, the two pages have their line in the same place, across the route.
fn check_handover(first: Sheet, second: Sheet) {
  onward = first.match_lines().last() else panic("no match line")
  back = second.match_lines()[0]
  across = onward.to - onward.from
  if across.length() < 10.0 { return }  // It only cuts a corner, which is too short to aim by.

  // A measured direction is out by up to 0.002, which comes to 0.05 mm at the other line's ends.
  direction = across / across.length()
  for end in [back.from, back.to] {
    offset = first.on_paper(second.on_ground(end)) - onward.crossing
    expect offset.cross(direction).abs() <= 2.0 * tolerance
  }

  arriving = onward.crossing - first.stretch[first.stretch.size - 2]
  leaving = first.on_paper(second.on_ground(second.stretch[1])) - onward.crossing
  (before, after) = (arriving.normalize_or_zero(), leaving.normalize_or_zero())

  // Only a straight route has one way that's square to it.
  if min(arriving.length(), leaving.length()) < 3.0 or before.dot(after) < 0.99 { return }
  expect (before + after).normalize_or_zero().dot(direction).abs() <= 0.01
}

// These places are on paper.
data MatchLine { words: Text, crossing: Place, from: Place, to: Place }

// Each one needs its line, its dot and its tag.
fn Sheet.match_lines(self) -> List<MatchLine> {
  groups =
    @map.filter(figure => figure.group.class == "match-line").chunks_by(part => part.group.id)
  names = of_class(@map, "tag-name")
  expect names.size == groups.size
  List.filled_by(groups.size, at => @match_line(groups[at], names[at]))
}

fn Sheet.match_line(self, parts: [Figure], name: Figure) -> MatchLine {
  crossing = only(of_class(parts, "crossing")).place()
  [[from, to]] = only(of_class(parts, "match")).lines else panic("expected a straight line")
  expect distance_to_line([from, to], crossing) <= tolerance
  for end in [from, to] {
    expect (end - crossing).length() >= 20.0
      or @depth_of(end).abs() <= tolerance
      or (@depth_of(end) < 0.0 and (end - crossing).length().is_near(3.0, tolerance))
  }

  // However near the frame it is, the whole dot shows, and some of the line on each side.
  for part in parts.filter(part => not part.clip.is_empty()) {
    expect part.lines[0].all(place => @depth_of(place) >= part.size - tolerance)
  }

  expect min((from - crossing).length(), (to - crossing).length()) >= 2.5

  // The words are white, so they have to be on the tag, and that has to be near its line.
  tag = only(of_class(@map, "tag").filter(box => encloses(box.lines, name.place()))).lines[0]
  expect tag.all(corner => @depth_of(corner) >= -tolerance)
  expect distance_to_line(tag, crossing) <= 33.0
  expect @belongs_to(tag, crossing)
  MatchLine { words: name.words, crossing, from, to }
}

// A ranger takes a tag to be for the dot that a leader joins it to, or else for the nearest one.
fn Sheet.belongs_to(self, tag: [Place], crossing: Place) -> Bool {
  for leader in of_class(@map, "leader") {
    [[from, to]] = leader.lines else panic("expected a straight line")
    if from == crossing and is_on([tag], to) { return true }
  }

  gap = distance_to_line(tag, crossing)
  of_class(@map, "crossing").count(dot => distance_to_line(tag, dot.place()) <= gap + 0.3) == 1
}

// No line, dot or shape is painted on a tag after its words.
fn Sheet.check_tags_are_legible(self, box_class: Str, words_class: Str) {
  @check_uncovered(words_class)
  for tag in of_class(@map, box_class) {
    words_at = @map.find_where(
      figure => figure.is_a(words_class) and encloses(tag.lines, figure.place())
    ) else panic("a tag has no words")
    for line in @map[words_at + 1..].flat_map(figure => figure.lines) {
      expect not places_along(line, spacing: 1.0)
        .any(place => { encloses(tag.lines, place) and not is_on(tag.lines, place) })
    }
  }
}

// One side of a junction: its line's name, and the meters along that line.
pub data Side { title: Text, along: F64 }

pub data Junction { place: Place, sides: List<Side> }

// Each junction has a tag on a page of each line, and those name each other. If that's one page, it
// has one tag, which names the branch. There are no others.
pub fn check_junctions(printed: PrintedBook, junctions: [Junction]) {
  var unused = List<(Int, JunctionTag)>()
  for at, sheet in printed.sheets {
    expect saying(sheet.border, "Junction").is_empty() == junctions.is_empty()
    for tag in sheet.junction_tags() { unused.push((at + 1, tag)) }
  }

  for Junction { place, sides } in junctions {
    (page, tag) = unused.remove(
      unused.find_where(((number, found)) => {
        printed.sheets[number - 1].holds(sides[0], place)
          and printed.sheets[number - 1].shows(place, found.dot)
          and printed.sheets[(found.page else number) - 1].holds(sides[1], place)
          and (found.title is none
            or found.title == sides[if found.page is none { 0 } else { 1 }].title)
      }) else panic("a junction has no tag")
    )

    other = tag.page else continue
    expect other != page
    _ = unused.remove(
      unused.find_where(((number, found)) => {
        number == other
          and found.page == page
          and printed.sheets[number - 1].shows(place, found.dot)
          and (found.title is none or found.title == sides[0].title)
      }) else panic("a tag isn't named back")
    )
  }

  expect unused.is_empty()
}

// The page's own stretch has this side of a junction, or a branch that shares the page does.
fn Sheet.holds(self, side: Side, place: Place) -> Bool {
  if @sharing.find_where(branch => branch.name == side.title) is some(at) {
    return is_on([@shared[at]], @on_paper(place))
  }

  (start, end) = @stated_range()
  @title() == side.title
    and start - rounding <= side.along <= end + rounding
    and is_on([@stretch], @on_paper(place))
}

// What a junction's tag says, and the dot that its leader starts from. It has no `page` if it says
// "this page".
data JunctionTag { title: Text?, page: Int?, dot: Place }

// Each needs a dot, a leader, a box and words. No other box or leader runs into it.
fn Sheet.junction_tags(self) -> List<JunctionTag> {
  (dots, leaders) = (of_class(@map, "junction"), of_class(@map, "junction-leader"))
  (boxes, names) = (of_class(@map, "junction-tag"), of_class(@map, "junction-name"))
  expect [leaders.size, boxes.size, names.size] == [dots.size; 3]
  @check_tags_are_legible("junction-tag", "junction-name")
  @check_uncovered("junction")

  all_boxes = (boxes + of_class(@map, "tag")).map(box => box.lines[0])
  for box in all_boxes {
    expect box.all(corner => @depth_of(corner) >= -tolerance)
    for dot in dots {
      expect not encloses([box], dot.place())
        and distance_to_line(box, dot.place()) >= dot.size - tolerance
    }

    for place in places_along(box, spacing: 1.0) {
      expect all_boxes.count(other => encloses([other], place) or is_on([other], place)) == 1
    }
  }

  boxes.map(box => {
    leader = only(leaders.filter(leader => {
      places_along(leader.lines[0], spacing: 1.0)
        .any(place => encloses(box.lines, place) or is_on(box.lines, place))
    }))

    [[from, to]] = leader.lines else panic("expected a straight line")
    expect is_on(box.lines, to) and dots.any(dot => dot.place() == from)
    words = only(names.filter(name => encloses(box.lines, name.place()))).words
    (before, after) = words.cut_text(": ")
    page: Int? = match (after else before).split(' ').list() {
      ["this", "page"] => none
      ["page", number] => number.to_int() else panic("expected a page")
      else => panic("no page")
    }

    JunctionTag { title: if after is none { none } else { "{before}" }, page, dot: from }
  })
}
