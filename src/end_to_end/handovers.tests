// Match lines and their tags, where one page hands over to the next.
import vectors { vec2 }
import server/scenarios
import ../main { with_tool }
import ../ranger/geometry { encloses }
import ../samples { Leg, feature_json, line_along }
import ./commands { figures_on, first_of }
import ./surveys { river }
import ./whole_book { check_book }

test "with no margin, a match line at a page's corner can still be seen" with scenarios {
  with_tool(() => {
    figures = figures_on("page-001", [river()], "--margin 0")
    [from, to] = figures[first_of(figures, "match")].lines[0] else panic("expected a straight line")
    expect (to - from).length() >= 5.0
  })
}

test "a tag that has to lie across the route doesn't hide it" with scenarios {
  with_tool(() => {
    figures = figures_on("page-001", [river()], "--margin 0")
    (tag, stretch) = (first_of(figures, "tag"), first_of(figures, "stretch"))
    [start, end] = figures[stretch].lines[0] else panic("expected a straight route")
    expect encloses(figures[tag].lines, end.mix(start, 0.015))
    expect tag < stretch
  })
}

test "where a page ends beside its start, the two tags aren't swapped" with scenarios {
  hairpin = "[[0, 0], [-8201.2, 8600.3], [-8265.2, 8539.2], [-64, -61.1]]"
  with_tool(() => {
    figures =
      figures_on("page-003", [feature_json("route", "", "LineString", hairpin)], "--paper a5")
    [start, end] = figures.filter(figure => figure.is_a("crossing")) else panic("expected two dots")
    back = figures[first_of(figures, "tag-name")]
    expect back.words == "Back to page 2"
    expect (back.place() - start.place()).length() < (back.place() - end.place()).length()
  })
}

test "a page's second match line doesn't strike through the first one's words" with scenarios {
  hairpin = "[[0, 0], [3954.7, 12585.9], [3875.1, 12610.9], [-79.6, 25.0]]"
  with_tool(() => {
    figures =
      figures_on("page-002", [feature_json("route", "", "LineString", hairpin)], "--paper a4")
    tag = figures[first_of(figures, "tag")].lines
    for figure in figures[first_of(figures, "tag-name")..].filter(figure => figure.is_a("match")) {
      [from, to] = figure.lines[0] else panic("expected a straight line")
      expect not encloses(tag, from.mix(to, F64(each(1..10)) / 10.0))
    }
  })
}

// Checks a hairpin whose second page is nearly full at the turn, and so ends soon after passing its
// start. The sizes are in millimeters of paper.
fn check_hairpin(width: F64, unused: F64, margin: Int) {
  length = 2.0 * (vec2(186.0, 104.0) - vec2(2.0, 2.0) * F64(margin)).length() - unused
  course = [vec2(0.0, 0.0), vec2(length, 0.0), vec2(length, width), vec2(0.0, width)]
  _ = check_book(course.map(place => place * 10.0), [], :a5, 10_000, margin * 10)
}

test "a ranger can rely on the book where a page ends beside its start" (
  width: i8,
  unused: u8,
  margin: u8,
) with scenarios {
  with_tool(() => check_hairpin(F64(width) / 8.0, F64(unused) / 16.0, Int(margin) % 30))
}

test "a tag in a corner isn't put under one dot and against the other" with scenarios {
  with_tool(() => check_hairpin(width: -3.375, unused: 12.5625, margin: 3))
}

test "a ranger can rely on the book where a page ends at a sharp bend" with scenarios {
  // In each of these, a bend is too near the match line to be drawn.
  cases: List<(List<(Int, Int)>, Int)> = [
    ([(-18, 57), (-62, 74), (82, 44), (-38, 65), (0, -4)], 444),
    ([(-59, 0), (0, -79), (-112, 80), (0, -50)], 567),
  ]

  (bends, margin) = cases[each(0..2)]
  legs = bends.map(((east, north)) => Leg { east: i8(east), north: i8(north) })
  course = line_along(legs).map(place => vec2(place.x, place.y))
  with_tool(() => { _ = check_book(course, course, :a5, 20_000, margin) })
}
