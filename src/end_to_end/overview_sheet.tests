// The overview's outlines, page numbers and names of branches.
import random
import vectors { vec2 }
import server/scenarios { run_command }
import ../main { with_tool }
import ../ranger/printer { Figure, of_class }
import ../ranger/reading
import ../samples { feature_json }
import ./commands { figures_on, first_of, map_on, read_sheet, read_sheets }
import ./surveys { branch_json, line_json, river, route_json, scatter }
import ./whole_book { check_book }

test "the overview outlines and numbers each page" with scenarios {
  with_tool(() => {
    expect run_command("in -o book").exit_code == 0
    sheet = read_sheet("overview")
    expect sheet.contains("15.00 km on 3 pages at 1:25,000, with a margin of 500 m")
    expect sheet.count(`class="page-outline"`) == 3 + 1  // One is in the legend.
    expect sheet.count(`class="page-number`) == 3
  })
}

test "the overview shows the outlines of pages that lie in a lake" with scenarios {
  shore = "[[[-9000, -9000], [20000, -9000], [20000, 20000], [-9000, 20000]]]"
  with_tool(() => {
    figures = figures_on("overview", [river(), feature_json("water", "Kariba", "Polygon", shore)])
    expect first_of(figures, "lake") < first_of(figures, "page-outline")
  })
}

test "the overview names a branch however short it is, or else warns" with scenarios {
  features = [
    river(),
    branch_json("Sand River", "[[6000, 8000], [14000, 2000]]"),
    branch_json("Little Spring Creek", "[[3000, 4000], [3080, 3940]]"),
    branch_json("Long ".repeat(99), "[[0, 0], [900, 0]]"),
  ]

  with_tool(() => {
    figures = figures_on("overview", features)
    expect figures.filter(figure => figure.is_a("branch-name")).map(name => name.words)
      == ["Sand River", "Little Spring Creek"]
    expect figures.count(figure => figure.is_a("leader")) == 1
    expect first_of(figures, "leader") < first_of(figures, "page-number")
    expect figures.any(figure => figure.words.starts_with("15.00 km and 11.00 km of branches on 7"))
    expect run_command("in -o book").stderr
      == "mapbook: warning: there was no room to name 1 branch on the overview\n"
  })
}

test "a long book's overview numbers every fifth page, each in its place" with scenarios {
  course = [vec2(0.0, 0.0), vec2(40_000.0, 9000.0), vec2(90_000.0, -3000.0)]
  with_tool(() => {
    printed = check_book(course, [], :a5, 10_000, 100)
    expect read_sheets("page").size == 50  // That's 92.4 km, at 1.86 km to a page.
    expect printed.overview_labels("page-number") == List.filled_by(10, at => "{5 * (at + 1)}")
  })
}

// Checks that each of the overview's numbers reads as its own page's, and returns them.
fn page_numbers_on(map: [Figure]) -> List<Int> {
  outlines = of_class(map, "page-outline")
  of_class(map, "page-number").map(label => {
    number = label.words.to_int() else panic("expected a page")
    reading.check_page_number(map, label, outlines[number - 1].lines[0])
    number
  })
}

test "a creek's page number isn't swapped with the river's, or under a dot" with scenarios {
  (route, creek, pages) = each(
    ("[[0, 0], [400000, 0]]", "[[34000, 0], [34000, 5000]]", 62),
    ("[[0, 0], [400000, 0]]", "[[51000, 0], [51000, 8000]]", 63),
    (
      "[[0, 0], [-700, 0], [-2000, 600], [-48000, -9200]]",
      "[[-1700, 500], [-1000, -1500], [1000, -700]]",
      9,
    ),
  )

  with_tool(() => {
    map = map_on("overview", [route_json(route), branch_json("Fig Creek", creek)])
    step = if pages == 9 { 1 } else { 2 }
    expect page_numbers_on(map) == List.filled_by(pages / step, at => (at + 1) * step)
    expect map.count(figure => figure.words is "Start" | "End" | "Fig Creek") == 3
  })
}

test "however pages crowd the overview, each number is there and reads as its own" (seed: u32)
    with scenarios {
  var rng = random.new(seed)

  // The first two have large outlines, and the others have dots. Every page is numbered.
  length = [20_000.0, 50_000.0, 60_000.0, 65_000.0][rng.below(4)]
  first = [0.0, length / 2.0, length - 3000.0][rng.below(3)]
  span = [500.0, 3000.0][rng.below(2)]
  creeks = List.filled_by(rng.below(12), at => {
    start = vec2(first + rng.float() * span, 0.0)
    end = scatter(edit rng, start + vec2(0.0, span * 0.7), span)
    branch_json("Creek {at}", line_json([start, end]))
  })

  with_tool(() => {
    map = map_on("overview", [route_json("[[0, 0], [{length}, 0]]")] + creeks, "--paper a5")
    expect page_numbers_on(map).size == read_sheets("page").size
    expect map.count(figure => figure.is_a("branch-name")) == creeks.size
  })
}
