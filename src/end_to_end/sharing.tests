// Branches that share the page that they join, with `--share-pages`.
import vectors { vec2 }
import server/scenarios
import ../layout { Paper }
import ../main { with_tool }
import ../ranger/geometry { Place }
import ../samples { line_along }
import ./commands {
  check_refused, figures_on, first_of, junction_tags_by_page, printed_for, read_sheets,
}
import ./surveys { Arm, Arms, FewLegs, branch_json, draw_arms, reed_creek, short_river, site_json }
import ./whole_book { check_book }

fn fig_creek() -> Text { branch_json("Fig Creek", "[[9000, 0], [9000, 800]]") }

fn sand_river() -> Text { branch_json("Sand River", "[[2000, 0], [2000, 10000]]") }

fn hippo_channel() -> Text {
  branch_json("Hippo Channel", "[[7500, 0], [7500, 400], [6000, 400], [6000, 0]]")
}

// Both of these join Fig Creek, and only the first fits on its page.
fn fig_creek_forks() -> List<Text> {
  [
    branch_json("Little Fig", "[[9000, 500], [8400, 500]]"),
    branch_json("Long Spring", "[[9000, 800], [9000, 3800]]"),
  ]
}

test "a short branch shares its junction's page, but only with the option" with scenarios {
  with_tool(() => {
    expect printed_for([short_river(), fig_creek()], "--share-pages") == """
      page 1: km 0.00 to 6.61
      page 2: km 6.61 to 10.00
      page 2: Fig Creek km 0.00 to 0.80
      junction: Fig Creek km 0.00 on page 2 joins km 9.00 on page 2

      """
    expect read_sheets("page").size == 2
    expect printed_for([short_river(), fig_creek()]) == """
      page 1: km 0.00 to 6.61
      page 2: km 6.61 to 10.00
      page 3: Fig Creek km 0.00 to 0.80
      junction: Fig Creek km 0.00 on page 3 joins km 9.00 on page 2

      """
  })
}

test "the pages that remain are numbered without gaps, and a branch's may be shared"
    with scenarios {
  palm_creek = branch_json("Palm Creek", "[[2000, 8500], [2700, 8500]]")
  features = [short_river(), fig_creek(), sand_river(), reed_creek(), palm_creek]
  with_tool(() => {
    expect printed_for(features, "--share-pages") == """
      page 1: km 0.00 to 6.61
      page 1: Reed Creek km 0.00 to 0.60
      page 2: km 6.61 to 10.00
      page 2: Fig Creek km 0.00 to 0.80
      page 3: Sand River km 0.00 to 6.61
      page 4: Sand River km 6.61 to 10.00
      page 4: Palm Creek km 0.00 to 0.70
      junction: Fig Creek km 0.00 on page 2 joins km 9.00 on page 2
      junction: Sand River km 0.00 on page 3 joins km 2.00 on page 1
      junction: Reed Creek km 0.00 on page 1 joins km 3.30 on page 1
      junction: Palm Creek km 0.00 on page 4 joins Sand River km 8.50 on page 4

      """
  })
}

test "a branch that joins a sharing branch is judged against that same page" with scenarios {
  with_tool(() => {
    expect printed_for([short_river(), fig_creek()] + fig_creek_forks(), "--share-pages") == """
      page 1: km 0.00 to 6.61
      page 2: km 6.61 to 10.00
      page 2: Fig Creek km 0.00 to 0.80
      page 2: Little Fig km 0.00 to 0.60
      page 3: Long Spring km 0.00 to 3.00
      junction: Fig Creek km 0.00 on page 2 joins km 9.00 on page 2
      junction: Little Fig km 0.00 on page 2 joins Fig Creek km 0.50 on page 2
      junction: Long Spring km 0.00 on page 3 joins Fig Creek km 0.80 on page 2

      """
  })
}

test "a sharing side channel may end on another page's stretch" with scenarios {
  with_tool(() => {
    expect printed_for([short_river(), hippo_channel()], "--share-pages") == """
      page 1: km 0.00 to 6.61
      page 2: km 6.61 to 10.00
      page 2: Hippo Channel km 0.00 to 2.30
      junction: Hippo Channel km 0.00 on page 2 joins km 7.50 on page 2
      junction: Hippo Channel km 2.30 on page 2 joins km 6.00 on page 1

      """
  })
}

test "a sharing branch may end on a later one that has its own pages" with scenarios {
  features = [
    short_river(),
    branch_json("Cut", "[[7500, 0], [7970, 600]]"),
    branch_json("Sand", "[[8000, 0], [8000, 9000]]"),
  ]

  with_tool(() => {
    expect printed_for(features, "--share-pages") == """
      page 1: km 0.00 to 6.61
      page 2: km 6.61 to 10.00
      page 2: Cut km 0.00 to 0.79
      page 3: Sand km 0.00 to 6.61
      page 4: Sand km 6.61 to 9.00
      junction: Cut km 0.00 on page 2 joins km 7.50 on page 2
      junction: Cut km 0.79 on page 2 joins Sand km 0.60 on page 3
      junction: Sand km 0.00 on page 3 joins km 8.00 on page 2

      """
  })
}

test "the limit counts only the pages that remain" with scenarios {
  with_tool(() => {
    features = [short_river(), fig_creek(), reed_creek()]
    expect printed_for(features, "--share-pages --max-pages 2") == """
      page 1: km 0.00 to 6.61
      page 1: Reed Creek km 0.00 to 0.60
      page 2: km 6.61 to 10.00
      page 2: Fig Creek km 0.00 to 0.80
      junction: Fig Creek km 0.00 on page 2 joins km 9.00 on page 2
      junction: Reed Creek km 0.00 on page 1 joins km 3.30 on page 1

      """

    check_refused(
      [short_river(), fig_creek(), sand_river()],
      "--share-pages --max-pages 3",
      "the route needs more than --max-pages 3 at 1:25,000; "
        + "its longest step is 10.00 km, from (0, 0) to (10000, 0)",
    )
  })
}

test "a site that only a dropped page showed gets directions" with scenarios {
  creek = branch_json("Fig Creek", "[[9000, 0], [9000, 1200]]")
  features = [short_river(), creek, site_json("Hut", "[9000, 2500]")]
  with_tool(() => {
    expect not printed_for(features).contains("Hut")
    expect printed_for(features, "--share-pages") == """
      page 1: km 0.00 to 6.61
      page 2: km 6.61 to 10.00
      page 2: Fig Creek km 0.00 to 1.20
      junction: Fig Creek km 0.00 on page 2 joins km 9.00 on page 2
      not on any page: Hut, 1.30 km at 000° from Fig Creek km 1.20 on page 2

      """
  })
}

test "a junction with both lines on one page has one tag, and any other has two" with scenarios {
  (branches, tags): (List<Text>, List<Text>) = each(
    (
      [fig_creek()] + fig_creek_forks(),
      ["", "Fig Creek: this page, Little Fig: this page, Long Spring: page 3", "Fig Creek: page 2"],
    ),
    ([hippo_channel()], ["Hippo Channel: page 2", "Hippo Channel: this page, Test River: page 1"]),
    ([branch_json("Stub", "[[9000, 0], [9000, 30]]")], ["", "Stub: this page, Stub: this page"]),
    ([branch_json("Long ".repeat(99), "[[9000, 0], [9000, 800]]")], ["", "this page"]),
  )

  with_tool(() => {
    _ = printed_for([short_river()] + branches, "--share-pages")
    expect junction_tags_by_page() == tags
  })
}

test "a shared page keeps its heading, and highlights and marks the branch too" with scenarios {
  with_tool(() => {
    figures = figures_on("page-002", [short_river(), hippo_channel()], "--share-pages")
    expect figures.filter(figure => figure.tag == "text")[..3].map(heading => heading.words)
      == ["Test River", "km 6.61 to 10.00", "Page 2 of 2"]
    expect figures[first_of(figures, "highlight")].lines.map(line => line.size) == [2, 4]
    expect figures.filter(figure => figure.is_a("mark-name")).map(name => name.words)
      == ["km 7", "km 8", "km 9", "End, km 10.00", "km 1", "km 2", "End, km 2.30"]
  })
}

test "a shared page with no room for its tags is refused, by its new number" with scenarios {
  arms = List.filled_by(90, at => {
    branch_json("Arm {at}", "[[2000, 10000], [{1550 + 10 * at}, 10400]]")
  })

  features = [short_river(), fig_creek(), sand_river()] + arms
  message =
    "page 4 has no room for all of its junctions' tags; " + "try larger paper or a smaller --scale"
  with_tool(() => check_refused(features, "--share-pages --paper a5 --scale 50000", message))
}

test "a ranger can rely on the book when branches share pages" (
  legs: FewLegs,
  arms: Arms,
  paper: Paper,
  margin: u8,
) with scenarios {
  course = line_along(legs).map(place => vec2(place.x, place.y))
  branches = draw_arms(course, arms)
  places = branches.flat_map(line => {
    [line[2], line[2] + vec2(900.0, -1300.0), line[2] + vec2(-5000.0, 7000.0)]
  })

  with_tool(() => {
    _ = check_book(course, places, paper, 20_000, Int(margin) * 3, branches, share_pages: true)
  })
}

test "a ranger can rely on a book whose later pages have moved up" with scenarios {
  course = [vec2(0.0, 0.0), vec2(10_000.0, 0.0)]
  branches: List<List<Place>> = [
    [vec2(9000.0, 0.0), vec2(9000.0, 1200.0)],
    [vec2(2000.0, 0.0), vec2(2000.0, 10_000.0)],
    [vec2(2000.0, 8500.0), vec2(3200.0, 8500.0)],
    [vec2(7500.0, 0.0), vec2(7500.0, 400.0), vec2(6000.0, 400.0), vec2(6000.0, 0.0)],
  ]

  places = [vec2(9000.0, 2500.0), vec2(2500.0, 9000.0), vec2(9000.0, 9000.0)]
  with_tool(() => {
    printed = check_book(course, places, :a4, 25_000, 500, branches, share_pages: true)
    expect printed.labels("tag-name")[2..] == [["On to page 4"], ["Back to page 3"]]
    expect printed.overview_labels("page-number") == ["1", "2", "3", "4"]
    expect printed.overview_labels("branch-name") == ["Arm 0", "Arm 1", "Arm 2", "Arm 3"]
  })
}
