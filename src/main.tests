// These tests run the real main on a simulated machine.
import random
import vectors { vec2 }
import server/scenarios { CommandResult, run_command, write_file }
import ./end_to_end/commands {
  check_refused, figures_on, first_of, junction_tags_by_page, map_on, printed_for, read_sheet,
  read_sheets,
}
import ./end_to_end/surveys {
  Arm, Arms, FewLegs, branch_json, coordinates, draw_arms, line_json, lines_json, one_page_river,
  reed_creek, ring_around, river, route_json, scatter, short_river, site_json,
}
import ./end_to_end/whole_book { check_book }
import ./printer { Figure, Place }
import ./ranger
import ./reading
import ./samples { feature_json, line_along, survey_json }

// Runs a test's commands on a machine where the file `in` has a straight route of 15 km.
pub fn with_tool(scene: fn()) {
  scenarios.run(main, autostart: false, files: [("in", survey_json([river()]))], scene)
}

test "prints each page's stretch" with scenarios {
  with_tool(() => {
    expect run_command("in -o book").stdout
      == "page 1: km 0.00 to 6.62\npage 2: km 6.62 to 13.24\npage 3: km 13.24 to 15.00\n"
    expect run_command("in -o book --scale 50000 --paper a3 --margin 0")
      == CommandResult { stdout: "page 1: km 0.00 to 15.00\n" }
  })
}

test "a bad survey exits with 1" with scenarios {
  with_tool(() => {
    write_file("in", survey_json([]))
    expect run_command("in -o book")
      == CommandResult { exit_code: 1, stderr: "mapbook: no feature has the kind \"route\"\n" }
  })
}

test "a missing file or a bad option exits with 2" with scenarios {
  with_tool(() => {
    expect run_command("x -o book")
      == CommandResult { exit_code: 2, stderr: "mapbook: \"x\": no such file or folder\n" }
    expect run_command("in -o book --margin 3000") == CommandResult {
      exit_code: 2,
      stderr: "mapbook: a margin of 3000 m leaves no room for the route on a4 paper at 1:25,000\n",
    }

    expect run_command("in -o book {each("--scale 25", "--margin -1", "--paper a9")}").exit_code
      == 2
  })
}

test "the limit on pages has to be a whole number from 1 up" with scenarios {
  with_tool(() => {
    result =
      run_command("in -o book --max-pages {each("0", "-1", "2.5", "1e3", "many", "")}".trim())
    expect result.exit_code == 2 and result.stdout == "" and result.stderr.contains("--max-pages")
  })
}

test "a route in degrees gets a warning" with scenarios {
  with_tool(() => {
    degrees = feature_json("route", "", "LineString", "[[31.2, -13.1], [31.9, -12.6]]")
    write_file("in", survey_json([degrees]))
    expect run_command("in -o book").stderr.contains("look like degrees")
  })
}

test "a name that can't fit on the map gets a warning" with scenarios {
  with_tool(() => {
    write_file("in", survey_json([
      river(),
      feature_json("site", "Long ".repeat(99), "Point", "[9, 9]"),
    ]))
    expect run_command("in -o book").stderr
      == "mapbook: warning: there was no room to name 1 site on the map\n"
  })
}

fn fig_creek() -> Text { branch_json("Fig Creek", "[[9000, 0], [9000, 800]]") }

fn sand_river() -> Text { branch_json("Sand River", "[[2000, 0], [2000, 10000]]") }

fn hippo_channel() -> Text {
  branch_json("Hippo Channel", "[[7500, 0], [7500, 400], [6000, 400], [6000, 0]]")
}

// Both of these join Fig Creek, and only the first fits on its page.
fn fig_creek_forks() -> List<Text> {
  [
    branch_json("Little Fig", "[[9000, 500], [8400, 500]]"),
    branch_json("Long Spring", "[[9000, 800], [9000, 3800]]"),
  ]
}

test "a short branch shares its junction's page, but only with the option" with scenarios {
  with_tool(() => {
    expect printed_for([short_river(), fig_creek()], "--share-pages") == """
      page 1: km 0.00 to 6.61
      page 2: km 6.61 to 10.00
      page 2: Fig Creek km 0.00 to 0.80
      junction: Fig Creek km 0.00 on page 2 joins km 9.00 on page 2

      """
    expect read_sheets("page").size == 2
    expect printed_for([short_river(), fig_creek()]) == """
      page 1: km 0.00 to 6.61
      page 2: km 6.61 to 10.00
      page 3: Fig Creek km 0.00 to 0.80
      junction: Fig Creek km 0.00 on page 3 joins km 9.00 on page 2

      """
  })
}

test "the pages that remain are numbered without gaps, and a branch's may be shared"
    with scenarios {
  palm_creek = branch_json("Palm Creek", "[[2000, 8500], [2700, 8500]]")
  features = [short_river(), fig_creek(), sand_river(), reed_creek(), palm_creek]
  with_tool(() => {
    expect printed_for(features, "--share-pages") == """
      page 1: km 0.00 to 6.61
      page 1: Reed Creek km 0.00 to 0.60
      page 2: km 6.61 to 10.00
      page 2: Fig Creek km 0.00 to 0.80
      page 3: Sand River km 0.00 to 6.61
      page 4: Sand River km 6.61 to 10.00
      page 4: Palm Creek km 0.00 to 0.70
      junction: Fig Creek km 0.00 on page 2 joins km 9.00 on page 2
      junction: Sand River km 0.00 on page 3 joins km 2.00 on page 1
      junction: Reed Creek km 0.00 on page 1 joins km 3.30 on page 1
      junction: Palm Creek km 0.00 on page 4 joins Sand River km 8.50 on page 4

      """
  })
}

test "a branch that joins a sharing branch is judged against that same page" with scenarios {
  with_tool(() => {
    expect printed_for([short_river(), fig_creek()] + fig_creek_forks(), "--share-pages") == """
      page 1: km 0.00 to 6.61
      page 2: km 6.61 to 10.00
      page 2: Fig Creek km 0.00 to 0.80
      page 2: Little Fig km 0.00 to 0.60
      page 3: Long Spring km 0.00 to 3.00
      junction: Fig Creek km 0.00 on page 2 joins km 9.00 on page 2
      junction: Little Fig km 0.00 on page 2 joins Fig Creek km 0.50 on page 2
      junction: Long Spring km 0.00 on page 3 joins Fig Creek km 0.80 on page 2

      """
  })
}

test "a sharing side channel may end on another page's stretch" with scenarios {
  with_tool(() => {
    expect printed_for([short_river(), hippo_channel()], "--share-pages") == """
      page 1: km 0.00 to 6.61
      page 2: km 6.61 to 10.00
      page 2: Hippo Channel km 0.00 to 2.30
      junction: Hippo Channel km 0.00 on page 2 joins km 7.50 on page 2
      junction: Hippo Channel km 2.30 on page 2 joins km 6.00 on page 1

      """
  })
}

test "the limit counts only the pages that remain" with scenarios {
  with_tool(() => {
    features = [short_river(), fig_creek(), reed_creek()]
    expect printed_for(features, "--share-pages --max-pages 2") == """
      page 1: km 0.00 to 6.61
      page 1: Reed Creek km 0.00 to 0.60
      page 2: km 6.61 to 10.00
      page 2: Fig Creek km 0.00 to 0.80
      junction: Fig Creek km 0.00 on page 2 joins km 9.00 on page 2
      junction: Reed Creek km 0.00 on page 1 joins km 3.30 on page 1

      """

    check_refused(
      [short_river(), fig_creek(), sand_river()],
      "--share-pages --max-pages 3",
      "the route needs more than --max-pages 3 at 1:25,000; "
        + "its longest step is 10.00 km, from (0, 0) to (10000, 0)",
    )
  })
}

test "a site that only a dropped page showed gets directions" with scenarios {
  creek = branch_json("Fig Creek", "[[9000, 0], [9000, 1200]]")
  features = [short_river(), creek, site_json("Hut", "[9000, 2500]")]
  with_tool(() => {
    expect not printed_for(features).contains("Hut")
    expect printed_for(features, "--share-pages") == """
      page 1: km 0.00 to 6.61
      page 2: km 6.61 to 10.00
      page 2: Fig Creek km 0.00 to 1.20
      junction: Fig Creek km 0.00 on page 2 joins km 9.00 on page 2
      not on any page: Hut, 1.30 km at 000° from Fig Creek km 1.20 on page 2

      """
  })
}

test "a junction with both lines on one page has one tag, and any other has two" with scenarios {
  (branches, tags): (List<Text>, List<Text>) = each(
    (
      [fig_creek()] + fig_creek_forks(),
      ["", "Fig Creek: this page, Little Fig: this page, Long Spring: page 3", "Fig Creek: page 2"],
    ),
    ([hippo_channel()], ["Hippo Channel: page 2", "Hippo Channel: this page, Test River: page 1"]),
    ([branch_json("Stub", "[[9000, 0], [9000, 30]]")], ["", "Stub: this page, Stub: this page"]),
    ([branch_json("Long ".repeat(99), "[[9000, 0], [9000, 800]]")], ["", "this page"]),
  )

  with_tool(() => {
    _ = printed_for([short_river()] + branches, "--share-pages")
    expect junction_tags_by_page() == tags
  })
}

test "a shared page keeps its heading, and highlights and marks the branch too" with scenarios {
  with_tool(() => {
    figures = figures_on("page-002", [short_river(), hippo_channel()], "--share-pages")
    expect figures.filter(figure => figure.tag == "text")[..3].map(heading => heading.words)
      == ["Test River", "km 6.61 to 10.00", "Page 2 of 2"]
    expect figures[first_of(figures, "highlight")].lines.map(line => line.size) == [2, 4]
    expect figures.filter(figure => figure.is_a("mark-name")).map(name => name.words)
      == ["km 7", "km 8", "km 9", "End, km 10.00", "km 1", "km 2", "End, km 2.30"]
  })
}

test "a shared page with no room for its tags is refused, by its new number" with scenarios {
  arms = List.filled_by(90, at => {
    branch_json("Arm {at}", "[[2000, 10000], [{1550 + 10 * at}, 10400]]")
  })

  features = [short_river(), fig_creek(), sand_river()] + arms
  message =
    "page 4 has no room for all of its junctions' tags; " + "try larger paper or a smaller --scale"
  with_tool(() => check_refused(features, "--share-pages --paper a5 --scale 50000", message))
}

test "the overview outlines and numbers each page" with scenarios {
  with_tool(() => {
    expect run_command("in -o book").exit_code == 0
    sheet = read_sheet("overview")
    expect sheet.contains("15.00 km on 3 pages at 1:25,000, with a margin of 500 m")
    expect sheet.count(`class="page-outline"`) == 3 + 1  // One is in the legend.
    expect sheet.count(`class="page-number`) == 3
  })
}

test "a ranger can rely on the book when branches share pages" (
  legs: FewLegs,
  arms: Arms,
  paper: Paper,
  margin: u8,
) with scenarios {
  course = line_along(legs).map(place => vec2(place.x, place.y))
  branches = draw_arms(course, arms)
  places = branches.flat_map(line => {
    [line[2], line[2] + vec2(900.0, -1300.0), line[2] + vec2(-5000.0, 7000.0)]
  })

  with_tool(() => {
    _ = check_book(course, places, paper, 20_000, Int(margin) * 3, branches, share_pages: true)
  })
}

test "two stubs that end a meter apart each have their own mark" with scenarios {
  course = [
    vec2(500_000.0, 8_200_000.0),
    vec2(500_007.0, 8_200_003.0),
    vec2(500_027.0, 8_200_003.0),
  ]
  stubs = [1.25, 0.25].map(east => {
    [vec2(7.0 + east, 3.0), vec2(east, 0.0)].map(offset => course[1] + offset)
  })

  with_tool(() => {
    _ = check_book(course, [], :a3, 20_000, 0, stubs, share_pages: true)
  })
}

test "a ranger can rely on a book whose later pages have moved up" with scenarios {
  course = [vec2(0.0, 0.0), vec2(10_000.0, 0.0)]
  branches: List<List<Place>> = [
    [vec2(9000.0, 0.0), vec2(9000.0, 1200.0)],
    [vec2(2000.0, 0.0), vec2(2000.0, 10_000.0)],
    [vec2(2000.0, 8500.0), vec2(3200.0, 8500.0)],
    [vec2(7500.0, 0.0), vec2(7500.0, 400.0), vec2(6000.0, 400.0), vec2(6000.0, 0.0)],
  ]

  places = [vec2(9000.0, 2500.0), vec2(2500.0, 9000.0), vec2(9000.0, 9000.0)]
  with_tool(() => {
    printed = check_book(course, places, :a4, 25_000, 500, branches, share_pages: true)
    expect printed.labels("tag-name")[2..] == [["On to page 4"], ["Back to page 3"]]
    expect printed.overview_labels("page-number") == ["1", "2", "3", "4"]
    expect printed.overview_labels("branch-name") == ["Arm 0", "Arm 1", "Arm 2", "Arm 3"]
  })
}

test "where there's room, every page, mark and feature has its label" with scenarios {
  course = [vec2(0.0, 0.0), vec2(6000.0, 8000.0)]
  with_tool(() => {
    printed = check_book(course, [], :a4, 25_000, 500)
    expect printed.labels("mark-name") == [
      ["Start", "km 1", "km 2", "km 3", "km 4", "km 5", "km 6"],
      ["km 7", "km 8", "km 9", "End, km 10.00"],
    ]

    expect printed.overview_labels("page-number") == ["1", "2"]
    expect printed.overview_labels("track-name") == ["Bank Path"]
    expect printed.labels("track-name") == [["Bank Path"], ["Bank Path"]]
    expect printed.labels("boundary-name") == [["Reserve"], ["Reserve"]]
    expect printed.labels("water-name")[0] == ["Creek", "Pan"]
  })
}

test "a long book's overview numbers every fifth page, each in its place" with scenarios {
  course = [vec2(0.0, 0.0), vec2(40_000.0, 9000.0), vec2(90_000.0, -3000.0)]
  with_tool(() => {
    printed = check_book(course, [], :a5, 10_000, 100)
    expect read_sheets("page").size == 50  // That's 92.4 km, at 1.86 km to a page.
    expect printed.overview_labels("page-number") == List.filled_by(10, at => "{5 * (at + 1)}")
  })
}

test "the overview shows the outlines of pages that lie in a lake" with scenarios {
  shore = "[[[-9000, -9000], [20000, -9000], [20000, 20000], [-9000, 20000]]]"
  with_tool(() => {
    figures = figures_on("overview", [river(), feature_json("water", "Kariba", "Polygon", shore)])
    expect first_of(figures, "lake") < first_of(figures, "page-outline")
  })
}

test "the overview names a branch however short it is, or else warns" with scenarios {
  features = [
    river(),
    branch_json("Sand River", "[[6000, 8000], [14000, 2000]]"),
    branch_json("Little Spring Creek", "[[3000, 4000], [3080, 3940]]"),
    branch_json("Long ".repeat(99), "[[0, 0], [900, 0]]"),
  ]

  with_tool(() => {
    figures = figures_on("overview", features)
    expect figures.filter(figure => figure.is_a("branch-name")).map(name => name.words)
      == ["Sand River", "Little Spring Creek"]
    expect figures.count(figure => figure.is_a("leader")) == 1
    expect first_of(figures, "leader") < first_of(figures, "page-number")
    expect figures.any(figure => figure.words.starts_with("15.00 km and 11.00 km of branches on 7"))
    expect run_command("in -o book").stderr
      == "mapbook: warning: there was no room to name 1 branch on the overview\n"
  })
}

// Checks any name that the only page gives this water, and returns how many there are. The page
// shows 186 by 104 m of ground around the origin.
fn count_water_names(rings: [List<Place>]) -> Int {
  features = [
    feature_json("route", "", "LineString", "[[-1, 0], [1, 0]]"),
    feature_json("water", "Kariba", "Polygon", lines_json(rings)),
  ]

  map = map_on("page-001", features, "--paper a5 --scale 1000")
  names = ranger.of_class(map, "water-name")
  for name in names {
    reading.check_pond_name(map, name, map[first_of(map, "lake")], [], [])
  }

  names.size
}

test "a lake is named on a page of open water, but not on one that's all island" with scenarios {
  (shore, island) = (ring_around(vec2(0.0, 0.0), 900.0), ring_around(vec2(0.0, 0.0), 500.0))
  with_tool(() => {
    expect count_water_names([shore]) == 1
    expect count_water_names([shore, island]) == 0
  })
}

data Corner { east: i8, north: i8 }

type Ring = List<Corner> where 3 <= it.size <= 8

test "water of any shape is only named in it or by its shore" (shore: Ring, island: Ring?)
    with scenarios {
  rings = [some(shore), island].filter_map(ring => {
    corners = (try ring).map(corner => vec2(F64(corner.east), F64(corner.north)) * 2.0)
    corners + [corners[0]]
  })

  with_tool(() => { expect count_water_names(rings) <= 1 })
}

test "a long name begins at its dot, however wide the font is" with scenarios {
  name = "Шишижский шлюз широкий мыс"
  with_tool(() => {
    figures = figures_on("page-001", [river(), feature_json("site", name, "Point", "[2400, 2000]")])
    [label, dot] = figures.filter(figure => figure.words == name) else panic("expected two figures")
    expect label.anchor == "start" and (label.place().x - dot.place().x).is_near(2.0, 0.02)
  })
}

// Checks that each site's name reads as its own, and returns how many there are.
fn count_site_names(map: [Figure]) -> Int {
  names = map.filter(figure => figure.class == "halo")
  for name in names {
    place = reading.dot_for(map, name, "site", reach: 2)
    expect map.any(dot => dot.class == "site" and dot.words == name.words and dot.place() == place)
  }

  names.size
}

test "a camp and a well that are close together don't swap names" with scenarios {
  features = [
    one_page_river(),
    site_json("Camp", "[2840, 90]"),
    site_json("Well", "[2920, 110]"),
    site_json("Snare Line", "[2720, 120]"),
  ]

  with_tool(() => {
    expect printed_for(features) == "page 1: km 0.00 to 5.00\n"
    expect count_site_names(map_on("page-001", features)) == 3
  })
}

test "in any cluster of sites, each has a name that reads as its own" (seed: u32) with scenarios {
  var rng = random.new(seed)

  // These are in the open, at a mark, at a junction and at a match line.
  center =
    [vec2(4500.0, 600.0), vec2(2000.0, 0.0), vec2(3300.0, 0.0), vec2(6611.0, 0.0)][rng.below(4)]
  span = [0.0, 100.0, 300.0, 600.0][rng.below(4)]
  sites = List.filled_by(2 + rng.below(24), at => {
    name = ["W", "Camp ", "Old Snare Line "][rng.below(3)]
    site_json("{name}{at}", coordinates(scatter(edit rng, center, span)))
  })

  with_tool(() => {
    map = map_on("page-001", [short_river(), reed_creek()] + sites)
    expect count_site_names(map) == sites.size
  })
}

test "in a crowd, every dot is drawn, and the names that are left out are counted" with scenarios {
  features = [one_page_river()] + List.filled(50, site_json("Camp ".repeat(25), "[2500, 500]"))
  with_tool(() => {
    map = map_on("page-001", features)
    expect map.count(figure => figure.is_a("site")) == 50
    expect run_command("in -o book").stderr
      == "mapbook: warning: there was no room to name {50 - count_site_names(map)} sites on the map\n"
  })
}

test "fifty sites at one spot are all named, since the rest of the page is empty" with scenarios {
  features = [one_page_river()] + List.filled(50, site_json("Camp", "[2500, 500]"))
  with_tool(() => { expect count_site_names(map_on("page-001", features)) == 50 })
}

// Checks that each of the overview's numbers reads as its own page's, and returns them.
fn page_numbers_on(map: [Figure]) -> List<Int> {
  outlines = ranger.of_class(map, "page-outline")
  ranger.of_class(map, "page-number").map(label => {
    number = label.words.to_int() else panic("expected a page")
    reading.check_page_number(map, label, outlines[number - 1].lines[0])
    number
  })
}

test "a creek's page number isn't swapped with the river's, or under a dot" with scenarios {
  (route, creek, pages) = each(
    ("[[0, 0], [400000, 0]]", "[[34000, 0], [34000, 5000]]", 62),
    ("[[0, 0], [400000, 0]]", "[[51000, 0], [51000, 8000]]", 63),
    (
      "[[0, 0], [-700, 0], [-2000, 600], [-48000, -9200]]",
      "[[-1700, 500], [-1000, -1500], [1000, -700]]",
      9,
    ),
  )

  with_tool(() => {
    map = map_on("overview", [route_json(route), branch_json("Fig Creek", creek)])
    step = if pages == 9 { 1 } else { 2 }
    expect page_numbers_on(map) == List.filled_by(pages / step, at => (at + 1) * step)
    expect map.count(figure => figure.words is "Start" | "End" | "Fig Creek") == 3
  })
}

test "however pages crowd the overview, each number is there and reads as its own" (seed: u32)
    with scenarios {
  var rng = random.new(seed)

  // The first two have large outlines, and the others have dots. Every page is numbered.
  length = [20_000.0, 50_000.0, 60_000.0, 65_000.0][rng.below(4)]
  first = [0.0, length / 2.0, length - 3000.0][rng.below(3)]
  span = [500.0, 3000.0][rng.below(2)]
  creeks = List.filled_by(rng.below(12), at => {
    start = vec2(first + rng.float() * span, 0.0)
    end = scatter(edit rng, start + vec2(0.0, span * 0.7), span)
    branch_json("Creek {at}", line_json([start, end]))
  })

  with_tool(() => {
    map = map_on("overview", [route_json("[[0, 0], [{length}, 0]]")] + creeks, "--paper a5")
    expect page_numbers_on(map).size == read_sheets("page").size
    expect map.count(figure => figure.is_a("branch-name")) == creeks.size
  })
}

data Pond { name: Text, rings: Text }

fn rectangle(west: Int, south: Int, east: Int, north: Int) -> Text {
  "[[{west}, {south}], [{east}, {south}], [{east}, {north}], [{west}, {north}]]"
}

// Checks that the only page and the overview give each pond a name that reads as its own, unless it
// has none. `overlap` takes two of their indexes.
fn check_ponds(ponds: [Pond], overlap: fn(Int, Int) -> Bool) {
  features = [one_page_river()]
    + ponds.map(pond => feature_json("water", pond.name, "Polygon", "[{pond.rings}]"))
  expect printed_for(features) == "page 1: km 0.00 to 5.00\n"
  for sheet in ["page-001", "overview"] {
    map = map_on(sheet, features)
    drawn = ranger.of_class(map, "lake")
    expect drawn.size == ponds.size
    for at, pond in ponds {
      if pond.name == "" { continue }
      [name] = map.filter(figure => figure.words == pond.name) else panic("expected one name")
      others = List.filled_by(ponds.size, other => other).filter(other => other != at)
      apart = others.filter(other => not overlap(at, other)).map(other => drawn[other])
      reading.check_pond_name(map, name, drawn[at], others.map(other => drawn[other]), apart)
    }
  }
}

test "a pond's name isn't put in its neighbor" with scenarios {
  oxbow = "[[1000, 1000], [1040, 1000], [1040, 1660], [1700, 1660], [1700, 1700], [1000, 1700]]"
  ponds = each(
    [
      Pond { name: "Oxbow", rings: oxbow },
      Pond { name: "Salt Pan", rings: rectangle(1160, 1200, 1540, 1500) },
    ],
    [
      Pond { name: "Salt Pool", rings: rectangle(1000, 1000, 1100, 1100) },
      Pond { name: "Sweet Pan", rings: rectangle(700, 780, 1400, 990) },
    ],
  )

  with_tool(() => check_ponds(ponds, (_, _) => false))
}

test "among any ponds, each has a name that reads as its own" (seed: u32) with scenarios {
  var rng = random.new(seed)

  // They're on a grid, so that many touch, overlap or lie inside another. Some have no name.
  (unit, most) = ([20, 50][rng.below(2)], [3, 8, 20][rng.below(3)])
  sides = List.filled_by(2 + rng.below(10), _ => {
    (west, south) = (2000 + unit * rng.below(16), unit * rng.below(16) - 200)
    (west, south, west + unit * (1 + rng.below(most)), south + unit * (1 + rng.below(most)))
  })

  ponds = List.filled_by(sides.size, at => {
    (west, south, east, north) = sides[at]
    name = ["", "P{at}", "Pan {at}", "Buffalo Wallow {at}"][rng.below(4)]
    Pond { name, rings: rectangle(west, south, east, north) }
  })

  with_tool(() => check_ponds(ponds, (first, second) => {
    (a, b) = (sides[first], sides[second])
    a.0 < b.2 and b.0 < a.2 and a.1 < b.3 and b.1 < a.3
  }))
}

test "a pond on an island isn't named on the lake around it" with scenarios {
  lake = "{rectangle(1000, 200, 3000, 1800)}, {rectangle(1900, 900, 2100, 1100)}"
  ponds = [
    Pond { name: "Island Spring", rings: rectangle(1980, 980, 2020, 1020) },
    Pond { name: "Kariba", rings: lake },
  ]

  with_tool(() => check_ponds(ponds, (_, _) => false))
}

test "a pond is named on a page that's all marsh, however little the two overlap" with scenarios {
  marsh = "{rectangle(-9000, -9000, 19_000, 9000)}, {rectangle(1900, 900, 2100, 1100)}"
  spring = each(rectangle(500, 500, 540, 540), rectangle(1980, 980, 2020, 1102))
  ponds = [Pond { name: "Hidden Spring", rings: spring }, Pond { name: "Marsh", rings: marsh }]
  with_tool(() => check_ponds(ponds, (_, _) => true))
}

test "the river's distance isn't put by the end of a creek that shares its page" with scenarios {
  features = [one_page_river(), branch_json("Fig Creek", "[[1700, 0], [2100, -100]]")]
  with_tool(() => {
    expect printed_for(features, "--share-pages") == """
      page 1: km 0.00 to 5.00
      page 1: Fig Creek km 0.00 to 0.41
      junction: Fig Creek km 0.00 on page 1 joins km 1.70 on page 1

      """

    map = map_on("page-001", features, "--share-pages")
    names = ranger.of_class(map, "mark-name")
    expect names.map(name => name.words)
      == ["Start", "km 1", "km 2", "km 3", "km 4", "End, km 5.00", "End, km 0.41"]
    expect names.map(name => reading.mark_for(map, name))
      == ranger.of_class(map, "mark").map(mark => mark.place())
  })
}

test "however creeks crowd a shared page, each distance reads as its own mark's" (seed: u32)
    with scenarios {
  var rng = random.new(seed)
  mark = 1000.0 * F64(rng.below(3))
  creeks = List.filled_by(1 + rng.below(6), _ => {
    start = vec2(mark + rng.float() * 400.0, 0.0)
    [start, scatter(edit rng, vec2(mark, 0.0), 500.0)].map(place => place)
  })

  course = [vec2(0.0, 0.0), vec2(2400.0, 0.0)]
  with_tool(() => {
    _ = check_book(course, [], :a5, 25_000, 500, creeks, share_pages: true)
  })
}
