// These tests run the real main on a simulated machine.
import random
import vectors { vec2 }
import server/scenarios { CommandResult, run_command, write_file }
import ./end_to_end/commands { figures_on, first_of, map_on, printed_for }
import ./end_to_end/surveys {
  branch_json, coordinates, lines_json, one_page_river, reed_creek, ring_around, river, scatter,
  short_river, site_json,
}
import ./end_to_end/whole_book { check_book }
import ./printer { Figure, Place }
import ./ranger
import ./reading
import ./samples { feature_json, survey_json }

// Runs a test's commands on a machine where the file `in` has a straight route of 15 km.
pub fn with_tool(scene: fn()) {
  scenarios.run(main, autostart: false, files: [("in", survey_json([river()]))], scene)
}

test "prints each page's stretch" with scenarios {
  with_tool(() => {
    expect run_command("in -o book").stdout
      == "page 1: km 0.00 to 6.62\npage 2: km 6.62 to 13.24\npage 3: km 13.24 to 15.00\n"
    expect run_command("in -o book --scale 50000 --paper a3 --margin 0")
      == CommandResult { stdout: "page 1: km 0.00 to 15.00\n" }
  })
}

test "a bad survey exits with 1" with scenarios {
  with_tool(() => {
    write_file("in", survey_json([]))
    expect run_command("in -o book")
      == CommandResult { exit_code: 1, stderr: "mapbook: no feature has the kind \"route\"\n" }
  })
}

test "a missing file or a bad option exits with 2" with scenarios {
  with_tool(() => {
    expect run_command("x -o book")
      == CommandResult { exit_code: 2, stderr: "mapbook: \"x\": no such file or folder\n" }
    expect run_command("in -o book --margin 3000") == CommandResult {
      exit_code: 2,
      stderr: "mapbook: a margin of 3000 m leaves no room for the route on a4 paper at 1:25,000\n",
    }

    expect run_command("in -o book {each("--scale 25", "--margin -1", "--paper a9")}").exit_code
      == 2
  })
}

test "the limit on pages has to be a whole number from 1 up" with scenarios {
  with_tool(() => {
    result =
      run_command("in -o book --max-pages {each("0", "-1", "2.5", "1e3", "many", "")}".trim())
    expect result.exit_code == 2 and result.stdout == "" and result.stderr.contains("--max-pages")
  })
}

test "a route in degrees gets a warning" with scenarios {
  with_tool(() => {
    degrees = feature_json("route", "", "LineString", "[[31.2, -13.1], [31.9, -12.6]]")
    write_file("in", survey_json([degrees]))
    expect run_command("in -o book").stderr.contains("look like degrees")
  })
}

test "a name that can't fit on the map gets a warning" with scenarios {
  with_tool(() => {
    write_file("in", survey_json([
      river(),
      feature_json("site", "Long ".repeat(99), "Point", "[9, 9]"),
    ]))
    expect run_command("in -o book").stderr
      == "mapbook: warning: there was no room to name 1 site on the map\n"
  })
}

test "two stubs that end a meter apart each have their own mark" with scenarios {
  course = [
    vec2(500_000.0, 8_200_000.0),
    vec2(500_007.0, 8_200_003.0),
    vec2(500_027.0, 8_200_003.0),
  ]
  stubs = [1.25, 0.25].map(east => {
    [vec2(7.0 + east, 3.0), vec2(east, 0.0)].map(offset => course[1] + offset)
  })

  with_tool(() => {
    _ = check_book(course, [], :a3, 20_000, 0, stubs, share_pages: true)
  })
}

test "where there's room, every page, mark and feature has its label" with scenarios {
  course = [vec2(0.0, 0.0), vec2(6000.0, 8000.0)]
  with_tool(() => {
    printed = check_book(course, [], :a4, 25_000, 500)
    expect printed.labels("mark-name") == [
      ["Start", "km 1", "km 2", "km 3", "km 4", "km 5", "km 6"],
      ["km 7", "km 8", "km 9", "End, km 10.00"],
    ]

    expect printed.overview_labels("page-number") == ["1", "2"]
    expect printed.overview_labels("track-name") == ["Bank Path"]
    expect printed.labels("track-name") == [["Bank Path"], ["Bank Path"]]
    expect printed.labels("boundary-name") == [["Reserve"], ["Reserve"]]
    expect printed.labels("water-name")[0] == ["Creek", "Pan"]
  })
}

// Checks any name that the only page gives this water, and returns how many there are. The page
// shows 186 by 104 m of ground around the origin.
fn count_water_names(rings: [List<Place>]) -> Int {
  features = [
    feature_json("route", "", "LineString", "[[-1, 0], [1, 0]]"),
    feature_json("water", "Kariba", "Polygon", lines_json(rings)),
  ]

  map = map_on("page-001", features, "--paper a5 --scale 1000")
  names = ranger.of_class(map, "water-name")
  for name in names {
    reading.check_pond_name(map, name, map[first_of(map, "lake")], [], [])
  }

  names.size
}

test "a lake is named on a page of open water, but not on one that's all island" with scenarios {
  (shore, island) = (ring_around(vec2(0.0, 0.0), 900.0), ring_around(vec2(0.0, 0.0), 500.0))
  with_tool(() => {
    expect count_water_names([shore]) == 1
    expect count_water_names([shore, island]) == 0
  })
}

data Corner { east: i8, north: i8 }

type Ring = List<Corner> where 3 <= it.size <= 8

test "water of any shape is only named in it or by its shore" (shore: Ring, island: Ring?)
    with scenarios {
  rings = [some(shore), island].filter_map(ring => {
    corners = (try ring).map(corner => vec2(F64(corner.east), F64(corner.north)) * 2.0)
    corners + [corners[0]]
  })

  with_tool(() => { expect count_water_names(rings) <= 1 })
}

test "a long name begins at its dot, however wide the font is" with scenarios {
  name = "Шишижский шлюз широкий мыс"
  with_tool(() => {
    figures = figures_on("page-001", [river(), feature_json("site", name, "Point", "[2400, 2000]")])
    [label, dot] = figures.filter(figure => figure.words == name) else panic("expected two figures")
    expect label.anchor == "start" and (label.place().x - dot.place().x).is_near(2.0, 0.02)
  })
}

// Checks that each site's name reads as its own, and returns how many there are.
fn count_site_names(map: [Figure]) -> Int {
  names = map.filter(figure => figure.class == "halo")
  for name in names {
    place = reading.dot_for(map, name, "site", reach: 2)
    expect map.any(dot => dot.class == "site" and dot.words == name.words and dot.place() == place)
  }

  names.size
}

test "a camp and a well that are close together don't swap names" with scenarios {
  features = [
    one_page_river(),
    site_json("Camp", "[2840, 90]"),
    site_json("Well", "[2920, 110]"),
    site_json("Snare Line", "[2720, 120]"),
  ]

  with_tool(() => {
    expect printed_for(features) == "page 1: km 0.00 to 5.00\n"
    expect count_site_names(map_on("page-001", features)) == 3
  })
}

test "in any cluster of sites, each has a name that reads as its own" (seed: u32) with scenarios {
  var rng = random.new(seed)

  // These are in the open, at a mark, at a junction and at a match line.
  center =
    [vec2(4500.0, 600.0), vec2(2000.0, 0.0), vec2(3300.0, 0.0), vec2(6611.0, 0.0)][rng.below(4)]
  span = [0.0, 100.0, 300.0, 600.0][rng.below(4)]
  sites = List.filled_by(2 + rng.below(24), at => {
    name = ["W", "Camp ", "Old Snare Line "][rng.below(3)]
    site_json("{name}{at}", coordinates(scatter(edit rng, center, span)))
  })

  with_tool(() => {
    map = map_on("page-001", [short_river(), reed_creek()] + sites)
    expect count_site_names(map) == sites.size
  })
}

test "in a crowd, every dot is drawn, and the names that are left out are counted" with scenarios {
  features = [one_page_river()] + List.filled(50, site_json("Camp ".repeat(25), "[2500, 500]"))
  with_tool(() => {
    map = map_on("page-001", features)
    expect map.count(figure => figure.is_a("site")) == 50
    expect run_command("in -o book").stderr
      == "mapbook: warning: there was no room to name {50 - count_site_names(map)} sites on the map\n"
  })
}

test "fifty sites at one spot are all named, since the rest of the page is empty" with scenarios {
  features = [one_page_river()] + List.filled(50, site_json("Camp", "[2500, 500]"))
  with_tool(() => { expect count_site_names(map_on("page-001", features)) == 50 })
}

data Pond { name: Text, rings: Text }

fn rectangle(west: Int, south: Int, east: Int, north: Int) -> Text {
  "[[{west}, {south}], [{east}, {south}], [{east}, {north}], [{west}, {north}]]"
}

// Checks that the only page and the overview give each pond a name that reads as its own, unless it
// has none. `overlap` takes two of their indexes.
fn check_ponds(ponds: [Pond], overlap: fn(Int, Int) -> Bool) {
  features = [one_page_river()]
    + ponds.map(pond => feature_json("water", pond.name, "Polygon", "[{pond.rings}]"))
  expect printed_for(features) == "page 1: km 0.00 to 5.00\n"
  for sheet in ["page-001", "overview"] {
    map = map_on(sheet, features)
    drawn = ranger.of_class(map, "lake")
    expect drawn.size == ponds.size
    for at, pond in ponds {
      if pond.name == "" { continue }
      [name] = map.filter(figure => figure.words == pond.name) else panic("expected one name")
      others = List.filled_by(ponds.size, other => other).filter(other => other != at)
      apart = others.filter(other => not overlap(at, other)).map(other => drawn[other])
      reading.check_pond_name(map, name, drawn[at], others.map(other => drawn[other]), apart)
    }
  }
}

test "a pond's name isn't put in its neighbor" with scenarios {
  oxbow = "[[1000, 1000], [1040, 1000], [1040, 1660], [1700, 1660], [1700, 1700], [1000, 1700]]"
  ponds = each(
    [
      Pond { name: "Oxbow", rings: oxbow },
      Pond { name: "Salt Pan", rings: rectangle(1160, 1200, 1540, 1500) },
    ],
    [
      Pond { name: "Salt Pool", rings: rectangle(1000, 1000, 1100, 1100) },
      Pond { name: "Sweet Pan", rings: rectangle(700, 780, 1400, 990) },
    ],
  )

  with_tool(() => check_ponds(ponds, (_, _) => false))
}

test "among any ponds, each has a name that reads as its own" (seed: u32) with scenarios {
  var rng = random.new(seed)

  // They're on a grid, so that many touch, overlap or lie inside another. Some have no name.
  (unit, most) = ([20, 50][rng.below(2)], [3, 8, 20][rng.below(3)])
  sides = List.filled_by(2 + rng.below(10), _ => {
    (west, south) = (2000 + unit * rng.below(16), unit * rng.below(16) - 200)
    (west, south, west + unit * (1 + rng.below(most)), south + unit * (1 + rng.below(most)))
  })

  ponds = List.filled_by(sides.size, at => {
    (west, south, east, north) = sides[at]
    name = ["", "P{at}", "Pan {at}", "Buffalo Wallow {at}"][rng.below(4)]
    Pond { name, rings: rectangle(west, south, east, north) }
  })

  with_tool(() => check_ponds(ponds, (first, second) => {
    (a, b) = (sides[first], sides[second])
    a.0 < b.2 and b.0 < a.2 and a.1 < b.3 and b.1 < a.3
  }))
}

test "a pond on an island isn't named on the lake around it" with scenarios {
  lake = "{rectangle(1000, 200, 3000, 1800)}, {rectangle(1900, 900, 2100, 1100)}"
  ponds = [
    Pond { name: "Island Spring", rings: rectangle(1980, 980, 2020, 1020) },
    Pond { name: "Kariba", rings: lake },
  ]

  with_tool(() => check_ponds(ponds, (_, _) => false))
}

test "a pond is named on a page that's all marsh, however little the two overlap" with scenarios {
  marsh = "{rectangle(-9000, -9000, 19_000, 9000)}, {rectangle(1900, 900, 2100, 1100)}"
  spring = each(rectangle(500, 500, 540, 540), rectangle(1980, 980, 2020, 1102))
  ponds = [Pond { name: "Hidden Spring", rings: spring }, Pond { name: "Marsh", rings: marsh }]
  with_tool(() => check_ponds(ponds, (_, _) => true))
}

test "the river's distance isn't put by the end of a creek that shares its page" with scenarios {
  features = [one_page_river(), branch_json("Fig Creek", "[[1700, 0], [2100, -100]]")]
  with_tool(() => {
    expect printed_for(features, "--share-pages") == """
      page 1: km 0.00 to 5.00
      page 1: Fig Creek km 0.00 to 0.41
      junction: Fig Creek km 0.00 on page 1 joins km 1.70 on page 1

      """

    map = map_on("page-001", features, "--share-pages")
    names = ranger.of_class(map, "mark-name")
    expect names.map(name => name.words)
      == ["Start", "km 1", "km 2", "km 3", "km 4", "End, km 5.00", "End, km 0.41"]
    expect names.map(name => reading.mark_for(map, name))
      == ranger.of_class(map, "mark").map(mark => mark.place())
  })
}

test "however creeks crowd a shared page, each distance reads as its own mark's" (seed: u32)
    with scenarios {
  var rng = random.new(seed)
  mark = 1000.0 * F64(rng.below(3))
  creeks = List.filled_by(1 + rng.below(6), _ => {
    start = vec2(mark + rng.float() * 400.0, 0.0)
    [start, scatter(edit rng, vec2(mark, 0.0), 500.0)].map(place => place)
  })

  course = [vec2(0.0, 0.0), vec2(2400.0, 0.0)]
  with_tool(() => {
    _ = check_book(course, [], :a5, 25_000, 500, creeks, share_pages: true)
  })
}
