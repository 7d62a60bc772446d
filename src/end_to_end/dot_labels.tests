// Sites' names and distances are written wherever there's room, and each reads as its own dot's.
import random
import vectors { vec2 }
import server/scenarios { CommandResult, run_command }
import ../main { with_tool }
import ../ranger/printer { Figure, of_class }
import ../ranger/reading
import ../samples { feature_json }
import ./commands { figures_on, map_on, printed_for, run_on }
import ./surveys {
  branch_json, coordinates, one_page_river, reed_creek, river, scatter, short_river, site_json,
}
import ./whole_book { check_book }

test "where there's room, every page, mark and feature has its label" with scenarios {
  course = [vec2(0.0, 0.0), vec2(6000.0, 8000.0)]
  with_tool(() => {
    printed = check_book(course, [], :a4, 25_000, 500)
    expect printed.labels("mark-name") == [
      ["Start", "km 1", "km 2", "km 3", "km 4", "km 5", "km 6"],
      ["km 7", "km 8", "km 9", "End, km 10.00"],
    ]

    expect printed.overview_labels("page-number") == ["1", "2"]
    expect printed.overview_labels("track-name") == ["Bank Path"]
    expect printed.labels("track-name") == [["Bank Path"], ["Bank Path"]]
    expect printed.labels("boundary-name") == [["Reserve"], ["Reserve"]]
    expect printed.labels("water-name")[0] == ["Creek", "Pan"]
  })
}

test "a long name begins at its dot, however wide the font is" with scenarios {
  name = "Шишижский шлюз широкий мыс"
  with_tool(() => {
    figures = figures_on("page-001", [river(), feature_json("site", name, "Point", "[2400, 2000]")])
    [label, dot] = figures.filter(figure => figure.words == name) else panic("expected two figures")
    expect label.anchor == "start" and (label.place().x - dot.place().x).is_near(2.0, 0.02)
  })
}

test "a name that can't fit on the map gets a warning" with scenarios {
  with_tool(() => {
    (route, place) = each((river(), "[9, 9]"), (one_page_river(), "[2500, 500]"))
    expect run_on([route, site_json("Long ".repeat(99), place)]) == CommandResult {
      stdout: printed_for([route]),
      stderr: "mapbook: warning: there was no room to name 1 site on the map\n",
    }
  })
}

// Checks that each site's name reads as its own, and returns how many there are.
fn count_site_names(map: [Figure]) -> Int {
  names = map.filter(figure => figure.class == "halo")
  for name in names {
    place = reading.site_for(map, name)
    expect map.any(dot => dot.class == "site" and dot.words == name.words and dot.place() == place)
  }

  names.size
}

test "a camp and a well that are close together don't swap names" with scenarios {
  features = [
    one_page_river(),
    site_json("Camp", "[2840, 90]"),
    site_json("Well", "[2920, 110]"),
    site_json("Snare Line", "[2720, 120]"),
  ]

  with_tool(() => {
    expect printed_for(features) == "page 1: km 0.00 to 5.00\n"
    expect count_site_names(map_on("page-001", features)) == 3
  })
}

test "in any cluster of sites, each has a name that reads as its own" (seed: u32) with scenarios {
  var rng = random.new(seed)

  // These are in the open, at a mark, at a junction and at a match line.
  center =
    [vec2(4500.0, 600.0), vec2(2000.0, 0.0), vec2(3300.0, 0.0), vec2(6611.0, 0.0)][rng.below(4)]
  span = [0.0, 100.0, 300.0, 600.0][rng.below(4)]
  sites = List.filled_by(2 + rng.below(24), at => {
    name = ["W", "Camp ", "Old Snare Line "][rng.below(3)]
    site_json("{name}{at}", coordinates(scatter(edit rng, center, span)))
  })

  with_tool(() => {
    map = map_on("page-001", [short_river(), reed_creek()] + sites)
    expect count_site_names(map) == sites.size
  })
}

test "fifty sites at one spot are all named, since the rest of the page is empty" with scenarios {
  features = [one_page_river()] + List.filled(50, site_json("Camp", "[2500, 500]"))
  with_tool(() => { expect count_site_names(map_on("page-001", features)) == 50 })
}

test "in a crowd, every dot is drawn, and the names that are left out are counted" with scenarios {
  features = [one_page_river()] + List.filled(50, site_json("Camp ".repeat(25), "[2500, 500]"))
  with_tool(() => {
    map = map_on("page-001", features)
    expect map.count(figure => figure.is_a("site")) == 50
    expect run_command("in -o book").stderr
      == "mapbook: warning: there was no room to name {50 - count_site_names(map)} sites on the map\n"
  })
}

test "the river's distance isn't put by the end of a creek that shares its page" with scenarios {
  features = [one_page_river(), branch_json("Fig Creek", "[[1700, 0], [2100, -100]]")]
  with_tool(() => {
    expect printed_for(features, "--share-pages") == """
      page 1: km 0.00 to 5.00
      page 1: Fig Creek km 0.00 to 0.41
      junction: Fig Creek km 0.00 on page 1 joins km 1.70 on page 1

      """

    map = map_on("page-001", features, "--share-pages")
    names = of_class(map, "mark-name")
    expect names.map(name => name.words)
      == ["Start", "km 1", "km 2", "km 3", "km 4", "End, km 5.00", "End, km 0.41"]
    expect names.map(name => reading.mark_for(map, name))
      == of_class(map, "mark").map(mark => mark.place())
  })
}

test "two stubs that end a meter apart each have their own mark" with scenarios {
  course = [
    vec2(500_000.0, 8_200_000.0),
    vec2(500_007.0, 8_200_003.0),
    vec2(500_027.0, 8_200_003.0),
  ]
  stubs = [1.25, 0.25].map(east => {
    [vec2(7.0 + east, 3.0), vec2(east, 0.0)].map(offset => course[1] + offset)
  })

  with_tool(() => {
    _ = check_book(course, [], :a3, 20_000, 0, stubs, share_pages: true)
  })
}

test "however creeks crowd a shared page, each distance reads as its own mark's" (seed: u32)
    with scenarios {
  var rng = random.new(seed)
  mark = 1000.0 * F64(rng.below(3))
  creeks = List.filled_by(1 + rng.below(6), _ => {
    start = vec2(mark + rng.float() * 400.0, 0.0)
    [start, scatter(edit rng, vec2(mark, 0.0), 500.0)].map(place => place)
  })

  course = [vec2(0.0, 0.0), vec2(2400.0, 0.0)]
  with_tool(() => {
    _ = check_book(course, [], :a5, 25_000, 500, creeks, share_pages: true)
  })
}
