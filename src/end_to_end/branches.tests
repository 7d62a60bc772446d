// Branches that have pages of their own: where they join, their tags, and those that are refused.
import vectors { vec2 }
import server/scenarios
import ../book
import ../layout { Layout, Paper }
import ../main { with_tool }
import ../ranger/geometry { Place }
import ../ranger/printer { number_in }
import ../samples { feature_json, line_along, survey_json }
import ../survey
import ./commands { check_refused, junction_tags_by_page, printed_for, read_sheets }
import ./surveys {
  Arm, Arms, FewLegs, branch_json, coordinates, draw_arms, line_json, one_page_river, river,
  route_json, short_river, site_json,
}
import ./whole_book { check_book }

test "a branch in two parts gets its own pages, which are headed with its name" with scenarios {
  features = [
    route_json("[[0, 0], [9000, 12000]]"),
    branch_json("Sand River", "[[6000, 8000], [10000, 5000]]"),
    branch_json("Sand River", "[[10000, 5000], [14000, 2000]]"),
  ]

  with_tool(() => {
    expect printed_for(features, "--max-pages 5") == """
      page 1: km 0.00 to 6.62
      page 2: km 6.62 to 13.24
      page 3: km 13.24 to 15.00
      page 4: Sand River km 0.00 to 6.62
      page 5: Sand River km 6.62 to 10.00
      junction: Sand River km 0.00 on page 4 joins km 10.00 on page 2

      """
    expect read_sheets("page").map(page => page.contains("<title>Sand River: Page "))
      == [false, false, false, true, true]
  })
}

test "a gap of 50 m is closed, and a crossing isn't a junction" with scenarios {
  features = [
    route_json("[[0, 0], [12000, 0]]"),
    branch_json("Mupani", "[[4000, 3000], [4000, 50]]"),
    branch_json("Chiwa", "[[9000, 0], [9000, 600], [9800, 600], [9800, -1000]]"),
  ]

  with_tool(() => {
    expect printed_for(features) == """
      page 1: km 0.00 to 6.61
      page 2: km 6.61 to 12.00
      page 3: Mupani km 0.00 to 3.00
      page 4: Chiwa km 0.00 to 3.00
      junction: Mupani km 0.00 on page 3 joins km 4.00 on page 1
      junction: Chiwa km 0.00 on page 4 joins km 9.00 on page 2

      """
  })
}

test "a branch may join one that's later in the file, or join twice" with scenarios {
  features = [
    branch_json("Dry Creek", "[[13200, 2600], [14400, 4200]]"),
    branch_json("Sand River", "[[6000, 8000], [14000, 2000]]"),
    route_json("[[0, 0], [9000, 12000]]"),
    branch_json("Hippo Channel", "[[4800, 6400], [4000, 7000], [2200, 4600], [3000, 4000]]"),
  ]

  with_tool(() => {
    expect printed_for(features) == """
      page 1: km 0.00 to 6.62
      page 2: km 6.62 to 13.24
      page 3: km 13.24 to 15.00
      page 4: Sand River km 0.00 to 6.62
      page 5: Sand River km 6.62 to 10.00
      page 6: Dry Creek km 0.00 to 2.00
      page 7: Hippo Channel km 0.00 to 5.00
      junction: Sand River km 0.00 on page 4 joins km 10.00 on page 2
      junction: Dry Creek km 0.00 on page 6 joins Sand River km 9.00 on page 5
      junction: Hippo Channel km 0.00 on page 7 joins km 8.00 on page 2
      junction: Hippo Channel km 5.00 on page 7 joins km 5.00 on page 1

      """
  })
}

test "branches may join at one spot, or at the route's very end" with scenarios {
  features = [
    route_json("[[0, 0], [12000, 0]]"),
    branch_json("North Creek", "[[3000, 0], [3000, 2000]]"),
    branch_json("South Creek", "[[3000, -1500], [3000, 0]]"),
    branch_json("Delta Arm", "[[12000, 0], [12600, 800]]"),
  ]

  with_tool(() => {
    expect printed_for(features) == """
      page 1: km 0.00 to 6.61
      page 2: km 6.61 to 12.00
      page 3: North Creek km 0.00 to 2.00
      page 4: South Creek km 0.00 to 1.50
      page 5: Delta Arm km 0.00 to 1.00
      junction: North Creek km 0.00 on page 3 joins km 3.00 on page 1
      junction: South Creek km 0.00 on page 4 joins km 3.00 on page 1
      junction: Delta Arm km 0.00 on page 5 joins km 12.00 on page 2

      """
  })
}

test "a stub of 30 m joins at both ends, and the step back counts in its length" with scenarios {
  with_tool(() => {
    expect printed_for([one_page_river(), branch_json("Stub", "[[2000, 0], [2000, 30]]")]) == """
      page 1: km 0.00 to 5.00
      page 2: Stub km 0.00 to 0.06
      junction: Stub km 0.00 on page 2 joins km 2.00 on page 1
      junction: Stub km 0.06 on page 2 joins km 2.00 on page 1

      """
  })
}

test "a creek on a long river gets the page after the river's last" with scenarios {
  creek = branch_json("Fig Creek", "[[34000, 0], [34000, 5000]]")
  with_tool(() => {
    printed = printed_for([route_json("[[0, 0], [400000, 0]]"), creek]).lines()
    expect printed[5] == "page 6: km 33.06 to 39.67"
    expect printed[60..] == [
      "page 61: km 396.69 to 400.00",
      "page 62: Fig Creek km 0.00 to 5.00",
      "junction: Fig Creek km 0.00 on page 62 joins km 34.00 on page 6",
    ]
  })
}

test "a branch's name can't control the terminal" with scenarios {
  features = [
    river(),
    branch_json("A\u{1b}[2J", "[[0, 0], [0, -900]]"),
    site_json("Hut", "[0, -9000]"),
  ]

  with_tool(() => { expect printed_for(features).count("A\u{fffd}[2J km") == 3 })
}

test "a bad branch, or one that passes the limit, leaves the old book alone" with scenarios {
  (route, branch, options, message) = each(
    (
      "[[0, 0], [9000, 12000]]",
      branch_json("Sand River", "[[6000, 8000], [22000, -4000]]"),
      "--max-pages 6",
      "the route needs more than --max-pages 6 at 1:25,000; "
        + "its longest step is 20.00 km, from (6000, 8000) to (22000, -4000)",
    ),
    (
      "[[0, 0], [12000, 0]]",
      branch_json("Mupani", "[[4000, 3000], [4000, 51]]"),
      "",
      "the branch \"Mupani\" has no end within 50 m of the route, or of a branch that leads to it",
    ),
    (
      "[[0, 0], [9000, 12000]]",
      `{"properties": {"kind": "branch"},`
        + `"geometry": {"type": "LineString", "coordinates": [[3000, 4000], [7000, 1000]]}}`,
      "",
      "\"features[1].properties.name\": is needed for a branch",
    ),
  )

  with_tool(() => check_refused([route_json(route), branch], options, message))
}

test "a branch that ends on a later one has a junction there, with a tag on both pages"
    with scenarios {
  cut = branch_json("Cut", "[[2000, 0], [8000, 3000]]")
  with_tool(() => {
    expect printed_for([short_river(), cut, branch_json("Sand", "[[8000, 0], [8000, 9000]]")])
      == """
        page 1: km 0.00 to 6.61
        page 2: km 6.61 to 10.00
        page 3: Cut km 0.00 to 6.62
        page 4: Cut km 6.62 to 6.71
        page 5: Sand km 0.00 to 6.61
        page 6: Sand km 6.61 to 9.00
        junction: Cut km 0.00 on page 3 joins km 2.00 on page 1
        junction: Cut km 6.71 on page 4 joins Sand km 3.00 on page 5
        junction: Sand km 0.00 on page 5 joins km 8.00 on page 2

        """
    expect junction_tags_by_page()[3..5] == ["Sand: page 5", "Cut: page 4, Test River: page 2"]
  })
}

test "a branch steps across 50 m to a later one, but not across 60" with scenarios {
  sand = branch_json("Sand", "[[8000, 0], [8000, 5000]]")
  near = branch_json("Cut", "[[5000, 0], [5000, 1000], [7950, 1000]]")
  far = branch_json("Cut", "[[5000, 0], [5000, 1000], [7940, 1000]]")
  with_tool(() => {
    expect printed_for([short_river(), near, sand]) == """
      page 1: km 0.00 to 6.61
      page 2: km 6.61 to 10.00
      page 3: Cut km 0.00 to 4.00
      page 4: Sand km 0.00 to 5.00
      junction: Cut km 0.00 on page 3 joins km 5.00 on page 1
      junction: Cut km 4.00 on page 3 joins Sand km 1.00 on page 4
      junction: Sand km 0.00 on page 4 joins km 8.00 on page 2

      """
    expect printed_for([short_river(), far, sand]) == """
      page 1: km 0.00 to 6.61
      page 2: km 6.61 to 10.00
      page 3: Cut km 0.00 to 3.94
      page 4: Sand km 0.00 to 5.00
      junction: Cut km 0.00 on page 3 joins km 5.00 on page 1
      junction: Sand km 0.00 on page 4 joins km 8.00 on page 2

      """
  })
}

test "a branch that forks at its end gains no junction" with scenarios {
  features = [
    route_json("[[0, 0], [5000, 0]]"),
    branch_json("Fig Creek", "[[2000, 0], [2000, 3000]]"),
    branch_json("East Fork", "[[2000, 3000], [4000, 3000]]"),
    branch_json("West Fork", "[[2000, 2970], [500, 2970]]"),
  ]

  with_tool(() => {
    expect printed_for(features) == """
      page 1: km 0.00 to 5.00
      page 2: Fig Creek km 0.00 to 3.00
      page 3: East Fork km 0.00 to 2.00
      page 4: West Fork km 0.00 to 1.50
      junction: Fig Creek km 0.00 on page 2 joins km 2.00 on page 1
      junction: East Fork km 0.00 on page 3 joins Fig Creek km 3.00 on page 2
      junction: West Fork km 0.00 on page 4 joins Fig Creek km 2.97 on page 2

      """
  })
}

test "a ranger can rely on the book where a branch ends on a later one" with scenarios {
  course = [vec2(0.0, 0.0), vec2(10_000.0, 0.0)]
  branches: List<List<Place>> = [
    [vec2(each(2000.0, 7500.0), 0.0), vec2(7970.0, 600.0)],
    [vec2(8000.0, 0.0), vec2(8000.0, each(900.0, 9000.0))],
  ]

  with_tool(() => {
    _ = check_book(course, [], :a4, 25_000, 500, branches, share_pages: each(false, true))
  })
}

test "a junction's two tags give the other line and its page" with scenarios {
  (name, title) = each(("Luka", "Luka"), ("", "Route"))
  features = [
    feature_json("route", name, "LineString", "[[0, 0], [9000, 12000]]"),
    branch_json("Sand River", "[[6000, 8000], [14000, 2000]]"),
    branch_json("Long ".repeat(99), "[[13200, 2600], [14400, 4200]]"),
  ]

  with_tool(() => {
    _ = printed_for(features)
    expect junction_tags_by_page()
      == ["", "Sand River: page 4", "", "{title}: page 2", "page 6", "Sand River: page 5"]
  })
}

test "a junction right at a match line is on the later page" with scenarios {
  course = [vec2(0.0, 0.0), vec2(12_000.0, 0.0)]
  with_tool(() => {
    chosen = Layout.of(:a4, 25_000, 500) else panic("no room")
    lines = survey.parse(survey_json([route_json(line_json(course))])).network.lines
    handover = book.plan(lines, chosen, 9).pages[0].end
    (before, at) = (F64(handover - 1) / 1000.0, F64(handover) / 1000.0)
    branches: List<List<Place>> = [
      [vec2(before, 0.0), vec2(before, 900.0)],
      [vec2(at, 0.0), vec2(at, -900.0)],
    ]
    expect check_book(course, [], :a4, 25_000, 500, branches).labels("junction-name")
      == [["Arm 0: page 3"], ["Arm 1: page 4"], ["Luka: page 1"], ["Luka: page 2"]]
  })
}

test "a dozen junctions fit on any paper, even in a corner by a match line" with scenarios {
  share_pages = each(false, true)
  (paper, margin, apart) = (each(Paper.all), each(0, 500), each(0.0, 60.0))
  course = [vec2(0.0, 0.0), vec2(0.0, 15_000.0)]
  with_tool(() => {
    options = "--paper {paper.name} --margin {margin}"
    first_page = printed_for([route_json(line_json(course))], options).lines()[0]
    handover = number_in(first_page.cut_last(' ').1 else "") * 1000.0
    branches = List.filled_by(12, at => {
      start = vec2(0.0, handover + 10.0 + F64(at) * apart)
      angle = F64(at) * 0.5 + 0.3
      [start, start + vec2(angle.sin(), angle.cos()) * 700.0].map(place => place)
    })

    printed = check_book(course, [], paper, 25_000, margin, branches, share_pages)
    expect printed.labels("junction-name")[1].size >= 12
  })
}

test "a page with no room for its tags is refused, and the old book stays" with scenarios {
  arms = List.filled_by(
    90,
    at => branch_json("Arm {at}", "[[9000, 12000], [{9900 + 60 * at}, {17400 - 60 * at}]]"),
  )
  message =
    "page 2 has no room for all of its junctions' tags; " + "try larger paper or a smaller --scale"
  with_tool(() => check_refused([river()] + arms, "--paper a5 --scale 50000", message))
}

test "a ranger can rely on the book for any branches" (
  legs: FewLegs,
  arms: Arms,
  paper: Paper,
  margin: u8,
) with scenarios {
  course = line_along(legs).map(place => vec2(place.x, place.y))
  branches = draw_arms(course, arms)
  places = branches.flat_map(line => [line[2], line[2] + vec2(-5000.0, 7000.0)])
  with_tool(() => {
    printed = check_book(course, places, paper, 20_000, Int(margin) * 3, branches)
    expect printed.overview_labels("branch-name").size == branches.size
  })
}
