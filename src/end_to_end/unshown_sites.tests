// Directions to the sites that no page shows, as they're printed and in the index.
import vectors { vec2 }
import server/scenarios { CommandResult }
import ../layout { Paper }
import ../main { with_tool }
import ../ranger/index_reading { directions_on }
import ../ranger/printer
import ../ranger/reading
import ../samples { Leg, line_along }
import ./commands { printed_for, read_sheet, read_sheets, run_on }
import ./surveys { branch_json, river, route_json, site_json }
import ./whole_book { check_book }

test "a site that no page shows gets a warning, and no reference" with scenarios {
  with_tool(() => {
    expect run_on([river(), site_json("Depot", "[90000, 0]")]).stderr
      == "mapbook: warning: the index lists 1 site that no page shows\n"
    sheet = read_sheet("index-001")
    expect sheet.contains(">Depot<") and not sheet.contains(`class="reference`)
  })
}

test "directions to sites off the pages are printed last, in the index's order" with scenarios {
  with_tool(() => {
    features = [
      route_json("[[0, 0], [12000, 0], [12000, 9000]]"),
      site_json("Radio Mast", "[11960, 18000]"),
      site_json("Camp 10", "[9000, -7000]"),
      site_json("Ford", "[3000, 100]"),
      site_json("Camp 2", "[-6000, -8000]"),
      site_json("Airstrip", "[18000, -6000]"),
      site_json("Salt Lick", "[5000, 7500]"),
    ]

    expect run_on(features) == CommandResult {
      stdout: """
        page 1: km 0.00 to 6.61
        page 2: km 6.61 to 15.19
        page 3: km 15.19 to 21.00
        not on any page: Airstrip, 8.49 km at 135° from km 12.00 on page 2
        not on any page: Camp 2, 10.00 km at 217° from km 0.00 on page 1
        not on any page: Camp 10, 7.00 km at 180° from km 9.00 on page 2
        not on any page: Radio Mast, 9.00 km at 000° from km 21.00 on page 3
        not on any page: Salt Lick, 7.00 km at 270° from km 19.50 on page 3

        """,
      stderr: "mapbook: warning: the index lists 5 sites that no page shows\n",
    }
  })
}

test "on an out and back, directions start from the way out" with scenarios {
  with_tool(() => {
    features = [
      route_json("[[0, 0], [9000, 12000], [0, 0]]"),
      site_json("Headquarters", "[9400, -800]"),
    ]

    expect run_on(features).stdout == """
      page 1: km 0.00 to 6.62
      page 2: km 6.62 to 13.24
      page 3: km 13.24 to 21.62
      page 4: km 21.62 to 28.24
      page 5: km 28.24 to 30.00
      not on any page: Headquarters, 8.00 km at 127° from km 5.00 on page 1

      """
  })
}

test "directions start from the nearest line, and from the route on a tie" with scenarios {
  features = [
    route_json("[[0, 0], [12000, 0]]"),
    branch_json("Sand River", "[[2000, 0], [2000, 12000]]"),
    site_json("Tie Rock", "[10000, 8000]"),
    site_json("Spring", "[2100, 11000]"),
    site_json("Hut", "[-5000, 9000]"),
    site_json("Mast", "[5000, -9000]"),
  ]

  with_tool(() => {
    expect printed_for(features) == """
      page 1: km 0.00 to 6.61
      page 2: km 6.61 to 12.00
      page 3: Sand River km 0.00 to 6.61
      page 4: Sand River km 6.61 to 12.00
      junction: Sand River km 0.00 on page 3 joins km 2.00 on page 1
      not on any page: Hut, 7.00 km at 270° from Sand River km 9.00 on page 4
      not on any page: Mast, 9.00 km at 180° from km 5.00 on page 1
      not on any page: Tie Rock, 8.00 km at 000° from km 10.00 on page 2

      """
  })
}

test "a site's name can't break its line or control the terminal" with scenarios {
  with_tool(() => {
    expect run_on([river(), site_json("Élan\n\u{1b}[2J", "[0, -9000]")]).stdout.lines().last()
      == "not on any page: Élan \u{fffd}[2J, 9.00 km at 180° from km 0.00 on page 1"
  })
}

test "a ranger can follow the directions to any site off the pages" (
  legs: List<Leg>,
  paper: Paper,
  aside: Leg,
) with scenarios {
  course = line_along(legs).map(place => vec2(place.x, place.y))
  offset = vec2(F64(aside.east), F64(aside.north)) * 90.0
  places = course.flat_map(place => [place + offset, place - offset * 30.0]) + [vec2(0.0, 0.0)]
  with_tool(() => { _ = check_book(course, places, paper, 20_000, 400) })
}

test "on any paper, the index has the printed directions, whole and inside their columns"
    with scenarios {
  paper = each(Paper.all)
  stream =
    branch_json("Sand River" + " of the Long Grass".repeat(each(0, 7)), "[[0, 0], [900, -900]]")
  lines: List<Text> = each([river()], [river(), stream])
  sites = List.filled_by(90, at => {
    name = "Post {at}" + " on the Far Escarpment".repeat(at % 4)
    site_json(name, "[{at * 1000}, {-9 * 10.pow(3 + at % 6)}]")
  })

  with_tool(() => {
    // The sites that are on a page move the others down the columns.
    fords = List.filled(each(0, 18, 19, 29, 30), site_json("Ford", "[9, 9]"))
    printed = printed_for(lines + fords + sites, "--paper {paper.name}").lines()
    sheets = read_sheets("index").map(sheet => printer.print(sheet).figures)
    listed = sheets.flat_map(figures => directions_on(figures))
    expect listed.size == 90
    expect listed.map(line => "not on any page: {line}").join("\n")
      == printed.last_items(90).join("\n")

    for figures in sheets {
      starts = figures.filter(row => row.is_a("unplaced")).map(row => row.place().x)
      for row in figures.filter(row => row.is_a("directions") or row.is_a("note")) {
        next = starts.filter(x => x > row.place().x).min() else F64(paper.width - 4)
        expect row.place().x + reading.text_width(row) <= next - 7.99
      }
    }
  })
}
