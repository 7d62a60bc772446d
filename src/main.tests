// These tests run the real main on a simulated machine, and try its options and exit codes. Those
// in end_to_end/ run it in the same way, with a file for each subject.
import server/scenarios { CommandResult, run_command }
import ./end_to_end/commands { book_in, check_refused, printed_for, read_sheet, run_on }
import ./end_to_end/surveys { coordinates, one_page_river, river, route_json, site_json }
import ./samples { feature_json, survey_json }

// Runs a test's commands on a machine where the file `in` has a straight route of 15 km.
pub fn with_tool(scene: fn()) {
  scenarios.run(main, autostart: false, files: [("in", survey_json([river()]))], scene)
}

test "prints each page's stretch" with scenarios {
  with_tool(() => {
    expect run_command("in -o book").stdout
      == "page 1: km 0.00 to 6.62\npage 2: km 6.62 to 13.24\npage 3: km 13.24 to 15.00\n"
    expect run_command("in -o book --scale 50000 --paper a3 --margin 0")
      == CommandResult { stdout: "page 1: km 0.00 to 15.00\n" }
  })
}

test "the tiny survey in README.md gives the book that it describes" with scenarios {
  features = [
    feature_json("route", "Luka River", "LineString", "[[0, 0], [6000, 2000], [9000, 8000]]"),
    site_json("Ford Camp", "[3000, 1200]"),
  ]

  with_tool(() => {
    expect run_on(features)
      == CommandResult { stdout: "page 1: km 0.00 to 6.73\npage 2: km 6.73 to 13.03\n" }
    expect book_in("book").keys().sorted()
      == ["index-001.svg", "overview.svg", "page-001.svg", "page-002.svg"]
    expect read_sheet("index-001").contains(">1 D3<")
  })
}

test "a route's parts are joined across a gap of half a meter" with scenarios {
  lower = "[[[1800, 2400.5], [4000, 2400.5]], [[4000, 2400.5], [4000, 900]]]"
  features = [
    route_json("[[0, 0], [1800, 2400]]"),
    feature_json("route", "Lower River", "MultiLineString", lower),
    site_json("Lookout", "[7000, 1500]"),
  ]

  with_tool(() => {
    expect printed_for(features, "--paper a5 --scale 10000 --margin 100") == """
      page 1: km 0.00 to 1.86
      page 2: km 1.86 to 3.93
      page 3: km 3.93 to 6.27
      page 4: km 6.27 to 6.70
      not on any page: Lookout, 3.00 km at 090° from km 6.10 on page 3

      """
  })
}

test "a route whose parts are 2 m apart is refused" with scenarios {
  parts = [route_json("[[0, 0], [3000, 0]]"), route_json("[[3002, 0], [5000, 0]]")]
  message = "\"features[1].geometry\": "
    + "has a part of the route that doesn't begin where the one before ends"
  with_tool(() => check_refused(parts, "", message))
}

test "a bad survey exits with 1" with scenarios {
  with_tool(() => {
    expect run_on([])
      == CommandResult { exit_code: 1, stderr: "mapbook: no feature has the kind \"route\"\n" }
  })
}

test "a missing file or a bad option exits with 2" with scenarios {
  with_tool(() => {
    expect run_command("x -o book")
      == CommandResult { exit_code: 2, stderr: "mapbook: \"x\": no such file or folder\n" }
    expect run_command("in -o book --margin 3000") == CommandResult {
      exit_code: 2,
      stderr: "mapbook: a margin of 3000 m leaves no room for the route on a4 paper at 1:25,000\n",
    }

    expect run_command("in -o book {each("--scale 25", "--margin -1", "--paper a9")}").exit_code
      == 2
  })
}

test "a margin that's a meter too wide for the paper exits with 2" with scenarios {
  with_tool(() => {
    expect run_on([one_page_river()], "--margin 2063") == CommandResult {
      exit_code: 2,
      stderr: "mapbook: a margin of 2063 m leaves no room for the route on a4 paper at 1:25,000\n",
    }
  })
}

test "the limit on pages has to be a whole number from 1 up" with scenarios {
  with_tool(() => {
    result =
      run_command("in -o book --max-pages {each("0", "-1", "2.5", "1e3", "many", "")}".trim())
    expect result.exit_code == 2 and result.stdout == "" and result.stderr.contains("--max-pages")
  })
}

test "a route in degrees gets a warning" with scenarios {
  with_tool(() => {
    expect run_on([route_json("[[31.2, -13.1], [31.9, -12.6]]")]) == CommandResult {
      stdout: "page 1: km 0.00 to 0.00\n",
      stderr: "mapbook: warning: the route's coordinates look like degrees, but they're read as meters\n",
    }
  })
}
