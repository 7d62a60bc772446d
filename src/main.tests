// These tests run the real main on a simulated machine, and try its options and exit codes. Those
// in end_to_end/ run it in the same way, with a file for each subject.
import server/scenarios { CommandResult, run_command, write_file }
import ./end_to_end/surveys { river }
import ./samples { feature_json, survey_json }

// Runs a test's commands on a machine where the file `in` has a straight route of 15 km.
pub fn with_tool(scene: fn()) {
  scenarios.run(main, autostart: false, files: [("in", survey_json([river()]))], scene)
}

test "prints each page's stretch" with scenarios {
  with_tool(() => {
    expect run_command("in -o book").stdout
      == "page 1: km 0.00 to 6.62\npage 2: km 6.62 to 13.24\npage 3: km 13.24 to 15.00\n"
    expect run_command("in -o book --scale 50000 --paper a3 --margin 0")
      == CommandResult { stdout: "page 1: km 0.00 to 15.00\n" }
  })
}

test "a bad survey exits with 1" with scenarios {
  with_tool(() => {
    write_file("in", survey_json([]))
    expect run_command("in -o book")
      == CommandResult { exit_code: 1, stderr: "mapbook: no feature has the kind \"route\"\n" }
  })
}

test "a missing file or a bad option exits with 2" with scenarios {
  with_tool(() => {
    expect run_command("x -o book")
      == CommandResult { exit_code: 2, stderr: "mapbook: \"x\": no such file or folder\n" }
    expect run_command("in -o book --margin 3000") == CommandResult {
      exit_code: 2,
      stderr: "mapbook: a margin of 3000 m leaves no room for the route on a4 paper at 1:25,000\n",
    }

    expect run_command("in -o book {each("--scale 25", "--margin -1", "--paper a9")}").exit_code
      == 2
  })
}

test "the limit on pages has to be a whole number from 1 up" with scenarios {
  with_tool(() => {
    result =
      run_command("in -o book --max-pages {each("0", "-1", "2.5", "1e3", "many", "")}".trim())
    expect result.exit_code == 2 and result.stdout == "" and result.stderr.contains("--max-pages")
  })
}

test "a route in degrees gets a warning" with scenarios {
  with_tool(() => {
    degrees = feature_json("route", "", "LineString", "[[31.2, -13.1], [31.9, -12.6]]")
    write_file("in", survey_json([degrees]))
    expect run_command("in -o book").stderr.contains("look like degrees")
  })
}
