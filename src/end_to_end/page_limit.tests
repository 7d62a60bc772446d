// A book that needs more than `--max-pages` is refused, and any other isn't changed by it.
import vectors { vec2 }
import server/scenarios { CommandResult, main_host, run_command, write_file }
import ../main { with_tool }
import ../samples { Leg, line_along, survey_json }
import ./commands { book_in, check_refused, read_sheets, run_on }
import ./surveys { line_json, route_json }

test "a book of exactly the limit is made, and a refusal makes no folder" with scenarios {
  with_tool(() => {
    expect run_command("in -o book --max-pages 2") == CommandResult {
      exit_code: 1,
      stderr: "mapbook: the route needs more than --max-pages 2 at 1:25,000; "
        + "its longest step is 15.00 km, from (0, 0) to (9000, 12000)\n",
    }

    main_host().edit_disk(disk => { expect not disk.is_folder("book") })
    expect run_command("in -o book --max-pages 3") == CommandResult {
      stdout: "page 1: km 0.00 to 6.62\npage 2: km 6.62 to 13.24\npage 3: km 13.24 to 15.00\n",
    }

    main_host().edit_disk(disk => { expect disk.is_folder("book") })
  })
}

test "a stray point is refused, and the old book stays" with scenarios {
  stray = "[[412000, 8560000], [413000, 8561000], [0, 0], [414000, 8561500], [415000, 8562000]]"
  message = "the route needs more than --max-pages 500 at 1:25,000; "
    + "its longest step is 8571.50 km, from (0, 0) to (414000, 8561500)"
  with_tool(() => check_refused([route_json(stray)], "", message))
}

test "a refusal gives the limit, the scale and the step in whole meters" with scenarios {
  (line, options, limit, step) = each(
    ("[[0, 0], [3312000, 0]]", "", "500 at 1:25,000", "3312.00 km, from (0, 0) to (3312000, 0)"),
    (
      "[[0, 0], [900000000, 0]]",
      "--scale 100",
      "500 at 1:100",
      "900000.00 km, from (0, 0) to (900000000, 0)",
    ),
    (
      "[[-0.4, 7.6], [-1e9, -2.7], [-0.4, 7.6]]",
      "--max-pages 1000",
      "1000 at 1:25,000",
      "1000000.00 km, from (0, 8) to (-1000000000, -3)",
    ),
  )

  with_tool(() => {
    expect run_on([route_json(line)], options) == CommandResult {
      exit_code: 1,
      stderr: "mapbook: the route needs more than --max-pages {limit}; its longest step is {step}\n",
    }
  })
}

test "a book that fits the limit is the same book, and any other changes nothing" (
  legs: List<Leg>,
  shortfall: u8,
) with scenarios {
  course = line_along(legs).map(place => vec2(place.x, place.y))
  command = "in -o book --paper a5 --scale 10000 --max-pages"
  with_tool(() => {
    write_file("in", survey_json([route_json(line_json(course))]))
    unlimited = run_command("{command} {Int.max_value()}")
    (needed, whole) = (read_sheets("page").size, book_in("book"))
    expect unlimited.exit_code == 0
    expect run_command("{command} {needed}") == unlimited and book_in("book") == whole
    if needed == 1 { return }

    write_file("book/page-001.svg", "an older page")
    earlier = book_in("book")
    for limit in [needed - 1, 1 + Int(shortfall) % (needed - 1)] {
      refused = run_command("{command} {limit}")
      expect refused.exit_code == 1 and refused.stdout == ""
      expect refused.stderr.contains("more than --max-pages {limit} at 1:10,000;")
      expect book_in("book") == earlier
    }
  })
}
