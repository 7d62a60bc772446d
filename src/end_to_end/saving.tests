// What a run leaves in its folder, even if it fails or another runs at the same time.
import server/scenarios { check_concurrent, read_file, run_command, write_file }
import ../main { with_tool }
import ../samples { feature_json, survey_json }
import ./commands { book_in, run_on }
import ./surveys { one_page_river, river }

test "a new book replaces the old one, and leaves other files alone" with scenarios {
  with_tool(() => {
    expect run_command("in -o book").exit_code == 0
    expect read_file("book/page-003.svg")?.contains("Page 3 of 3") == true
    write_file("book/page-3.svg", "mine")

    expect run_command("in -o book --scale 100000").exit_code == 0
    expect read_file("book/page-001.svg")?.contains("Page 1 of 1") == true
    expect read_file("book/page-002.svg") is none and read_file("book/page-003.svg") is none
    expect read_file("book/page-3.svg") == "mine"
  })
}

test "a bad survey leaves the old book as it was" with scenarios {
  with_tool(() => {
    expect run_command("in -o book").exit_code == 0
    write_file("in", "oops")
    expect run_command("in -o book").exit_code == 1
    expect read_file("book/page-003.svg") is not none
  })
}

test "a book that can't be saved exits with 3" with scenarios {
  with_tool(() => {
    write_file("book", "not a folder")
    result = run_on([each(river(), one_page_river())])
    expect result.exit_code == 3 and result.stdout == ""
    expect result.stderr.starts_with("mapbook: the book wasn't saved in full: ")
  })
}

test "two runs at once leave one whole book" with scenarios {
  with_tool(() => check_concurrent("in -o book --scale 50000", "in -o book --scale 100000"))
}

test "whatever fails, pages of two books are never mixed" with scenarios {
  with_tool(() => {
    expect run_command("in -o book").exit_code == 0
    simulate(() => { _ = run_command("in -o book --scale 50000") })

    pages = [1, 2, 3].filter_map(number => read_file("book/page-00{number}.svg"))
    expect pages.all(page => page.contains(" of 3<")) or pages.all(page => page.contains(" of 2<"))
  })
}

fn is_part_of(found: Map<Text, Text>, whole: Map<Text, Text>) -> Bool {
  found.all((name, file) => whole.get(name) == file)
}

test "whatever fails, all sheets are of one book, and an overview means it's whole" with scenarios {
  with_tool(() => {
    write_file("in", survey_json([river(), feature_json("site", "Ford", "Point", "[8100, 10800]")]))
    expect run_command("in -o book").exit_code == 0
    expect run_command("in -o other --scale 50000").exit_code == 0
    (earlier, later) = (book_in("book"), book_in("other"))
    expect earlier.size == 5 and earlier.all((name, file) => later.get(name) != file)

    simulate(() => {
      result = run_command("in -o book --scale 50000")
      found = book_in("book")
      expect is_part_of(found, earlier) or is_part_of(found, later)
      if result.exit_code == 0 { expect found == later }
      if read_file("book/overview.svg") is not none { expect found == earlier or found == later }
    })

    expect run_command("in -o book --scale 50000").exit_code == 0
    expect book_in("book") == later
  })
}
