// mapbook FILE --out FOLDER
//
// Reads a survey and saves its map book. Then prints the stretch that each page holds, the
// junctions, and directions to each site that no page shows.
import cli
import io
import json
import printf
import system
import ./atlas { Atlas }
import ./book { PageLimit }
import ./folder
import ./index
import ./layout { Layout, Meters, Paper, Scale }
import ./map_page
import ./network { BadBranch, Network, Station }
import ./plane { Point, point }
import ./route
import ./survey { RouteProblem, Survey }

// Covers a winding route with turned, overlapping map pages.
data Options {
  file: cli.File,              // the route, branches, features and sites, as GeoJSON in meters
  out: cli.File,               // where to save the book, in place of any that's there
  scale: Scale = 25_000,       // draw every page at 1:N
  margin: Meters?,             // ground to show on each side of the route (default: 2 cm of paper)
  paper: Paper = :a4,          // the size of the sheets
  max_pages: PageLimit = 500,  // refuse a book that needs more map pages than this
  share_pages: Bool,           // give a branch no page of its own if it fits on the one it joins
}

Options is cli.Cli {
  file as "FILE"
  out as "-o --out FOLDER"
  scale as "--scale N"
  margin as "--margin METERS"
  paper as "--paper"
  max_pages as "--max-pages N"
  share_pages as "--share-pages"
}

// The ways that a run can fail. Each one holds the message for the user.
type Failure =
  | bad_survey(Text)
  | too_many_pages(Text)
  | crowded(Text)
  | cannot_start(Text)
  | not_saved(Text)

fn choose_layout(options: Options) -> Layout {
  margin = options.margin else layout.usual_margin(options.scale)
  Layout.of(options.paper, options.scale, margin) else {
    sheet = "{options.paper.name} paper at 1:{options.scale.with_commas()}"
    fail Failure.cannot_start("a margin of {margin} m leaves no room for the route on {sheet}")
  }
}

fn read_survey(file: Path) -> Survey {
  source = io.read(file) catch e { fail Failure.cannot_start("{e}") }
  survey.parse(source) catch e {
    fail Failure.bad_survey(match e {
      json.Error(reason) => "{reason}"
      RouteProblem(problem) => problem.message
      BadBranch(branch) => branch.message()
    })
  }
}

// Points to the longest step, since a stray point is the usual cause.
fn explain_refusal(lines: Network, options: Options) -> Text {
  (from, to) = lines.longest_step()
  length = (from.distance_to(to) / 1000.0).to_fixed(2)
  "the route needs more than --max-pages {options.max_pages} at 1:{options.scale.with_commas()}; "
    + "its longest step is {length} km, from {in_whole_meters(from)} to {in_whole_meters(to)}"
}

fn in_whole_meters(place: Point) -> Text {
  rounded = point(place.x.round(), place.y.round()) + point(0, 0)  // Adding 0 turns -0 into 0.
  "({rounded.x}, {rounded.y})"
}

// A name in the line can't break it or control the terminal.
fn print_line(line: Str) { Console.print(printf.replace_control_chars(line)) }

fn print_pages(whole: Atlas) {
  lines = whole.survey.network
  for at, page in whole.book.pages {
    print_stretch(lines, at + 1, Station { line: page.line, distance: page.start }, page.end)
    for line in whole.book.sharing(at + 1) {
      print_stretch(lines, at + 1, Station { line, distance: 0 }, lines.lines[line].route.length())
    }
  }
}

fn print_stretch(lines: Network, page_number: Int, start: Station, end: route.Distance) {
  print_line("page {page_number}: {lines.describe(start)} to {route.kilometers(end)}")
}

fn run(options: Options) {
  // The folder is only touched to save a book that's within the limit, and has room for its tags.
  claim before folder.save(_, saved) { saved.book.pages.size <= options.max_pages }
  claim before folder.save(_, saved) { map_page.check_room(saved) returned _ }
  claim never uses files except [io.read, folder.save]

  // A run that's refused for any reason never gets as far as the folder.
  claim if fails Failure(failure) and failure is not :not_saved(_) { folder.save never called }

  chosen = choose_layout(options)
  surveyed = read_survey(options.file.path())
  if surveyed.looks_like_degrees() {
    warn("the route's coordinates look like degrees, but they're read as meters")
  }

  whole = Atlas(surveyed, chosen, options.max_pages, options.share_pages) catch _ {
    fail Failure.too_many_pages(explain_refusal(surveyed.network, options))
  }

  map_page.check_room(whole) catch crowded {
    advice = "try larger paper or a smaller --scale"
    fail Failure.crowded("page {crowded.page} has no room for all of its junctions' tags; {advice}")
  }

  unnamed = folder.save(options.out.path(), whole) catch e {
    fail Failure.not_saved("the book wasn't saved in full: {e}")
  }

  print_pages(whole)
  for link in whole.links { print_line("junction: {link.text(whole.survey.network)}") }
  missing = index.off_the_pages(whole.entries)
  for (name, way) in missing { print_line("not on any page: {name}, {way.text()}") }

  if not missing.is_empty() {
    warn("the index lists {missing.size.with_noun("site", "sites")} that no page shows")
  }

  if unnamed.sites > 0 {
    warn("there was no room to name {unnamed.sites.with_noun("site", "sites")} on the map")
  }

  if unnamed.branches > 0 {
    branches = unnamed.branches.with_noun("branch", "branches")
    warn("there was no room to name {branches} on the overview")
  }
}

fn warn(message: Str) { io.print_error("mapbook: warning: {message}") }

// Prints the message on standard error, with any control characters escaped, and returns the code.
fn report_error(exit_code: u8, message: Str) -> u8 {
  io.report(exit_code, "mapbook: {system.unquoted_line(message)}")
}

fn main() -> u8 {
  options = cli.read<Options>("mapbook") catch e { return cli.report(e) }
  run(options) catch failure {
    return match failure {
      :bad_survey(message) | :too_many_pages(message) | :crowded(message) =>
        report_error(1, message)
      :cannot_start(message) => report_error(2, message)
      :not_saved(message) => report_error(3, message)
    }
  }

  0
}
