// Runs the command inside `with_tool`, and reads back what it saved.
import server/scenarios { CommandResult, main_host, read_file, run_command, write_file }
import ../ranger/printer { Figure }
import ../samples { survey_json }
import ./surveys { river }

pub fn run_on(features: [Text], options: Str = "") -> CommandResult {
  write_file("in", survey_json(features))
  run_command("in -o book {options}".trim())
}

// Returns what's printed for a survey of these features, which has to make a book.
pub fn printed_for(features: [Text], options: Str = "") -> Text {
  result = run_on(features, options)
  expect result.exit_code == 0
  result.stdout
}

// The survey is refused with this message, and the book that was in the folder stays as it was.
pub fn check_refused(features: [Text], options: Str, message: Str) {
  _ = printed_for([river()])
  earlier = book_in("book")
  expect earlier.size == 5
  expect run_on(features, options) == CommandResult { exit_code: 1, stderr: "mapbook: {message}\n" }
  expect book_in("book") == earlier
}

// Returns every SVG file in the folder, by its name.
pub fn book_in(folder: Str) -> Map<Text, Text> {
  var sheets = Map<Text, Text>()
  for path in main_host().edit_disk(disk => disk.files.keys()) {
    name = path.strip_prefix("{folder}/") else continue
    if name.ends_with(".svg") { sheets[name] = read_file(path) else panic("it was listed") }
  }

  sheets
}

// `name` is such as "page-001" or "overview".
pub fn read_sheet(name: Str) -> Text { read_file("book/{name}.svg") else panic("no such sheet") }

// Returns the sheets of the "page" or the "index" series, in order.
pub fn read_sheets(series: Str) -> List<Text> {
  count = book_in("book").count((name, _) => name.starts_with("{series}-"))
  List.filled_by(count, at => read_sheet("{series}-{(at + 1).zero_pad(3)}"))
}

// Makes a book from these features, and returns what one of its sheets puts on paper.
pub fn figures_on(sheet: Str, features: [Text], options: Str = "") -> List<Figure> {
  _ = printed_for(features, options)
  printer.print(read_sheet(sheet)).figures
}

// The same, but it returns just what's in the frame.
pub fn map_on(sheet: Str, features: [Text], options: Str = "") -> List<Figure> {
  figures = figures_on(sheet, features, options)
  figures[first_of(figures, "land") + 1..first_of(figures, "frame")]
}

pub fn first_of(figures: [Figure], class: Str) -> Int {
  figures.find_where(figure => figure.is_a(class)) else panic("no such figure")
}

// Returns what the junctions' tags say on each page of the book.
pub fn junction_tags_by_page() -> List<Text> {
  read_sheets("page").map(page => {
    names = printer.print(page).figures.filter(figure => figure.is_a("junction-name"))
    names.map(name => name.words).join(", ")
  })
}
