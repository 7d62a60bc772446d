// Reads a finished book as a ranger would, from its printed sheets alone. The files that end in
// _checks then hold it against the ground. Nothing in this folder uses the program's code.
import vectors { vec2 }
import ./geometry { Place, encloses }
import ./index_reading { Entry, read_index }
import ./placed_sheet { Branch, Sheet }
import ./printer { Figure, Printout, of_class, saying }

// `skipped` counts the pages that come before these sheets.
pub data PrintedBook {
  sheets: List<Sheet>,
  skipped: Int = 0,
  index: List<Entry>,
  overview: Printout,
}

// The sizes are from the standards, in whole millimeters.
table size_of(paper: Str) -> Place {
  "a5"     => vec2(210.0, 148.0)
  "a4"     => vec2(297.0, 210.0)
  "a3"     => vec2(420.0, 297.0)
  "letter" => vec2(279.0, 215.0)
  else     => vec2(431.0, 279.0)  // tabloid
}

// Returns how bright a color is, from 0 to 1, by WCAG's formula.
fn luminance(color: Str) -> F64 {
  if color == "white" { return 1.0 }
  var total = 0.0
  for at, weight in [0.2126, 0.7152, 0.0722] {
    level =
      F64(color[1 + 2 * at..3 + 2 * at].parse_digits(16) else panic("expected a color")) / 255.0
    total += weight
      * if level <= 0.04045 { level / 12.92 } else { ((level + 0.055) / 1.055).pow(2.4) }
  }

  total
}

// Words, and the lines that a ranger follows, stand out from what they're on. A line is judged by
// the land or water where it begins.
fn check_contrast(figures: [Figure]) {
  var shapes = List<Figure>()
  for figure in figures {
    if figure.is_opaque and (figure.tag == "rect" or figure.is_a("lake")) { shapes.push(figure) }
    is_line = figure.class is "stretch" | "whole-route" | "match" | "track" | "boundary"
    if figure.tag != "text" and not is_line { continue }
    under = shapes.last_where(shape => {
      encloses(shape.lines, figure.place()) and not (is_line and shape.is_a("tag"))
    })

    ink = luminance(figure.color) + 0.05
    ground = luminance(under?.color else panic("no paper")) + 0.05
    expect max(ink, ground) >= 3.0 * min(ink, ground)
  }
}

fn print_on(paper: Str, file: Str) -> Printout {
  printout = printer.print(file)
  check_contrast(printout.figures)
  expect printout.size == size_of(paper)
  printout
}

// Each page has to show one of the sites "Landmark 0", "Landmark 1" and so on.
pub fn PrintedBook.of(
  pages: [Text],
  index: [Text],
  overview: Str,
  paper: Str,
  landmarks: [Place],
  branches: [Branch],
) -> PrintedBook {
  var sheets = List<Sheet>()
  for at, file in pages {
    printout = print_on(paper, file)
    expect saying(printout.figures, "Page {at + 1} of {pages.size}").size == 1
    dot = of_class(printout.figures, "site").filter(site => site.words.starts_with("Landmark "))[0]
    number = dot.words.trim_prefix("Landmark ").to_int() else panic("expected a number")
    sheets.push(Sheet.of(printout, landmarks[number], dot.place()))
  }

  for branch in branches {
    if branch.shared_page is some(number) { sheets[number - 1].sharing.push(branch) }
  }

  PrintedBook {
    sheets,
    index: index.flat_map(file => read_index(print_on(paper, file).figures)),
    overview: print_on(paper, overview),
  }
}

// Splits the book wherever the heading changes, which has to give just these titles.
pub fn PrintedBook.chapters(self, titles: [Text]) -> List<PrintedBook> {
  runs = @sheets.chunks_by(sheet => sheet.title())
  expect runs.map(run => run[0].title()) == titles
  List.filled_by(runs.size, at => {
    PrintedBook { ..self, sheets: copy runs[at], skipped: runs[..at].sum(run => run.size) }
  })
}

// Returns the labels of this class on each page.
pub fn PrintedBook.labels(self, class: Str) -> List<List<Text>> {
  @sheets.map(sheet => of_class(sheet.map, class).map(label => label.words))
}

pub fn PrintedBook.overview_labels(self, class: Str) -> List<Text> {
  of_class(@overview.figures, class).map(label => label.words)
}
