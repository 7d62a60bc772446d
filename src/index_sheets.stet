// Sets the site index in columns, on as many sheets as it takes.
import markup
import unicode
import ./atlas { Atlas }
import ./directions { Directions }
import ./index { Entry }
import ./layout { Paper }
import ./plane { Point, point }
import ./svg

type Row =
  | heading(Text)
  | entry(name: Text, reference: Text)
  | more(Text)        // A name that's too long for one row goes on in the rows below.
  | north_note        // This is under the heading of the sites that no page shows.
  | unplaced(Text)    // the name of such a site
  | directions(Text)  // These follow its name.
  | blank

const north_note = "Bearings are from grid north, not magnetic north."

// These are in millimeters.
const font_size = 3.0
const directions_size = 2.6
const note_size = 2.5
const row_height = 4.8
const footer_room = 10.0  // The index has no footer, so it may use this much below a map's frame.
const min_column_width = 66
const gutter = 8.0
const reference_width = 14.0
const indent = 3.0

// Returns each sheet's file. There's one even if there are no sites.
pub fn draw(atlas: Atlas) -> List<Text> {
  paper = atlas.layout.paper
  columns_per_sheet = paper.map_width() / min_column_width
  pitch = (F64(paper.map_width()) + gutter) / F64(columns_per_sheet)
  rows = rows_for(atlas.entries, width: pitch - gutter)
  columns = fill_columns(rows, height: rows_per_column(paper))

  sheet_count = columns.size.ceil_div(columns_per_sheet)
  List.filled_by(sheet_count, sheet => {
    var content = List<Html>()
    for across, column in columns[sheet * columns_per_sheet..].first_items(columns_per_sheet) {
      for down, row in column {
        place = point(F64(across) * pitch, F64(down + 1) * row_height)
        content.push(draw_row(row, place, width: pitch - gutter))
      }
    }

    name = if sheet_count == 1 { "Site index" } else { "Site index {sheet + 1} of {sheet_count}" }
    atlas.sheet(name, "Each site has its page, and then its square on that page.", content)
  })
}

// Each row is allowed a whole number of millimeters, which leaves a column a little short.
fn rows_per_column(paper: Paper) -> Int {
  ((F64(paper.map_height()) + footer_room) / row_height.ceil()).floor().to_int()
    else panic("paper is finite")
}

fn rows_for(entries: [Entry], width: F64) -> List<Row> {
  if entries.is_empty() { return [:more("There are no sites.")] }

  name_width = width - reference_width - indent
  var rows = List<Row>(), section = ""
  for entry in entries {
    :on_page(reference) = entry.location else continue
    initial = index.initial(entry.site.name)
    if initial != section {
      section = initial
      rows.append([:blank, :heading(initial)])
    }

    lines = wrap(entry.site.name, name_width)
    rows.push(:entry(lines[0], reference.name()))
    for line in lines[1..] { rows.push(:more(line)) }
  }

  missing = index.off_the_pages(entries)
  if not missing.is_empty() {
    rows.append([:blank, :heading("Not on any page"), :north_note])
  }

  for (name, way) in missing {
    lines = wrap(name, name_width)
    rows.push(:unplaced(lines[0]))
    for line in lines[1..] { rows.push(:more(line)) }
    rows.append(directions_rows(way, width - indent))
  }

  rows
}

// Only breaks before "from", and in or after a branch's name, so that no figure is parted from its
// unit.
fn directions_rows(way: Directions, width: F64) -> List<Row> {
  var lines: List<Text> = [way.walk()]
  if fits(way.text(), width, directions_size) {
    lines = [way.text()]
  } else if way.branch is some(name) and not fits(way.origin(), width, directions_size) {
    lines.append(wrap("from {name}", width, directions_size) + [way.figures()])
  } else {
    lines.push(way.origin())
  }

  lines.map(line => Row.directions(line))
}

// Breaks between words, and inside one only if it's wider than a line.
fn wrap(name: Str, width: F64, size: F64 = font_size) -> List<Text> {
  var lines = List<Text>(), line = ""
  for word in name.split(' ') {
    if not line.is_empty() {
      if fits("{line} {word}", width, size) {
        line.add(" ")
      } else {
        lines.push(replace(edit line, ""))
      }
    }

    for letter in unicode.graphemes(word) {
      if not line.is_empty() and not fits("{line}{letter}", width, size) {
        lines.push(replace(edit line, ""))
      }

      line.add(letter)
    }
  }

  lines + [line]
}

fn fits(line: Str, width: F64, size: F64) -> Bool { svg.text_width(line, size) <= width }

// A column doesn't begin with a gap. It only splits rows that belong together if they're too many
// for any column.
fn fill_columns(rows: [Row], height: Int) -> List<List<Row>> {
  var columns = List<List<Row>>(), column = List<Row>(), at = 0
  while at < rows.size {
    group = rows[at..].first_items(group_size(rows[at..]))
    if not column.is_empty() and column.size + group.size > height {
      columns.push(replace(edit column, []))
    }

    for row in group {
      if column.size == height { columns.push(replace(edit column, [])) }
      if row is not :blank or not column.is_empty() { column.push(row) }
    }

    at += group.size
  }

  columns + [column]
}

// Returns how many of the first rows belong together. A heading stays with what's under it, and a
// name with its directions.
fn group_size(rows: [Row]) -> Int {
  match rows {
    [:heading(_) | :north_note, ..] => 1 + group_size(rows[1..])
    [:unplaced(_), ..] => 1 + (rows[1..].find_where(row => row is :unplaced(_)) else rows.size - 1)
    else => 1
  }
}

fn draw_row(row: Row, place: Point, width: F64) -> Html {
  match row {
    :blank => ""
    :heading(words) => svg.text("section bold", words, place, 3.6)
    :more(words) => svg.text("more", words, place + point(indent, 0), font_size)
    :north_note => svg.text("note quiet", north_note, place, note_size)
    :unplaced(name) => svg.text("unplaced", name, place, font_size)
    :directions(words) => svg.text("directions", words, place + point(indent, 0), directions_size)
    :entry(name, reference) => {
      leader: List<Point> = [
        place + point(svg.text_width(name, font_size) + 1.0, 0),
        place + point(width - svg.text_width(reference, font_size) - 1.5, 0),
      ]

      parts = [
        svg.text("entry", name, place, font_size),
        svg.lines("dots", [leader]),
        svg.text("reference bold", reference, place + point(width, 0), font_size, :end),
      ]

      "{parts}"
    }
  }
}
