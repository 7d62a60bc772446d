// Reads the entries on a sheet of the index.
import ./printer { Figure, of_class, saying }

// A site in the index. One that's on no page has directions in place of a reference.
pub data Entry { name: Text, reference: Text? = none, directions: Text = "" }

// A name's reference is the next one on the same line.
pub fn read_index(figures: [Figure]) -> List<Entry> {
  references = of_class(figures, "reference")

  // No row is printed over another.
  rows =
    ["entry", "unplaced", "more", "note", "directions"].flat_map(class => of_class(figures, class))
  for at, row in rows {
    expect rows[..at].all(other => {
      not is_in_column_of(row, other) or (other.place().y - row.place().y).abs() >= row.size
    })
  }

  placed = of_class(figures, "entry").map(name => {
    reference = references
        .filter(other => other.place().y == name.place().y and other.place().x > name.place().x)
        .min_by(other => other.place().x)
      else panic("a name has no reference")
    Entry { name: name.words, reference: reference.words }
  })

  placed + of_class(figures, "unplaced").map(name => read_unplaced(figures, name))
}

// A row may be indented by a few millimeters.
fn is_in_column_of(row: Figure, other: Figure) -> Bool {
  (other.place().x - row.place().x).abs() <= 5.0
}

fn rows_below(figures: [Figure], row: Figure) -> List<Figure> {
  figures
    .filter(other => is_in_column_of(row, other) and other.place().y > row.place().y)
    .sorted_by(other => other.place().y)
}

// The rest of the name, and then the directions, are indented under the name's first row.
fn read_unplaced(figures: [Figure], first: Figure) -> Entry {
  var name = copy first.words, lines = List<Text>()
  for row in rows_below(figures, first) {
    if row.place().x == first.place().x { break }
    if row.is_a("more") and lines.is_empty() {
      name.add(" {row.words}")
    } else {
      expect row.is_a("directions") and row.size >= 2.6
      lines.push(row.words)
    }
  }

  Entry { name, directions: lines.join(" ") }
}

// Returns each site that this sheet of the index gives directions to, as "NAME, DIRECTIONS".
pub fn directions_on(figures: [Figure]) -> List<Text> {
  for heading in saying(figures, "Not on any page") {
    [note, site, ..] = rows_below(figures, heading) else panic("the heading is alone")
    expect note.words == "Bearings are from grid north, not magnetic north."
    expect site.is_a("unplaced")
  }

  read_index(figures)
    .filter(entry => entry.reference is none)
    .map(entry => "{entry.name}, {entry.directions}")
}
