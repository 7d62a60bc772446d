import ./book
import ./grid { Square }
import ./index { Location, Reference }
import ./network { Station }
import ./samples { a4_layout, alone, no_limit, route_through }
import ./survey { Site }

fn way_from(branch: Text?, distance: Int, page: Int, meters: F64, bearing: Int) -> Directions {
  start = Station { line: if branch is none { 0 } else { 1 }, distance }
  Directions { start, branch, page, meters, bearing }
}

fn entry_on(name: Str, page: Int?) -> Entry {
  location = if page is some(number) {
    Location.on_page(Reference { page: number, square: Square { column: 1, row: 2 } })
  } else {
    Location.off_the_pages(way_from(none, 17_980_000, page: 3, meters: 830, bearing: 301))
  }

  Entry { site: Site { name, place: point(0, 0) }, location }
}

test "entries go under their initials, and sites on no page go last" {
  entries = [
    entry_on("Eagle", 4),
    entry_on("Egret", none),
    entry_on("élan", 1),
    entry_on("Ford", 2),
  ]
  expect rows_for(entries, 64) == [
    :blank,
    :heading("E"),
    :entry("Eagle", "4 B3"),
    :entry("élan", "1 B3"),
    :blank,
    :heading("F"),
    :entry("Ford", "2 B3"),
    :blank,
    :heading("Not on any page"),
    :north_note,
    :unplaced("Egret"),
    :directions("0.83 km at 301° from km 17.98 on page 3"),
  ]
}

fn headings_for(names: [Text]) -> List<Row> {
  route = route_through([point(0, 0), point(100, 0)])
  planned = book.plan(alone(route), a4_layout(), no_limit)
  entries = index.build(alone(route), planned, names.map(name => Site { name, place: point(0, 0) }))
  rows_for(entries, 64).filter(row => row is :heading(_))
}

test "names that don't begin with a letter are all under one heading" {
  expect headings_for(["3 Mile", "Zed", "¿Dónde?"]) == [:heading("#"), :heading("Z")]
}

test "no heading comes twice, whatever the names are" (names: List<Text>) {
  headings = headings_for(names)
  expect headings.all(heading => headings.count(other => other == heading) == 1)
}

test "a long name is wrapped, and none of it is lost" {
  expect wrap("Old Ferry Landing", 15) == ["Old Ferry", "Landing"]
  expect wrap("Mmmmmmmmmmmm", 15) == ["Mmmmm", "mmmmm", "mm"]
}

test "columns keep every row in order, and never end with a heading" (sections: List<u8>) {
  var rows = List<Row>()
  for size in sections {
    rows.append([:blank, :heading("A")])
    for at in 0..=Int(size) % 9 { rows.push(:entry("{at}", "1 A1")) }
  }

  columns = fill_columns(rows, 7)
  expect columns.flat_map(column => column.filter(row => row is not :blank))
    == rows.filter(row => row is not :blank)
  expect columns.all(column => column.size <= 7 and column.last() is not some(:heading(_)))
}

test "directions that are too wide for the column take two rows" {
  way = way_from(none, 6_543_210_000, page: 499, meters: 123_450, bearing: 7)
  expect directions_rows(way, 56)
    == [:directions("123.45 km at 007°"), :directions("from km 6543.21 on page 499")]
}

test "a branch's long name is wrapped, and the figures stay together" {
  name = "Upper Little Sand River North of the Old Ferry Landing"
  expect directions_rows(way_from(name, 3_800_000, page: 7, meters: 2150, bearing: 136), 56) == [
    :directions("2.15 km at 136°"),
    :directions("from Upper Little Sand River North of the"),
    :directions("Old Ferry Landing"),
    :directions("km 3.80 on page 7"),
  ]
}

test "a name taller than a column is split, and loses nothing" {
  rows = rows_for([entry_on("Far ".repeat(90).trim(), none), entry_on("Near", none)], 64)
  columns = fill_columns(rows, 7)
  expect columns.flat_map(column => column) == rows[1..]
  expect columns.all(column => 1 <= column.size <= 7) and columns[0].size == 7
}

test "a column has as many rows as its paper allows" {
  expect Paper.all.map(paper => rows_per_column(paper)) == [22, 35, 52, 36, 49]
}
