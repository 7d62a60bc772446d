// Checks each site's dots and names, and its square or its directions in the index.
import vectors { vec2 }
import ./geometry { Place, distance_to_line, is_within, tolerance, walk }
import ./placed_sheet { Branch, Sheet, rounding }
import ./printed_book { PrintedBook }
import ./printer { number_in, of_class, only, saying }
import ./reading

// Returns false if the page that the index gives for the site doesn't name it.
pub fn check_site(
  printed: PrintedBook,
  route: [Place],
  branches: [Branch],
  name: Str,
  ground: Place,
) -> Bool {
  for sheet in printed.sheets { sheet.check_site(name, ground) }

  [entry] = printed.index.filter(entry => entry.name == name) else panic("expected one entry")
  reference = entry.reference else {
    for sheet in printed.sheets {
      expect not is_within(sheet.on_paper(ground), sheet.low + tolerance, sheet.high - tolerance)
    }

    printed.check_directions(route, branches, entry.directions, ground)
    return true
  }

  (page, square) = reference.cut(' ')
  sheet = printed.sheets[(page.to_int() else panic("expected a page")) - 1]
  (low, high) = sheet.square(square else "")
  dot = only(of_class(saying(sheet.map, name), "site"))
  expect is_within(dot.place(), low, high)
  expect sheet.shows(ground, dot.place())
  saying(sheet.map, name).any(figure => figure.tag == "text")
}

// Every page that shows the site has its dot, and any name reads as that dot's.
fn Sheet.check_site(self, name: Str, ground: Place) {
  (place, figures) = (@on_paper(ground), saying(@map, name))
  if @depth_of(place) > tolerance { expect of_class(figures, "site").size == 1 }
  for figure in figures {
    dot = if figure.is_a("site") { figure.place() } else { reading.site_for(@map, figure) }
    expect @shows(ground, dot)
  }
}

// Returns the corners of a square, from the grid lines on each side of its letter and its number.
// Those are on two edges each, and a ranger may go by either.
fn Sheet.square(self, name: Str) -> (Place, Place) {
  [above, below] = saying(of_class(@border, "column"), name[..1]) else panic("expected two letters")
  [left, right] = saying(of_class(@border, "row"), name[1..]) else panic("expected two numbers")
  (x, y) = (above.place().x, left.place().y)
  expect below.place().x == x and right.place().y == y
  var low = @low, high = @high
  for end in only(of_class(@map, "grid")).lines.flat_map(line => line) {
    if end.x < x { low.x = max(low.x, end.x) } else { high.x = min(high.x, end.x) }
    if end.y < y { low.y = max(low.y, end.y) } else { high.y = min(high.y, end.y) }
  }

  (low, high)
}

// Following them leads to the site. They start on their page, and no place on any line is nearer.
fn PrintedBook.check_directions(
  self,
  route: [Place],
  branches: [Branch],
  directions: Str,
  site: Place,
) {
  branch = branches.first_where(each_branch => directions.contains("from {each_branch.name} km"))
  line = if branch is some(found) { found.line[..] } else { route }
  words = directions.replace("from {branch?.name else ""} km", "from km").split(' ').list()
  [walk_km, "km", "at", degrees, "from", "km", start_km, "on", "page", page] = words else {
    panic("expected directions")
  }

  (meters, along) = (number_in(walk_km) * 1000.0, number_in(start_km) * 1000.0)
  bearing = number_in(degrees.trim_suffix("°"))
  expect degrees.char_count() == 4 and 0.0 <= bearing <= 359.0
  expect meters.is_near(distance_to_line(line, site), rounding)
  expect distance_to_line(route, site) >= meters - rounding
  expect branches.all(other => distance_to_line(other.line, site) >= meters - rounding)

  step = vec2(bearing.to_radians().sin(), bearing.to_radians().cos()) * meters
  expect (walk(line, along) + step - site).length()
    <= 2.0 * rounding + (meters + rounding) * 0.5.to_radians()

  sheet = @sheets[(page.to_int() else panic("expected a page")) - 1]
  if branch?.shared_page is some(number) {
    expect page == "{number}"
    return
  }

  expect sheet.title() == (branch?.name else @sheets[0].title())
  (start, end) = sheet.stated_range()
  expect start <= along <= end
}
