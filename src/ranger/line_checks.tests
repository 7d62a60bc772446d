// Checks that the pages show all of the route and its branches, with the margin, and the terrain.
import vectors { vec2 }
import ./geometry {
  Place, distance_to_line, encloses, is_on, line_tolerance, places_along, tolerance,
}
import ./placed_sheet { Branch, Sheet }
import ./printed_book { PrintedBook }
import ./printer { of_class, only, saying }

pub fn check_route(printed: PrintedBook, route: [Place], scale: Int, margin: Int) {
  clearance = F64(margin) * 1000.0 / F64(scale)
  for sheet in printed.sheets {
    expect only(of_class(sheet.border, "scale")).words == "1:{scale.with_commas()}"
    expect sheet.north.y <= 1e-9  // North is never in the lower half.
    expect only(of_class(sheet.map, "highlight")).lines == [sheet.stretch] + sheet.shared
    sheet.check_sharing(clearance)
    for class in ["stretch", "match", "crossing", "mark", "site"] { sheet.check_uncovered(class) }
    on_paper = route.map(ground => sheet.on_paper(ground))
    for place in sheet.stretch {
      expect sheet.low.x + clearance <= place.x <= sheet.high.x - clearance
      expect sheet.low.y + clearance <= place.y <= sheet.high.y - clearance
      expect distance_to_line(on_paper, place) <= tolerance
    }
  }

  for at in 1..route.size {
    for step in 0..=8 {
      ground = route[at - 1].mix(route[at], F64(step) / 8.0)
      expect printed.sheets.any(
        sheet => distance_to_line(sheet.stretch, sheet.on_paper(ground)) <= line_tolerance
      )
    }
  }
}

// The sheet highlights all of each branch that shares it, with the margin, and no other. Such a
// branch may have just the margin, so rounding can take it 0.005 mm nearer the frame.
fn Sheet.check_sharing(self, clearance: F64) {
  expect @shared.size == @sharing.size
  for at, line in @lines_on_paper(@sharing.map(branch => branch.line)) {
    for place in places_along(line) { expect is_on([@shared[at]], place) }
    for place in places_along(@shared[at]) {
      expect is_on([line], place) and @depth_of(place) >= clearance - 0.005
    }
  }
}

// What was surveyed besides the route and the sites. Each lake is its shore, and then its islands.
pub data Terrain {
  tracks: List<List<Place>>,
  boundaries: List<List<Place>>,
  streams: List<List<Place>>,
  lakes: List<List<List<Place>>>,
  branches: List<Branch> = [],
}

// Each page also shows the parts of the route that pass through it on the way to other pages.
pub fn check_terrain(printed: PrintedBook, route: List<Place>, terrain: Terrain) {
  for sheet in printed.sheets {
    sheet.check_lines("route", [route])
    check_terrain_on(sheet, terrain)
  }
}

pub fn check_terrain_on(sheet: Sheet, terrain: Terrain) {
  sheet.check_lines("track", terrain.tracks)
  sheet.check_lines("boundary", terrain.boundaries)
  sheet.check_lines("boundary-band", terrain.boundaries)
  sheet.check_lines("water", terrain.streams)
  sheet.check_lines("branch", terrain.branches.map(branch => branch.line))
  sheet.check_lakes(terrain.lakes)

  // The legend has each name just after a sample of its line.
  expect saying(sheet.border, "Branch").is_empty() == terrain.branches.is_empty()
  for name in ["Track", "Boundary", "Water", "Branch"] {
    if name == "Branch" and terrain.branches.is_empty() { continue }
    sample = only(of_class(sheet.border, name.lower_ascii())).lines[0][1]
    expect (only(saying(sheet.border, name)).place() - sample).length() <= 3.0
  }

  // A lake would hide whatever was painted before it.
  last_lake = sheet.map.find_last_where(figure => figure.is_a("lake")) else return
  expect sheet.map[..last_lake].all(figure => figure.class is "lake" | "water")
}

// The sheet shows water just where there is some. That's tried all over it, and beside each shore.
fn Sheet.check_lakes(self, surveyed: [List<List<Place>>]) {
  drawn = of_class(@map, "lake")
  lakes = surveyed.map(rings => @lines_on_paper(rings))
  shores = lakes.flat_map(rings => rings)
  var places = shores.flat_map(shore => shore.flat_map(place => [place - 0.7, place + 0.7]))
  for cell in 0..48 {
    places.push(@low + (@high - @low).times(vec2(F64(cell % 8) / 8.0, F64(cell / 8) / 6.0)) + 9.0)
  }

  for place in places {
    if @depth_of(place) <= line_tolerance or is_on(shores, place) { continue }
    expect drawn.any(lake => lake.is_filled and encloses(lake.lines, place))
      == lakes.any(rings => encloses(rings, place))
  }
}
