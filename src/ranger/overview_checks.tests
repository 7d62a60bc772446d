// Checks the overview against the pages and the ground.
import vectors { vec2 }
import ./distance_checks { check_marks_are_named }
import ./geometry { Place, distance_to_line, is_on, tolerance }
import ./line_checks { Terrain, check_terrain_on }
import ./placed_sheet { Sheet }
import ./printed_book { PrintedBook }
import ./printer { of_class }
import ./reading { is_beside }

// The overview outlines the very ground that each page shows, and has that page's number there.
pub fn check_overview(printed: PrintedBook, route: List<Place>, terrain: Terrain) {
  [start, end] =
    of_class(printed.overview.figures, "mark") else panic("expected the route's two ends")
  overview = Sheet.of(printed.overview, route[0], start.place())
  expect overview.north.x.abs() <= 1e-9 * -overview.north.y
  expect overview.shows(route[route.size - 1], end.place())
  expect printed.overview_labels("mark-name") == ["Start", "End"]
  check_marks_are_named(overview)

  overview.check_lines("whole-route", [route])
  check_terrain_on(overview, terrain)
  for class in ["page-outline", "page-number", "whole-route"] { overview.check_uncovered(class) }

  // A branch's name lies along it, or has a leader from it.
  for label in of_class(overview.map, "branch-name") {
    branch =
      terrain.branches.first_where(found => found.name == label.words) else panic("no such branch")
    line = branch.line.map(ground => overview.on_paper(ground))
    expect distance_to_line(line, label.place()) <= 4.0
      or of_class(overview.map, "leader").any(leader => {
        is_on([line], leader.place()) and is_beside(label, leader.lines[0][1], 0.0)
      })
  }

  outlines = of_class(overview.map, "page-outline").map(outline => outline.lines[0])
  pages = overview.lines_on_paper(printed.sheets.map(sheet => sheet.ground_corners()))
  expect outlines.size == pages.size
  for corners in pages {
    expect corners.all(corner => overview.depth_of(corner) > 0.0)
    expect outlines.any(outline => {
      outline.size == 5
        and corners.all(corner => outline.any(drawn => (drawn - corner).length() <= tolerance))
    })
  }

  for label in of_class(overview.map, "page-number") {
    corners = pages[(label.words.to_int() else panic("expected a page")) - 1]
    reading.check_page_number(overview.map, label, corners)
  }
}

fn Sheet.ground_corners(self) -> List<Place> {
  [@low, vec2(@high.x, @low.y), @high, vec2(@low.x, @high.y)].map(corner => @on_ground(corner))
}
