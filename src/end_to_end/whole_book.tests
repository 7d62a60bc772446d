// Makes a book with terrain and landmarks all along it, and has the ranger check every sheet.
import vectors { vec2 }
import ../layout { Paper }
import ../ranger/distance_checks { check_distances }
import ../ranger/geometry { Place }
import ../ranger/line_checks { Terrain, check_route, check_terrain }
import ../ranger/overview_checks { check_overview }
import ../ranger/placed_sheet { Branch }
import ../ranger/printed_book { PrintedBook }
import ../ranger/site_checks { check_site }
import ../ranger/tag_checks { Junction, Side, check_junctions, check_match_lines }
import ../samples { feature_json, survey_json }
import ../survey
import ./commands { read_sheet, read_sheets, run_on }
import ./surveys { Arm, branch_json, coordinates, line_json, lines_json, ring_around }

// Makes a book, and checks every rule that can be seen in its files.
pub fn check_book(
  course: [Place],
  places: [Place],
  paper: Paper,
  scale: Int,
  margin: Int,
  drawn_branches: [List<Place>] = [],
  share_pages: Bool = false,
) -> PrintedBook {
  var terrain = terrain_beside(course, scale)
  var features = terrain_json(terrain)
  features.push(feature_json("route", "Luka", "LineString", line_json(course)))
  for at, line in drawn_branches { features.push(branch_json("Arm {at}", line_json(line))) }
  (surveyed, junctions) = joined(features)
  lines = [copy course] + surveyed.map(branch => branch.line)
  for at, place in places {
    features.push(feature_json("site", "Site {at}", "Point", coordinates(place)))
  }

  landmarks = lines.flat_map(line => landmarks_along(line, scale))
  for at, place in landmarks {
    features.push(feature_json("site", "Landmark {at}", "Point", coordinates(place)))
  }

  options = "--paper {paper.name} --scale {scale} --margin {margin}"
  result = run_on(features, if share_pages { "{options} --share-pages" } else { options })
  expect result.exit_code == 0
  branches = surveyed.map(branch => {
    Branch { ..branch, shared_page: page_shared_by(branch.name, result.stdout) }
  })

  expect share_pages or branches.all(branch => branch.shared_page is none)
  terrain.branches = branches

  overview = read_sheet("overview")
  printed = PrintedBook.of(
    read_sheets("page"),
    read_sheets("index"),
    overview,
    paper.name,
    landmarks,
    branches,
  )
  paged =
    [Branch { name: "Luka", line: course }] + branches.filter(branch => branch.shared_page is none)
  for at, chapter in printed.chapters(paged.map(each_line => each_line.name)) {
    check_route(chapter, paged[at].line, scale, margin)
    check_match_lines(chapter)
    check_distances(chapter, paged[at].line)
  }

  check_terrain(printed, course, terrain)
  check_junctions(printed, junctions)
  check_overview(printed, course, terrain)
  for at, place in places {
    expect check_site(printed, course, branches, "Site {at}", place)
      or result.stderr.contains("no room to name")
  }

  printed
}

// Puts features of each kind along the route. Many run off a page, and one lake covers whole pages.
fn terrain_beside(course: [Place], scale: Int) -> Terrain {
  centimeter = F64(scale) / 100.0  // of paper, in meters
  stops = course.chunks(course.size.ceil_div(4)).map(chunk => chunk[0])
  Terrain {
    tracks: [course.map(place => place + vec2(0.7, -0.4) * centimeter)],
    boundaries: stops.map(stop => ring_around(stop, 8.0 * centimeter)),
    streams: stops.map(stop => [stop, stop + vec2(-13.0, 27.0) * centimeter]),
    lakes: stops.map(stop => [ring_around(stop, 5.0 * centimeter), ring_around(stop, centimeter)])
      + [[ring_around(course[course.size - 1] + vec2(9.0, 0.0) * centimeter, 50.0 * centimeter)]],
  }
}

fn terrain_json(terrain: Terrain) -> List<Text> {
  var features: List<Text> = [
    feature_json("track", "Bank Path", "MultiLineString", lines_json(terrain.tracks)),
    feature_json("water", "Creek", "MultiLineString", lines_json(terrain.streams)),
  ]

  for ring in terrain.boundaries {
    features.push(feature_json("boundary", "Reserve", "Polygon", lines_json([ring])))
  }

  features + terrain.lakes.map(rings => feature_json("water", "Pan", "Polygon", lines_json(rings)))
}

// Returns places along the route that are at most 8 cm of paper apart, so every page shows one.
fn landmarks_along(course: [Place], scale: Int) -> List<Place> {
  var landmarks: List<Place> = [course[0]]
  for at in 1..course.size {
    steps = ((course[at] - course[at - 1]).length() / (0.08 * F64(scale))).ceil().to_int_clamped()
    for step in 1..=steps {
      landmarks.push(course[at - 1].mix(course[at], F64(step) / F64(steps)))
    }
  }

  landmarks
}

// Returns the branches as they're joined, and their junctions. network.tests checks those.
fn joined(features: [Text]) -> (List<Branch>, List<Junction>) {
  lines = survey.parse(survey_json(features)).network
  branches = lines.branches().map(branch => Branch {
    name: branch.name else "",
    line: branch.route.points.map(place => vec2(place.x, place.y)),
  })

  junctions = lines.junctions.map(junction => Junction {
    place: vec2(junction.place.x, junction.place.y),
    sides: [junction.branch, junction.joined].map(station => Side {
      title: lines.lines[station.line].name else "Luka",
      along: F64(station.distance) / 1000.0,
    }),
  })

  (branches, junctions)
}

// In the list of pages, a sharing branch has the same number as the line above it.
fn page_shared_by(name: Str, printed: Str) -> Int? {
  lines = printed.lines()
  at = lines.find_where(line => line.contains(": {name} km 0.00 to ")) else panic("it isn't listed")
  page = lines[at].cut(':').0
  if page != lines[at - 1].cut(':').0 { return none }
  page.trim_prefix("page ").to_int() else panic("expected a page")
}
