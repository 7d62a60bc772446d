import ./samples { feature_json, survey_json }

fn river() -> Text {
  feature_json("route", "Luka", "LineString", "[[0, 0], [300, 400, 12.5]]")
}

fn problem_with(features: [Text]) -> Text {
  _ = parse(survey_json(features)) catch e {
    return match e {
      json.Error(reason) => "{reason}"
      RouteProblem(problem) => problem.message
      network.BadBranch(branch) => branch.message()
    }
  }

  "no problem"
}

test "reads each kind of feature, and puts them in drawing order" {
  survey = parse(survey_json([
    feature_json("track", " ", "MultiLineString", "[[[0, 0], [1, 1]], [[2, 2], [3, 3]]]"),
    river(),
    feature_json("water", "Pool", "Polygon", "[[[0, 0], [9, 0], [9, 9]]]"),
    feature_json("site", " Old\n camp ", "Point", "[5, 6]"),
    feature_json("site", "Hide", "MultiPoint", "[[1, 2], [3, 4]]"),
  ]))

  expect survey.name == "Luka"
  expect survey.network.route().length() == 500_000
  expect survey.features.map(feature => feature.kind) == [:water, :track, :track]
  expect survey.features[0].shape == :area([[point(0, 0), point(9, 0), point(9, 9), point(0, 0)]])
  expect survey.features[1].name is none
  expect survey.sites.map(site => site.name) == ["Old camp", "Hide", "Hide"]
  expect survey.sites[0].place == point(5, 6)
}

test "the parts of a route are joined only if they meet" {
  next = feature_json("route", "Lower Luka", "LineString", "[[300, 400.5], [300, 900]]")
  expect parse(survey_json([river(), next])).network.route().length() == 1_000_000
  expect problem_with([next, river()]).contains("doesn't begin where the one before ends")
}

test "a mistake is refused, with where it is" {
  expect problem_with([]) == `no feature has the kind "route"`
  expect problem_with([feature_json("route", "", "LineString", "[[1, 1], [1, 1]]")])
    .starts_with("the route has no length")
  expect problem_with([river(), feature_json("road", "", "LineString", "[[0, 0], [1, 1]]")])
    == `"features[1].properties.kind": must be route, branch, water, boundary, track or site`
  expect problem_with([river(), feature_json("site", "", "Point", "[0, 0]")])
    == `"features[1].properties.name": is needed for a site`
  expect problem_with([feature_json("route", "", "LineString", "[[0, 0], [1, -2e9]]")])
    == `"features[0].geometry.coordinates[1][1]": must be within a billion meters of zero`
  expect problem_with([feature_json("route", "", "Polygon", "[[[0, 0], [9, 0], [9, 9]]]")])
    .ends_with("must be a line for a route")
}

fn branch(name: Str, line: Str) -> Text { feature_json("branch", name, "LineString", line) }

test "features of one name are one branch, in the place of its first part" {
  survey = parse(survey_json([
    branch("Sand  River", "[[0, 0], [-300, 0]]"),
    branch("Chiwa", "[[300, 400], [300, 900]]"),
    river(),
    feature_json("branch", "Sand River", "MultiLineString", "[[[-301, 0], [-700, 0]]]"),
  ]))

  expect survey.network.lines.map(line => (line.name else "", line.route.length()))
    == [("", 500_000), ("Sand River", 700_000), ("Chiwa", 500_000)]
}

test "a branch needs a name" {
  expect problem_with([river(), branch(" ", "[[0, 0], [-300, 0]]")])
    == `"features[1].properties.name": is needed for a branch`
}

test "any other mistake in a branch is refused with its name" {
  (parts, ending): (List<Text>, Str) = each(
    ([branch("Dry Creek", "[[9, 0], [9, 0]]")], "has no length, or is too long to measure"),
    ([branch("Dry Creek", "[[9, 0]]")], "must have 2 or more items"),
    ([branch("Dry Creek", "[[900, 0], [999, 0]]")], "or of a branch that leads to it"),
    (
      [branch("Dry Creek", "[[0, 0], [-300, 0]]"), branch("Dry Creek", "[[-302, 0], [-700, 0]]")],
      "has a part of the branch that doesn't begin where the one before ends",
    ),
    (
      [feature_json("branch", "Dry Creek", "Polygon", "[[[0, 0], [9, 0], [9, 9]]]")],
      "must be a line for a branch",
    ),
  )

  problem = problem_with([river()] + parts)
  expect problem.starts_with(`the branch "Dry Creek" `) and problem.ends_with(ending)
}

test "a site with no place is refused" {
  expect problem_with([river(), feature_json("site", "Hide", "MultiPoint", "[]")])
    .starts_with(`"features[1].geometry.coordinates": `)
}

test "every feature is either refused or adds to the survey, however empty it is" {
  kind = each("route", "branch", "water", "boundary", "track", "site")
  geometry = each("Point", "LineString", "Polygon")
  coordinates = each(
    "[]",
    "[[]]",
    "[[[]]]",
    "[300, 400]",
    "[[300, 400]]",
    "[[300, 400], [9, 0], [9, 9]]",
    "[[[300, 400], [9, 0], [9, 9]]]",
    "[[[[300, 400], [9, 0], [9, 9]]]]",
  )

  added = feature_json(kind, "Added", "{each("", "Multi")}{geometry}", coordinates)
  survey = parse(survey_json([river(), added])) catch _ { return }
  expect survey != parse(survey_json([river()]))
}

test "longitude and latitude are noticed" {
  degrees = feature_json("route", "", "LineString", "[[31.2, -13.1], [31.9, -12.6]]")
  expect parse(survey_json([degrees])).looks_like_degrees()
  expect not parse(survey_json([river()])).looks_like_degrees()
}

test "damaged input is read or refused, and never panics" (position: u16, new_byte: u8?) {
  pool = feature_json("water", "Pool", "MultiPolygon", "[[[[0, 0], [9, 0], [9, 9]]]]")
  var input =
    survey_json([river(), pool, feature_json("site", "A", "Point", "[5, 6]")]).into_bytes()
  index = Int(position) % input.size
  if new_byte is some(byte) { input[index] = byte } else { input.truncate(index) }
  _ = parse(input) catch _ { return }
}
