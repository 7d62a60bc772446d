// Writes the features of a survey as GeoJSON, and has the rivers that many tests use.
import random
import vectors { vec2 }
import ../ranger/geometry { Place }
import ../samples { Leg, feature_json, line_along }

pub fn route_json(line: Str) -> Text { feature_json("route", "Test River", "LineString", line) }

pub fn branch_json(name: Str, line: Str) -> Text {
  feature_json("branch", name, "LineString", line)
}

pub fn site_json(name: Str, place: Str) -> Text { feature_json("site", name, "Point", place) }

pub fn coordinates(place: Place) -> Text { "[{place.x}, {place.y}]" }

pub fn line_json(line: [Place]) -> Text { "[{line.map(coordinates).join(", ")}]" }

pub fn lines_json(lines: [List<Place>]) -> Text {
  "[{lines.map(line => line_json(line)).join(", ")}]"
}

pub fn ring_around(center: Place, radius: F64) -> List<Place> {
  corners = [vec2(1.0, 0.1), vec2(0.2, 0.9), vec2(-1.0, -0.2), vec2(0.1, -0.8), vec2(1.0, 0.1)]
  corners.map(corner => center + corner * radius)
}

// Returns a place that's up to half of `span` from `center` each way.
pub fn scatter(edit rng: random.Rng, center: Place, span: F64) -> Place {
  center + vec2(rng.float() - 0.5, rng.float() - 0.5) * span
}

// It's straight, and its 15 km take three pages.
pub fn river() -> Text {
  feature_json("route", "Luka", "LineString", "[[0, 0], [9000, 12000]]")
}

// It has one upright page, on which 25 m is a millimeter.
pub fn one_page_river() -> Text { route_json("[[0, 0], [5000, 0]]") }

// It runs east for 10 km. Its second page starts at km 6.61, and is upright.
pub fn short_river() -> Text { route_json("[[0, 0], [10000, 0]]") }

// It joins the short river on page 1.
pub fn reed_creek() -> Text { branch_json("Reed Creek", "[[3300, -600], [3300, 0]]") }

// A generated branch starts near some line so far, and a side channel also ends on that line.
pub data Arm { parent: u8, start: u8, gap: Leg, legs: [Leg; 2], end: u8?, is_reversed: Bool }

pub type Arms = List<Arm> where it.size <= 5

pub type FewLegs = List<Leg> where it.size <= 4

pub fn draw_arms(course: List<Place>, arms: [Arm]) -> List<List<Place>> {
  var lines: List<List<Place>> = [course]
  for arm in arms {
    parent = lines[Int(arm.parent) % lines.size]
    start = place_on(parent, arm.start) + vec2(F64(arm.gap.east), F64(arm.gap.north)) / 4.0
    shape = line_along(arm.legs)
    var line = shape.map(place => start + vec2(place.x - shape[0].x, place.y - shape[0].y))
    if arm.end is some(choice) { line.push(place_on(parent, choice)) }
    lines.push(if arm.is_reversed { line.reversed() } else { line })
  }

  copy lines[1..]
}

fn place_on(line: [Place], choice: u8) -> Place {
  at = Int(choice) % (line.size - 1)
  line[at].mix(line[at + 1], F64(Int(choice) / 52) / 4.0)
}
