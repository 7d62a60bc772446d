// Reads what the agency supplies: a GeoJSON FeatureCollection whose coordinates are in meters.
import json { Node }
import unicode
import ./network { BadBranch, Branch, Network }
import ./plane { Point, point }
import ./route { Route }

// What a line or an area stands for. They're drawn in this order, so tracks cross over water.
pub type Kind = water | boundary | track

pub type Shape =
  | line(List<Point>)
  | area(rings: List<List<Point>>)  // the outline and then any holes, each ending where it began

pub data Feature { kind: Kind, name: Text?, shape: Shape }
pub data Site { name: Text, place: Point }
pub data Survey { name: Text?, network: Network, features: List<Feature>, sites: List<Site> }

pub table RouteProblem | message: Str {
  missing              | "no feature has the kind \"route\""
  no_length            | "the route has no length, or is too long to measure"
}

// Every map grid in use is well within this, and floats this large still resolve a micrometer.
const max_coordinate = 1e9

// The parts of a line are joined if one begins within this many meters of the last one's end.
const max_gap_between_parts = 1.0

pub fn parse(source: [u8]) -> Survey {
  document = json.parse(source)
  var route_name: Text? = none, course = List<Point>()
  var branches = Map<Text, List<Point>>()
  var features = List<Feature>(), sites = List<Site>()
  for feature in document.at("features").items() {
    properties = feature.at("properties")
    geometry = feature.at("geometry")
    name = read_name(properties.at("name"))
    word = properties.at("kind").text()
    if word == "route" {
      if route_name is none { route_name = name }
      extend_course(edit course, geometry, "route")
    } else if word == "branch" {
      branch_name = name else fail properties.at("name").error("is needed for a branch")
      extend_course(edit branches.get_or_insert(branch_name, []), geometry, "branch") catch e {
        fail BadBranch { name: branch_name, reason: "can't be read: {e}" }
      }
    } else if word == "site" {
      site_name = name else fail properties.at("name").error("is needed for a site")
      for place in read_places(geometry) { sites.push(Site { name: site_name, place }) }
    } else {
      kind = Kind.from_name(word) else fail properties.at("kind")
        .error("must be route, branch, water, boundary, track or site")
      for shape in read_shapes(geometry) { features.push(Feature { kind, name, shape }) }
    }
  }

  if course.is_empty() { fail RouteProblem.missing }
  route = Route.through(course) else fail RouteProblem.no_length
  features.sort_by(feature => Int(feature.kind))
  joined = Network.of(route, branches.map((name, line) => measure_branch(name, line)))
  Survey { name: route_name, network: joined, features, sites }
}

fn measure_branch(name: Str, line: [Point]) -> Branch {
  course = Route.through(line) else fail BadBranch { name, reason: network.no_length }
  Branch { name, course }
}

// Most GeoJSON is in longitude and latitude, which would pass for a route a few meters long.
pub fn Survey.looks_like_degrees(self) -> Bool {
  @network.route().points.all(place => place.x.abs() <= 180.0 and place.y.abs() <= 90.0)
}

// Puts the name on one line. A blank name counts as none.
fn read_name(node: Node) -> Text? {
  written = try node.opt_text()
  words = unicode.words(written)
  if words.is_empty() { none } else { words.join(" ") }
}

fn extend_course(edit course: List<Point>, geometry: Node, kind: Literal) {
  for shape in read_shapes(geometry) {
    :line(part) = shape else fail geometry.at("type").error("must be a line for a {kind}")
    if course.last() is some(end) and end.distance_to(part[0]) > max_gap_between_parts {
      fail geometry.error("has a part of the {kind} that doesn't begin where the one before ends")
    }

    course.extend(part)
  }
}

fn read_places(geometry: Node) -> List<Point> {
  coordinates = geometry.at("coordinates")
  match geometry.at("type").text() {
    "Point" => [read_point(coordinates)]
    "MultiPoint" => coordinates.list(min_items: 1, f: read_point)
    else => fail geometry.at("type").error("must be Point or MultiPoint for a site")
  }
}

fn read_shapes(geometry: Node) -> List<Shape> {
  coordinates = geometry.at("coordinates")
  match geometry.at("type").text() {
    "LineString" => [read_line(coordinates)]
    "MultiLineString" => coordinates.list(min_items: 1, f: read_line)
    "Polygon" => [read_area(coordinates)]
    "MultiPolygon" => coordinates.list(min_items: 1, f: read_area)
    else => fail geometry.at("type").error("must be LineString, Polygon or a Multi of either")
  }
}

fn read_line(node: Node) -> Shape { :line(node.list(min_items: 2, f: read_point)) }

fn read_area(node: Node) -> Shape { :area(node.list(min_items: 1, f: read_ring)) }

fn read_ring(node: Node) -> List<Point> {
  var ring = node.list(min_items: 3, f: read_point)
  if ring[0] != ring[ring.size - 1] { ring.push(ring[0]) }
  ring
}

// A height after the two coordinates is ignored.
fn read_point(node: Node) -> Point {
  point(read_coordinate(node.item(0)), read_coordinate(node.item(1)))
}

fn read_coordinate(node: Node) -> F64 {
  meters = node.float()
  if meters.abs() > max_coordinate { fail node.error("must be within a billion meters of zero") }
  meters
}
