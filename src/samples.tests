// Routes and layouts that several modules' tests use.
import json
import ./layout { Layout }
import ./network { Line }
import ./plane { Point, point }
import ./route { Route }

// The map is 2,730 by 1,660 m of ground, and the route may use 2,330 by 1,260 m of that.
pub fn a4_layout() -> Layout { Layout.of(:a4, 10_000, 200) else panic("no room") }

pub const no_limit = Int.max_value()

pub fn route_through(line: [Point]) -> Route { Route.through(line) else panic("no length") }

// The lines of a survey that has no branches.
pub fn alone(route: Route) -> List<Line> { [Line { name: none, route }] }

// One leg of a generated route. It goes up to 2.5 km each way, and may double back or stand still.
pub data Leg { east: i8, north: i8 }

// The line starts far from the origin, as real coordinates do, and always has some length.
pub fn line_along(legs: [Leg]) -> List<Point> {
  var line: List<Point> = [point(500_000, 8_200_000), point(500_007, 8_200_003)]
  for leg in legs {
    line.push(line[line.size - 1] + point(F64(leg.east), F64(leg.north)) * 20.0)
  }

  line
}

pub fn feature_json(kind: Str, name: Str, geometry_type: Str, coordinates: Str) -> Text {
  properties = "\{\"kind\": \"{kind}\", \"name\": {json.quote(name)}}"
  geometry = "\{\"type\": \"{geometry_type}\", \"coordinates\": {coordinates}}"
  "\{\"type\": \"Feature\", \"properties\": {properties}, \"geometry\": {geometry}}"
}

pub fn survey_json(features: [Text]) -> Text {
  "\{\"type\": \"FeatureCollection\", \"features\": [{features.join(", ")}]}"
}
