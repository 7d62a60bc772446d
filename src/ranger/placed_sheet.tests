// A map that's been placed on the ground by its printed scale, the way that its north arrow points,
// and one site whose place is known.
import vectors { vec2 }
import ./geometry { Place, encloses, is_on, is_within, places_along, tolerance }
import ./printer { Figure, Printout, number_in, of_class, only, saying }

// The line runs from km 0, and includes any steps to its junctions. `shared_page` is the one that
// the printed list of pages gives, if the branch has none of its own.
pub data Branch { name: Text, line: List<Place>, shared_page: Int? = none }

pub data Sheet {
  map: List<Figure>,     // what's in the frame
  border: List<Figure>,  // what's around it
  low: Place,            // This and `high` are the frame's corners.
  high: Place,
  stretch: List<Place>,
  shared: List<List<Place>>,   // what it highlights besides that
  sharing: List<Branch> = [],  // the branches that are said to share it
  scale: F64,
  bar_meters: F64,
  landmark: Place,  // on the ground
  dot: Place,       // the landmark, on paper
  north: Place,     // This and `east` are a meter of ground, on paper.
  east: Place,
}

// `dot` is where the sheet shows the ground `landmark`.
pub fn Sheet.of(printout: Printout, landmark: Place, dot: Place) -> Sheet {
  first = printout.figures.find_where(figure => not figure.clip.is_empty()) else panic("no map")
  last = printout.figures.find_where(figure => figure.is_a("frame")) else panic("no frame")
  (map, border) =
    (printout.figures[first..last], printout.figures[..first] + printout.figures[last..])
  frame = only(of_class(border, "frame")).lines[0]
  expect border.all(figure => figure.clip.is_empty())
  for figure in map {
    reach = tolerance + if figure.is_a("match") { 3.0 } else { 0.0 }
    expect figure.clip == frame
      or (figure.clip.is_empty() and figure.lines.all(line => {
        line.all(
          place => is_within(place, frame[0] - vec2(reach, reach), frame[2] + vec2(reach, reach))
        )
      }))
  }

  // No background is painted over the map.
  expect not printout.figures[first..].any(figure => {
    figure.tag == "rect" and figure.is_filled and figure.class is not "tag" | "junction-tag"
  })

  var shared = of_class(map, "stretch").flat_map(figure => figure.lines)
  stretch = if shared.is_empty() { List<Place>() } else { shared.remove(0) }
  (scale, bar_meters) = read_scale(border)
  north = read_arrow(border) * (1000.0 / scale)
  east = vec2(-north.y, north.x)
  Sheet {
    map,
    border,
    low: frame[0],
    high: frame[2],
    stretch,
    shared,
    scale,
    bar_meters,
    landmark,
    dot,
    north,
    east,
  }
}

// Returns a step of 1 mm the way that the arrow points. Its tip is the corner that stands farthest
// from the others, and the N is beyond that.
fn read_arrow(figures: [Figure]) -> Place {
  arrow = figures.filter(figure => figure.group.class == "north")
  var corners = List<Place>(), total = vec2(0.0, 0.0)
  for figure in arrow.filter(figure => figure.tag == "path") {
    for corner in figure.lines[0] { corners.push_unique(corner) }
  }

  for corner in corners { total += corner }
  middle = total / F64(corners.size)
  tip = corners.max_by(corner => (corner - middle).length()) else panic("no arrow")
  direction = (tip - middle).normalize() else panic("the arrow has no length")
  beyond = only(saying(arrow, "N")).place() - tip
  expect beyond.dot(direction) > 0.0 and beyond.cross(direction).abs() <= tolerance
  direction
}

// Returns the N of the printed 1:N, and the meters in the scale bar, which has to agree with it.
fn read_scale(figures: [Figure]) -> (F64, F64) {
  scale = number_in(only(of_class(figures, "scale")).words.trim_prefix("1:").replace(",", ""))
  label = only(of_class(figures, "bar-length"))
  meters = match label.words.replace(",", "").split(' ').list() {
    [count, "km"] => number_in(count) * 1000.0
    [count, "m"] => number_in(count)
    else => panic("expected a length")
  }

  edges = (of_class(figures, "solid") + of_class(figures, "hollow"))
    .filter(figure => figure.group.class != "north")
    .flat_map(figure => figure.lines[0].map(corner => corner.x))
  (left, right) = (edges.min() else panic("no bar"), edges.max() else panic("no bar"))
  expect (right - left).is_near(meters * 1000.0 / scale, tolerance)
  expect only(saying(figures, "0")).place().x.is_near(left, tolerance)
  expect label.place().x.is_near(right, tolerance)
  (scale, meters)
}

pub fn Sheet.on_paper(self, ground: Place) -> Place {
  @dot + @east * (ground.x - @landmark.x) + @north * (ground.y - @landmark.y)
}

pub fn Sheet.on_ground(self, paper: Place) -> Place {
  offset = paper - @dot
  @landmark + vec2(offset.dot(@east), offset.dot(@north)) / @north.length_squared()
}

pub fn Sheet.start(self) -> Place { @on_ground(@stretch[0]) }

pub fn Sheet.end(self) -> Place { @on_ground(@stretch[@stretch.size - 1]) }

pub fn Sheet.shows(self, ground: Place, paper: Place) -> Bool {
  (@on_paper(ground) - paper).length() <= tolerance
}

// Returns how far inside the frame a place on paper is.
pub fn Sheet.depth_of(self, place: Place) -> F64 {
  min(min(place.x - @low.x, @high.x - place.x), min(place.y - @low.y, @high.y - place.y))
}

pub fn Sheet.lines_on_paper(self, lines: [List<Place>]) -> List<List<Place>> {
  lines.map(line => line.map(ground => @on_paper(ground)))
}

// The heading is the first text on the sheet.
pub fn Sheet.title(self) -> Text {
  @border.first_where(figure => figure.tag == "text")?.words else panic("no heading")
}

// A distance that's written to two decimals of a kilometer may be out by this many meters.
pub const rounding = 5.001

// Returns the meters at which the heading says that the page's stretch starts and ends.
pub fn Sheet.stated_range(self) -> (F64, F64) {
  heading = only(@border.filter(figure => figure.words.starts_with("km ")))
  ["km", start, "to", end] = heading.words.split(' ').list() else panic("expected two distances")
  (number_in(start) * 1000.0, number_in(end) * 1000.0)
}

// The sheet draws all of these lines that's in its frame, and nothing else, in this class.
pub fn Sheet.check_lines(self, class: Str, surveyed: [List<Place>]) {
  figures = of_class(@map, class)
  expect not figures.any(figure => figure.is_filled)
  (drawn, expected) = (figures.flat_map(figure => figure.lines), @lines_on_paper(surveyed))
  for place in drawn.flat_map(line => places_along(line)) { expect is_on(expected, place) }
  for place in expected.flat_map(line => places_along(line)) {
    if @depth_of(place) > tolerance { expect is_on(drawn, place) }
  }
}

// No solid shape is painted over any part of a figure of this class. Dots and letters may be.
pub fn Sheet.check_uncovered(self, class: Str) {
  for at, figure in @map {
    if not figure.is_a(class) { continue }
    places = figure.lines.flat_map(line => places_along(line, spacing: 2.0))
    for cover in @map[at + 1..] {
      if cover.is_opaque and cover.tag is "path" | "rect" {
        expect not places.any(place => encloses(cover.lines, place))
      }
    }
  }
}
