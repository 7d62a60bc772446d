// Reads a finished book as a ranger would, from its SVG files alone, and checks it against the
// ground. It uses none of the program's code. Each page is placed on the ground by its printed
// scale, its north arrow, and one site whose place is known.
import vectors { Vec2, vec2 }

pub type Place = Vec2<F64>

// This is how far a measurement may be out, in millimeters. The files round to a hundredth of one,
// and a measurement compares up to four such places.
const tolerance = 0.05

fn between(text: Str, before: Str, after: Str) -> Str {
  (text.cut_text(before).1 else panic("something is missing from a sheet")).cut_text(after).0
}

fn number_in(text: Str) -> F64 { text.to_float() else panic("expected a number") }

fn attribute(element: Str, name: Str) -> F64 { number_in(between(element, " {name}=\"", "\"")) }

fn words_in(element: Str) -> Str { between(element, ">", "<") }

fn title_of(element: Str) -> Str { between(element, "<title>", "<") }

fn center_of(circle: Str) -> Place { vec2(attribute(circle, "cx"), attribute(circle, "cy")) }

// Returns the text from each element of this class to the next.
fn elements(sheet: Str, class: Str) -> List<Text> {
  sheet.split_text("class=\"{class}\"").list()[1..].map(part => "{part}")
}

fn path_of(element: Str) -> List<Place> {
  between(element, ` d="M`, `"`).replace("M", " ").split(' ').map(pair => {
    (x, y) = pair.cut(',')
    vec2(number_in(x), number_in(y else ""))
  })
}

fn distance_to_line(line: [Place], place: Place) -> F64 {
  var nearest = (line[0] - place).length()
  for at in 1..line.size {
    step = line[at] - line[at - 1]
    if step.length() == 0.0 { continue }
    fraction = ((place - line[at - 1]).dot(step) / step.length_squared()).clamp(0, 1)
    nearest = min(nearest, (line[at - 1] + step * fraction - place).length())
  }

  nearest
}

data Sheet {
  file: Text,
  size: Place,
  stretch: List<Place>,
  landmark: Place,  // on the ground
  dot: Place,       // the landmark, on paper
  north: Place,     // This and `east` are a meter of ground, on paper.
  east: Place,
}

fn Sheet.of(file: Str, landmarks: [Place]) -> Sheet {
  dot = elements(file, "site").filter(circle => title_of(circle).starts_with("Landmark "))[0]
  number = title_of(dot).trim_prefix("Landmark ").to_int() else panic("expected a number")
  frame = elements(file, "frame")[0]
  scale = number_in(words_in(elements(file, "scale bold")[0]).trim_prefix("1:").replace(",", ""))
  angle = number_in(between(elements(file, "north")[0], "rotate(", ")")).to_radians()
  north = vec2(angle.sin(), -angle.cos()) * (1000.0 / scale)
  Sheet {
    file,
    size: vec2(attribute(frame, "width"), attribute(frame, "height")),
    stretch: path_of(elements(file, "stretch")[0]),
    landmark: landmarks[number],
    dot: center_of(dot),
    north,
    east: vec2(-north.y, north.x),
  }
}

fn Sheet.on_paper(self, ground: Place) -> Place {
  @dot + @east * (ground.x - @landmark.x) + @north * (ground.y - @landmark.y)
}

fn Sheet.on_ground(self, paper: Place) -> Place {
  offset = paper - @dot
  @landmark + vec2(offset.dot(@east), offset.dot(@north)) / @north.length_squared()
}

fn Sheet.start(self) -> Place { @on_ground(@stretch[0]) }

fn Sheet.end(self) -> Place { @on_ground(@stretch[@stretch.size - 1]) }

fn Sheet.shows(self, ground: Place, paper: Place) -> Bool {
  (@on_paper(ground) - paper).length() <= tolerance
}

// Returns each match line's tag, and where on paper it crosses the route.
fn Sheet.match_lines(self) -> List<(Text, Place)> {
  elements(@file, "match-line").map(line => {
    crossing = elements(line, "crossing")[0]
    words: Text = words_in(elements(line, "tag-name bold")[0])
    (words, center_of(crossing))
  })
}

// Returns the corners of a square, from the grid lines on each side of its letter and its number.
fn Sheet.square(self, name: Str) -> (Place, Place) {
  letter = elements(@file, "column quiet").filter(label => words_in(label) == name[..1])[0]
  digit = elements(@file, "row quiet").filter(label => words_in(label) == name[1..])[0]
  (x, y) = (attribute(letter, "x"), attribute(digit, "y"))
  var low = vec2(0.0, 0.0), high = @size
  for end in path_of(elements(@file, "grid")[0]) {
    if end.x < x { low.x = max(low.x, end.x) } else { high.x = min(high.x, end.x) }
    if end.y < y { low.y = max(low.y, end.y) } else { high.y = min(high.y, end.y) }
  }

  (low, high)
}

pub type PrintedBook { sheets: List<Sheet> }

// Each page has to show one of the sites "Landmark 0", "Landmark 1" and so on.
pub fn PrintedBook.of(files: [Text], landmarks: [Place]) -> PrintedBook {
  var sheets = List<Sheet>()
  for at, file in files {
    expect file.contains(">Page {at + 1} of {files.size}<")
    sheets.push(Sheet.of(file, landmarks))
  }

  PrintedBook { sheets }
}

pub fn PrintedBook.check_route(self, route: [Place], scale: Int, margin: Int) {
  clearance = F64(margin) * 1000.0 / F64(scale)
  for sheet in @sheets {
    expect sheet.file.contains(">1:{scale.with_commas()}<")
    for place in sheet.stretch {
      expect clearance <= place.x <= sheet.size.x - clearance
      expect clearance <= place.y <= sheet.size.y - clearance
      expect distance_to_line(route.map(ground => sheet.on_paper(ground)), place) <= tolerance
    }
  }

  for at in 1..route.size {
    for step in 0..=8 {
      ground = route[at - 1].mix(route[at], F64(step) / 8.0)
      expect @sheets.any(
        sheet => distance_to_line(sheet.stretch, sheet.on_paper(ground)) <= tolerance
      )
    }
  }
}

pub fn PrintedBook.check_match_lines(self) {
  for at, sheet in @sheets {
    var expected = List<(Text, Place)>()
    if at > 0 { expected.push(("Back to page {at}", @sheets[at - 1].end())) }
    if at + 1 < @sheets.size {
      expected.push(("On to page {at + 2}", @sheets[at + 1].start()))
    }

    found = sheet.match_lines()
    expect found.map(line => line.0) == expected.map(line => line.0)
    for which, line in found { expect sheet.shows(expected[which].1, line.1) }
  }
}

// `index` is the text of all the index's sheets.
pub fn PrintedBook.check_site(self, index: Str, name: Str, ground: Place) {
  entries = elements(index, "entry").filter(entry => words_in(entry) == name)
  if entries.is_empty() {
    expect elements(index, "unplaced").any(entry => words_in(entry) == name)
    for sheet in @sheets {
      expect not is_within(
        sheet.on_paper(ground),
        vec2(0.0, 0.0) + tolerance,
        sheet.size - tolerance,
      )
    }

    return
  }

  expect entries.size == 1
  reference = elements(entries[0], "reference bold")[0]
  (page, square) = words_in(reference).cut(' ')
  sheet = @sheets[(page.to_int() else panic("expected a page")) - 1]
  (low, high) = sheet.square(square else "")
  dot = elements(sheet.file, "site").filter(circle => title_of(circle) == name)[0]
  center = center_of(dot)
  expect is_within(center, low, high)
  expect sheet.shows(ground, center)
}

fn is_within(place: Place, low: Place, high: Place) -> Bool {
  low.x <= place.x < high.x and low.y <= place.y < high.y
}
