// Works out what a ranger would take each label on a printed sheet to be for. It uses none of the
// program's code.
import unicode
import ./geometry { Place, distance_to_line, encloses, places_along, tolerance }
import ./printer { Figure, of_class }

// The viewer chooses the font, so a label has to read rightly at each of these parts of its
// `text_width`.
const font_widths = [0.8, 1.0]

// Returns how wide a text is in the widest font that the book allows for.
pub fn text_width(label: Figure) -> F64 {
  label.size * label.words.char_list().sum(letter => letter_width(letter))
}

// This is a part of the font's size.
fn letter_width(letter: Char) -> F64 {
  for (letters, width) in [(" ijlftI.,:'", 0.3), ("r-()", 0.37), ("mwMW@%", 0.95)] {
    if letters.contains("{letter}") { return width }
  }

  if letter is 'a'..='z' | '0'..='9' { return 0.58 }
  if unicode.char_width(letter) == 2 { 1.05 } else { 0.76 }
}

// Returns a ring around the letters, from the top of a "d" to the foot of a "p".
fn outline_of(label: Figure, font_width: F64) -> List<Place> {
  along = label.right * (text_width(label) * font_width)
  start = label.place()
    - along * match label.anchor {
      "start" => 0.0
      "middle" => 0.5
      else => 1.0
    }

  down = label.right.perpendicular() * label.size
  (top, foot) = (start - down * 0.75, start + down * 0.2)
  [top, top + along, foot + along, foot, top]
}

fn gap_to(outline: List<Place>, place: Place) -> F64 {
  if encloses([outline], place) { 0.0 } else { distance_to_line(outline, place) }
}

// Returns where the label's leader comes from. To meet the words in any font, that has to end at
// the part that they're fixed by.
fn leader_start(map: [Figure], label: Figure) -> Place? {
  leaders = map.filter(figure => {
    if figure.class != "leader" { return false }
    offset = figure.lines[0][1] - label.place()
    offset.x.abs() <= tolerance and -0.81 <= offset.y / label.size <= 0.11
  })

  expect leaders.size <= 1
  leaders.first()?.place()
}

// Returns the place that the label's leader comes from, or else that of the nearest dot of this
// class. That has to be within `reach` of the label's edge, and nearer than any other.
fn dot_for(map: [Figure], label: Figure, class: Str, reach: F64) -> Place {
  check_clear_of_dots(map, label)
  if leader_start(map, label) is some(start) { return start }
  dots = of_class(map, class).map(dot => dot.place())
  [narrow, wide] = font_widths.map(font_width => {
    outline = outline_of(label, font_width)
    gaps = dots.map(dot => gap_to(outline, dot))
    nearest = gaps.find_min_by(gap => gap) else panic("a label has no dot")
    expect gaps[nearest] <= reach + 0.2  // The letters don't quite fill their line.
    expect gaps.count(gap => gap <= gaps[nearest]) == 1
    dots[nearest]
  }) else panic("expected two fonts")

  expect narrow == wide and faces(label, wide, reach)
  wide
}

// The label is fixed by the part that faces the dot, and so is within `reach` of it in any font.
fn faces(label: Figure, dot: Place, reach: F64) -> Bool {
  (offset, slack) = (label.place() - dot, 0.011)  // Each place is rounded to 0.01 mm.
  offset.y.abs() <= reach + label.size and match label.anchor {
    "start" => -slack <= offset.x <= reach + slack
    "end" => -slack <= -offset.x <= reach + slack
    else => offset.x.abs() <= slack
  }
}

pub fn site_for(map: [Figure], label: Figure) -> Place { dot_for(map, label, "site", reach: 2) }

pub fn mark_for(map: [Figure], label: Figure) -> Place { dot_for(map, label, "mark", reach: 2.4) }

// No dot of any kind touches the label, even with its rim.
fn check_clear_of_dots(map: [Figure], label: Figure) {
  outline = outline_of(label, 1.0)
  for dot in map {
    if dot.tag == "circle" { expect gap_to(outline, dot.place()) > dot.size + 0.15 }
  }
}

// Returns whether a label begins or ends within `gap` of a place. No letter is wider than it's
// high.
pub fn is_beside(label: Figure, place: Place, gap: F64) -> Bool {
  offset = (label.place() - place).abs()
  offset.x <= gap + label.size * F64(label.words.char_count()) / 2.0
    and offset.y <= gap + label.size
}

// Checks that a page's number on the overview reads as that of the outline with these corners.
pub fn check_page_number(map: [Figure], label: Figure, corners: [Place]) {
  center = corners[0].mix(corners[2], 0.5)
  if map.any(figure => figure.class == "page-dot") {
    expect (dot_for(map, label, "page-dot", reach: 1.8) - center).length() <= tolerance
    return
  }

  check_clear_of_dots(map, label)
  if leader_start(map, label) is some(start) {
    expect (start - center).length() <= tolerance
  } else {
    expect is_beside(label, center, max((corners[2] - corners[1]).length() / 10.0, 1.8))
  }
}

// Returns 0 if the outline lies on any of the pond's water.
fn gap_to_pond(outline: List<Place>, pond: Figure) -> F64 {
  var gap = F64.infinity()
  for place in places_along(outline, spacing: 0.2) {
    if encloses(pond.lines, place) { return 0.0 }
    for shore in pond.lines { gap = min(gap, distance_to_line(shore, place)) }
  }

  if pond.lines.any(shore => encloses([outline], shore[0])) { 0.0 } else { gap }
}

// The name is all in the pond, or within 3 mm of it and nearer it than any of the `others`, or has
// a leader from it. It doesn't lie on any of those that are `apart` from the pond.
pub fn check_pond_name(
  map: [Figure],
  name: Figure,
  pond: Figure,
  others: [Figure],
  apart: [Figure],
) {
  for font_width in font_widths {
    outline = outline_of(name, font_width)
    expect apart.all(other => gap_to_pond(outline, other) > 0.0)
    if leader_start(map, name) is some(start) {
      expect encloses(pond.lines, start)
        or pond.lines.any(shore => distance_to_line(shore, start) <= tolerance)
    } else if not places_along(outline, spacing: 0.2).all(place => encloses(pond.lines, place)) {
      gap = gap_to_pond(outline, pond)
      expect gap <= 3.0 and others.all(other => gap_to_pond(outline, other) > gap)
    }
  }
}
