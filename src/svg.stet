// Writes the parts of an SVG sheet. One unit is a millimeter, and places are rounded to 0.01 mm.
import markup
import unicode
import ./layout { Paper, side_border, top_border }
import ./plane { Point }

const style: Html = embed "style.html"

// A line's points are skipped until one is this far from the last, which no printer could show.
const finest_detail = 0.05

pub type Anchor = start | middle | end

pub fn number(value: F64) -> F64 { value.round_to(2) + 0.0 }  // Adding 0 turns -0 into 0.

pub fn sheet(paper: Paper, title: Str, content: [Html]) -> Text {
  (width, height) = (paper.width, paper.height)
  whole: Html = """
    <svg xmlns="http://www.w3.org/2000/svg" width="{width}mm" height="{height}mm" viewBox="0 0 {width} {height}">
    <title>{title}</title>
    {style}<rect width="{width}" height="{height}" fill="white"/>
    <g transform="translate({side_border} {top_border})">
    {content}</g>
    </svg>

    """

  whole.xml()
}

// Puts the layers on a background, and draws the frame over them. They're already clipped, apart
// from the thickness of their lines. The labels go on top and aren't cut, so a dot at the edge is
// whole.
pub fn framed(paper: Paper, layers: [Html], labels: [Html]) -> Html {
  (width, height) = (paper.map_width(), paper.map_height())
  """
    <clipPath id="frame"><rect width="{width}" height="{height}"/></clipPath>
    <rect class="land" width="{width}" height="{height}"/>
    <g clip-path="url(#frame)">
    {layers}</g>
    {labels}<rect class="frame" width="{width}" height="{height}"/>

    """
}

pub fn lines(class: Str, pieces: [List<Point>]) -> Html { path(class, pieces, ending: "") }

pub fn area(class: Str, rings: [List<Point>]) -> Html { path(class, rings, ending: "Z") }

fn path(class: Str, pieces: [List<Point>], ending: Str) -> Html {
  var steps = ""
  for piece in pieces {
    var last = piece.first() else continue
    steps.add("M{number(last.x)},{number(last.y)}")
    for at in 1..piece.size {
      if at < piece.size - 1 and last.distance_to(piece[at]) < finest_detail { continue }
      last = piece[at]
      steps.add(" {number(last.x)},{number(last.y)}")
    }

    steps.add(ending)
  }

  if steps.is_empty() { "" } else { "<path class=\"{class}\" d=\"{steps}\"/>\n" }
}

pub fn circle(class: Str, center: Point, radius: F64) -> Html {
  "<circle class=\"{class}\" cx=\"{number(center.x)}\" cy=\"{number(center.y)}\" r=\"{radius}\"/>\n"
}

// `place` is on the baseline.
pub fn text(class: Str, words: Str, place: Point, size: F64, anchor: Anchor = :start) -> Html {
  """
    <text class="{class}" x="{number(place.x)}" y="{number(place.y)}" font-size="{number(size)}" text-anchor="{anchor}">{words}</text>

    """
}

// Estimates the width of a line in Helvetica. The viewer chooses the font, so this errs on the wide
// side.
pub fn text_width(words: Str, size: F64) -> F64 {
  var ems = 0.0
  for letter in words.chars {
    ems += match letter {
      ' ' | 'i' | 'j' | 'l' | 'f' | 't' | 'I' | '.' | ',' | ':' | '\'' => 0.3
      'r' | '-' | '(' | ')' => 0.37
      'm' | 'w' | 'M' | 'W' | '@' | '%' => 0.95
      'a'..='z' | '0'..='9' => 0.58
      else => if unicode.char_width(letter) == 2 { 1.05 } else { 0.76 }
    }
  }

  ems * size
}

test "a path is rounded, and keeps its ends however close they are" {
  line: List<Point> = [
    Point { x: -0.001, y: 1.234 },
    Point { x: 0.01, y: 1.24 },
    Point { x: 5, y: 6 },
    Point { x: 5.01, y: 6 },
  ]

  expect lines("track", [line]).text() == "<path class=\"track\" d=\"M0,1.23 5,6 5.01,6\"/>\n"
  expect area("lake", [[]]).text() == ""
}

test "a name can't break the file" {
  written = sheet(:a4, "</title>", [text("name", "<b> & \u{1}", Point { x: 0, y: 0 }, 3)])
  expect written.contains("<title>&lt;/title&gt;</title>")
  expect written.contains(">&lt;b&gt; &amp; \u{fffd}</text>")
}
