// The strip under a map: its scale bar, legend and north arrow. They're outside the frame, so they
// never hide the route or its margin.
import markup
import ./layout { Paper }
import ./plane { Point, point }
import ./survey { Kind }
import ./svg { number }
import ./terrain
import ./view { Turn }

// An entry in the legend. Its sample is drawn around (0, 0).
pub data Symbol { name: Text, sample: Html }

const max_bar_width = 50.0

// `symbols` are added to those that every map has.
pub fn draw(paper: Paper, scale: Int, turn: Turn, symbols: [Symbol]) -> Html {
  width = F64(paper.map_width())
  parts = [
    scale_bar(scale),
    legend(symbols + terrain_symbols(), left: width - 116.0),
    north_arrow(turn, point(width - 7.0, 9.5)),
  ]

  "<g transform=\"translate(0 {paper.map_height() + 2})\">\n{parts}</g>\n"
}

// Returns the largest of 1, 2, 5, 10, 20 and so on that's at most `limit`.
pub fn round_length(limit: F64) -> Int {
  require limit >= 1.0

  var power = 1
  while F64(power) * 10.0 <= limit { power *= 10 }
  if F64(power * 5) <= limit {
    power * 5
  } else if F64(power * 2) <= limit {
    power * 2
  } else {
    power
  }
}

pub fn bar_meters(scale: Int) -> Int { round_length(max_bar_width * F64(scale) / 1000.0) }

fn scale_bar(scale: Int) -> Html {
  meters = bar_meters(scale)
  width = F64(meters) * 1000.0 / F64(scale)
  length = if meters >= 1000 { "{(meters / 1000).with_commas()} km" } else { "{meters} m" }
  var parts: List<Html> = [
    svg.text("scale bold", "1:{scale.with_commas()}", point(0, 7), 3.2),
    svg.text("quiet", "0", point(0, 14.6), 2.6, :middle),
    svg.text("bar-length quiet", length, point(width, 14.6), 2.6, :middle),
  ]

  for fifth in 0..5 {
    class = if fifth % 2 == 0 { "solid" } else { "hollow" }
    (left, right) = (width * F64(fifth) / 5.0, width * F64(fifth + 1) / 5.0)
    parts.push(svg.area(class, [
      [point(left, 9.5), point(right, 9.5), point(right, 11), point(left, 11)],
    ]))
  }

  "{parts}"
}

pub fn sample_line() -> List<List<Point>> { [[point(-4, 0), point(4, 0)]] }

fn terrain_symbols() -> List<Symbol> {
  Kind.all.map(kind => {
    name = "{kind.name[..1].upper_ascii()}{kind.name[1..]}"
    Symbol { name, sample: terrain.draw_lines(kind, sample_line()) }
  })
}

pub fn branch_symbol() -> Symbol {
  Symbol { name: "Branch", sample: svg.lines("branch", sample_line()) }
}

// Fills three columns, which is all that the smallest paper has room for.
fn legend(symbols: [Symbol], left: F64) -> Html {
  (rows, top, pitch) = if symbols.size <= 6 { (2, 7.0, 5.5) } else { (3, 5.5, 4.5) }
  var parts = List<Html>()
  for at, symbol in symbols {
    x = left + if at < rows { 0.0 } else { 10.0 + F64(at / rows) * 30.0 }
    y = top + F64(at % rows) * pitch
    name = svg.text("quiet", symbol.name, point(6, 0.9), 2.6)
    parts.push("<g transform=\"translate({number(x)} {number(y)})\">{symbol.sample}{name}</g>\n")
  }

  "{parts}"
}

fn north_arrow(turn: Turn, center: Point) -> Html {
  (tip, notch) = (point(0, -4), point(0, 3.6))
  parts = [
    svg.area("solid", [[tip, notch, point(-2.2, 6)]]),
    svg.area("hollow", [[tip, notch, point(2.2, 6)]]),
    svg.text("bold", "N", point(0, -4.8), 3.4, :middle),
  ]

  place = "translate({number(center.x)} {number(center.y)})"
  "<g class=\"north\" transform=\"{place} rotate({turn.degrees})\">\n{parts}</g>\n"
}

test "round lengths go 1, 2, 5" {
  expect [1.0, 1.9, 2.0, 4.9, 5.0, 99.0, 1250.0].map(limit => round_length(limit))
    == [1, 1, 2, 2, 5, 50, 1000]
}

test "the scale bar is as long as it says" {
  expect scale_bar(25_000)
    .text()
    .contains(`x="40" y="14.6" font-size="2.6" text-anchor="middle">1 km<`)
  expect scale_bar(100).text().contains(`x="50" y="14.6" font-size="2.6" text-anchor="middle">5 m<`)
}
