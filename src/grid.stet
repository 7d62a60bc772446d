// The lettered and numbered squares on a page. They're square to the paper, and not to north.
import markup
import ./layout { Paper }
import ./plane { Point, point }
import ./svg
import ./view { View }

// A place inside the frame, in whole hundredths of a millimeter from its top left corner. A site's
// dot and its square both come from this, so rounding can't put them on two sides of a line.
pub data Spot { x: Int, y: Int } where x >= 0 and y >= 0

// These count from 0, so B1 is column 1 and row 0.
pub data Square { column: Int, row: Int } where column >= 0 and row >= 0

// Squares are 4 cm wide, which is a kilometer at 1:25,000. The last in a row or column is cut
// short.
const square_size = 4000

const letters = "ABCDEFGHJKL"  // An I could be read as a 1.

// Returns none if the frame doesn't show this ground.
pub fn spot_of(view: View, ground: Point) -> Spot? {
  spec exact = view.to_paper(ground)
  spec corner = view.frame.high

  // Just the ground that's in the frame has a spot, which is within a hundredth of a millimeter.
  // A frame of a meter each way is larger than any paper.
  claim if corner.x <= 1000.0 and corner.y <= 1000.0 {
    (result is not none) == (0.0 <= exact.x < corner.x and 0.0 <= exact.y < corner.y)
      and if result is some(spot) {
        (F64(spot.x) / 100.0 - exact.x).abs() <= 0.0101
          and (F64(spot.y) / 100.0 - exact.y).abs() <= 0.0101
      }
  }

  place = view.to_paper(ground)
  if not (0.0 <= place.x < view.frame.high.x and 0.0 <= place.y < view.frame.high.y) { return none }
  Spot {
    x: try (place.x * 100.0).floor().to_int(low: 0),
    y: try (place.y * 100.0).floor().to_int(low: 0),
  }
}

pub fn Spot.place(self) -> Point { point(F64(@x), F64(@y)) / 100.0 }

// A square has its left and top edges, and its neighbors have the other two.
pub spec fn contains(square: Square, spot: Spot) -> Bool {
  square.column * square_size <= spot.x < (square.column + 1) * square_size
    and square.row * square_size <= spot.y < (square.row + 1) * square_size
}

pub fn Spot.square(self) -> Square {
  claim contains(result, self)

  Square { column: @x / square_size, row: @y / square_size }
}

pub fn Square.name(self) -> Text { "{column_name(@column)}{row_name(@row)}" }

fn column_name(column: Int) -> Text { letters[column..column + 1] }

fn row_name(row: Int) -> Text { "{row + 1}" }

// Returns where each column or row begins, in millimeters, and then where the last one ends.
fn edges(length: Int) -> List<F64> {
  List.filled_by((length * 100).ceil_div(square_size), at => F64(at * square_size) / 100.0)
    + [F64(length)]
}

pub fn draw_lines(paper: Paper) -> Html {
  corner = paper.frame().high
  var lines = List<List<Point>>()
  for x in edges(paper.map_width()) { lines.push([point(x, 0), point(x, corner.y)]) }
  for y in edges(paper.map_height()) { lines.push([point(0, y), point(corner.x, y)]) }
  svg.lines("grid", lines)
}

// Writes the letters and numbers outside the frame, on all four sides.
pub fn draw_names(paper: Paper) -> Html {
  corner = paper.frame().high
  (columns, rows) = (edges(paper.map_width()), edges(paper.map_height()))
  var names = List<Html>()
  for at in 0..columns.size - 1 {
    x = (columns[at] + columns[at + 1]) / 2.0
    for y in [-1.2, corner.y + 3.3] {
      names.push(svg.text("column quiet", column_name(at), point(x, y), 3, :middle))
    }
  }

  for at in 0..rows.size - 1 {
    y = (rows[at] + rows[at + 1]) / 2.0 + 1.0
    for x in [-2.4, corner.x + 2.4] {
      names.push(svg.text("row quiet", row_name(at), point(x, y), 3, :middle))
    }
  }

  "{names}"
}
