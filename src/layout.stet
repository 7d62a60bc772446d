// What the user chooses for the whole book: the paper, the scale and the margin.
import ./plane { Bounds, Point, point }

// The sizes are in whole millimeters, with the long side across.
pub table Paper | width: Int | height: Int {
  a5            | 210        | 148
  a4            | 297        | 210
  a3            | 420        | 297
  letter        | 279        | 215
  tabloid       | 431        | 279
}

// The blank paper around the map, in millimeters. It holds the heading, the grid's letters and
// numbers, the north arrow and the scale bar.
pub const side_border = 12
pub const top_border = 21
pub const bottom_border = 23

pub fn Paper.map_width(self) -> Int { @width - 2 * side_border }

pub fn Paper.map_height(self) -> Int { @height - top_border - bottom_border }

// The map's frame. Places on a map are measured from its top left corner.
pub fn Paper.frame(self) -> Bounds {
  Bounds { low: point(0, 0), high: point(F64(@map_width()), F64(@map_height())) }
}

// The N of 1:N. At any larger scale, a millimeter of the route would show on paper, and at the
// smallest, the whole Earth fits on a sheet.
pub type Scale = Int where 100 <= it <= 1_000_000_000

pub type Meters = Int where it >= 0, "can't be negative"

// Paper that's kept clear beyond the margin, in millimeters, so that no rounding can eat into it.
const spare = 0.02

pub type Layout {
  pub readonly paper: Paper,
  pub readonly scale: Scale,
  pub readonly margin: Meters,
}

// Returns none if the two margins leave less than a millimeter of paper for the route.
pub fn Layout.of(paper: Paper, scale: Scale, margin: Meters) -> Layout? {
  layout = Layout { paper, scale, margin }
  if F64(paper.map_height()) - 2.0 * layout.margin_on_paper() < 1.0 { return none }
  layout
}

// Returns the margin that takes up 2 cm of paper.
pub fn usual_margin(scale: Scale) -> Meters { scale.ceil_div(50) }

pub fn Layout.millimeters_per_meter(self) -> F64 { 1000.0 / F64(@scale) }

pub fn Layout.margin_on_paper(self) -> F64 { F64(@margin) * @millimeters_per_meter() }

// Returns the width and height, in meters, of the ground that a page's stretch has to fit in.
pub fn Layout.room(self) -> Point {
  border = 2.0 * (@margin_on_paper() + spare)
  (@paper.frame().high - point(border, border)) / @millimeters_per_meter()
}

test "the room for the route is the map, less a margin on each side" {
  layout = Layout.of(:a4, 25_000, 500) else panic("no room")
  expect layout.margin_on_paper() == 20.0
  expect layout.room().distance_to(point(6825 - 1000 - 1, 4150 - 1000 - 1)) < 1e-6
}

test "a margin that fills the page is refused" {
  expect Layout.of(:a4, 10_000, 825) is not none
  expect Layout.of(:a4, 10_000, 826) is none
  expect Layout.of(:a4, 100, Int.max_value()) is none
}
