import ./view { Turn }

// One meter is one millimeter, and the ground's origin is at the frame's top left corner.
fn square_at(paper: Paper, right: F64, down: F64) -> Text? {
  middle = paper.frame().center()
  view = View(point(middle.x, -middle.y), Turn(0), 1.0, paper.frame())
  spot_of(view, point(right, -down))?.square().name()
}

test "a place on a grid line is in the square after it" {
  expect square_at(:a4, 0, 0) == "A1"
  expect square_at(:a4, 39.999, 79.999) == "A2"
  expect square_at(:a4, 40, 80) == "B3"
  expect square_at(:a4, 272.999, 165.999) == "G5"
}

test "a place outside the frame has no square" {
  expect square_at(:a4, each(-0.001, 273.0, -1e30, 1e30), 50) is none
  expect square_at(:a4, 50, each(-0.001, 166.0)) is none
}

test "on any paper, the last square's letter and number are printed" {
  paper = each(Paper.all)
  corner = paper.frame().high - 0.001
  name = square_at(paper, corner.x, corner.y) else panic("no square")
  printed = draw_names(paper)
  expect printed.text().contains(">{name[..1]}<") and printed.text().contains(">{name[1..]}<")
}
