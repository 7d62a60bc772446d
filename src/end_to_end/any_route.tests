// Whole books, for generated routes and for awkward ones.
import vectors { vec2 }
import server/scenarios
import ../layout { Paper }
import ../main { with_tool }
import ../samples { Leg, line_along }
import ./commands { read_sheets }
import ./whole_book { check_book }

test "a ranger can rely on the book for any route" (legs: List<Leg>, paper: Paper, margin: u8)
    with scenarios {
  course = line_along(legs).map(place => vec2(place.x, place.y))
  places =
    course.flat_map(place => [place, place + vec2(310.0, -170.0), place + vec2(-900.0, 2100.0)])
  with_tool(() => {
    _ = check_book(course, places, paper, 20_000, Int(margin) * 3)
  })
}

test "a ranger can rely on the book for a winding river with many sites" with scenarios {
  course = List.filled_by(200, at => {
    along = F64(at)
    vec2(
      along * 60.0 + 500.0 * (along / 3.0).sin(),
      2500.0 * (along / 30.0).sin() + 600.0 * (along / 6.0).cos(),
    )
  })

  places = course.map(place => place + vec2(130.0, 410.0))
  with_tool(() => {
    _ = check_book(course, places, :a5, 15_000, 250)
    expect read_sheets("page").size > 5 and read_sheets("index").size > 1
  })
}

test "a ranger can rely on the book for a route that comes back the way it went" with scenarios {
  course = [vec2(0.0, 0.0), vec2(-9000.0, -20_000.0), vec2(0.0, 0.0)]
  with_tool(() => {
    _ = check_book(course, course, :a4, 25_000, each(0, 500, 2000))
  })
}

test "a ranger can rely on the book for a long straight run of like pages" with scenarios {
  bends = [(-30, 0), (-125, 0), (-126, -45), (-60, -91), (-119, -91)]
  legs = bends.map(((east, north)) => Leg { east: i8(east), north: i8(north) })
    + List.filled(30, Leg { east: -126, north: -91 })
  course = line_along(legs).map(place => vec2(place.x, place.y))
  with_tool(() => { _ = check_book(course, course, :a3, 20_000, 0) })
}

test "a ranger can rely on the book at the largest scale and at very small ones" with scenarios {
  (scale, start) = each(
    (100, vec2(-999_999_000.0, 999_999_000.0)),
    (1234, vec2(500_000.0, 8_200_000.0)),
    (1_000_000_000, vec2(0.0, 0.0)),
  )

  bends = [vec2(0.0, 0.0), vec2(0.21, 0.05), vec2(0.17, -0.3), vec2(-0.33, -0.22)]
  course = bends.map(bend => start + bend * F64(scale))
  with_tool(() => {
    _ = check_book(course, course, each(:a5, :tabloid), scale, scale / 100)
  })
}
