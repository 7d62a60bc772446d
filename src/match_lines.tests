import ./book
import ./layout { Layout }
import ./samples { Leg, a4_layout, alone, line_along, no_limit, route_through }

test "each page names its neighbors, and the ends of the book name nobody" {
  planned = book.plan(alone(route_through([point(0, 0), point(7000, 0)])), a4_layout(), no_limit)
  (first, second) = (planned.pages[0].end, planned.pages[1].end)
  expect on_page(planned, 1) == [MatchLine { distance: first, neighbor: 2 }]
  expect on_page(planned, 2)
    == [MatchLine { distance: first, neighbor: 1 }, MatchLine { distance: second, neighbor: 3 }]
  expect on_page(planned, 3) == [MatchLine { distance: second, neighbor: 2 }]
}

test "no match line links two different lines" {
  line = alone(route_through([point(0, 0), point(4000, 0)]))
  planned = book.plan(line + line, a4_layout(), no_limit)
  expect [1, 2, 3, 4].map(number => on_page(planned, number).map(found => found.neighbor))
    == [[2], [1], [4], [3]]
}

test "a match line is square to the route, even where that turns straight back" {
  route = route_through([point(0, 0), point(1000, 0), point(0, 0)])
  expect ground_ends(route, 500_000, 0.1) == (point(500, -260), point(500, 260))
  expect ground_ends(route, 1_000_000, 0.1) == (point(1000, 260), point(1000, -260))
}

test "every tag finds room, even with no margin on the smallest paper" (legs: List<Leg>) {
  route = route_through(line_along(legs))
  planned = book.plan(alone(route), Layout.of(:a5, 10_000, 0) else panic("no room"), no_limit)
  for page_number in 1..=planned.pages.size {
    var board = Board(:a5)
    expect draw(edit board, route, planned, page_number)?.size == on_page(planned, page_number).size
  }
}

test "a tag goes as far as it must to keep off junctions' dots, and fails if they're everywhere" {
  route = route_through([point(0, 0), point(4000, 0)])
  planned = book.plan(alone(route), a4_layout(), no_limit)
  places = List.filled_by(55 * 34, at => point(F64(at % 55), F64(at / 55)) * 5.0)
  junctions = places.map(place => Dot { kind: :junction, place })
  var board = Board(:a4)
  for dot in junctions.filter(dot => dot.place.x > 40.0) { board.add_dot(dot) }
  some([drawn]) = draw(edit board, route, planned, 1) else panic("expected one match line")
  expect drawn.line.text().contains("leader")

  for dot in junctions { board.add_dot(dot) }
  expect draw(edit board, route, planned, 1) is none
}
