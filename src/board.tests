const size = point(20, 3)

fn at(x: F64, y: F64) -> Pose { Pose { center: point(x, y) } }

test "a label takes the first pose that's free and in the frame" {
  var board = Board(:a5)
  poses = [at(5, 50), at(50, 50), at(55, 51), at(50, 60)]
  expect board.reserve(size, poses) == at(50, 50)
  expect board.reserve(size, poses) == at(50, 60)
  expect board.reserve(size, poses) is none
}

test "a label would rather cover a track than the route" {
  var board = Board(:a5)
  board.mark_lines([[point(0, 20), point(186, 20)]], :key_line)
  board.mark_lines([[point(0, 40), point(186, 40)]], :feature)
  expect board.reserve(size, [at(50, 20), at(50, 40), at(50, 60)]) == at(50, 60)
  expect board.reserve(size, [at(50, 20), at(50, 40), at(50, 60)]) == at(50, 40)
}

test "a tag may cover any dot but a junction's, and a label may cover none" {
  kind = each(DotKind.all)
  var board = Board(:a5)
  board.add_dot(Dot { kind, place: point(50, 50) })
  expect board.reserve(size, [at(50, 50)]) is none
  expect (board.reserve(size, [at(50, 50)], :tag) is none) == (kind is :junction)
}

fn covers(pose: Pose, place: Point) -> Bool {
  offset = place - pose.center
  angle = offset.y.atan2(offset.x) - pose.degrees.to_radians()
  radius = offset.x.hypot(offset.y)
  (radius * angle.cos()).abs() <= 10.0 and (radius * angle.sin()).abs() <= 1.5
}

test "two labels never overlap" (x: i8, y: i8, first_tilt: i8, second_tilt: i8) {
  var board = Board(:a5)
  first = Pose { center: point(50.3, 50.6), degrees: F64(first_tilt) }
  second = Pose { center: first.center + point(F64(x), F64(y)) / 7.0, degrees: F64(second_tilt) }
  expect board.reserve(size, [first]) == first
  if board.reserve(size, [second]) is none { return }
  for column in 0..90 {
    for row in 0..90 {
      place = point(39.0 + F64(column) / 4.0, 39.0 + F64(row) / 4.0)
      expect not (covers(first, place) and covers(second, place))
    }
  }
}
