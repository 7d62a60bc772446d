import random
import ./plane { point }
import ./samples { a4_layout, alone, no_limit, route_through }

fn directions_from(line: List<Point>, site: Point) -> Directions {
  course = route_through(line)
  to_site(
    alone(course),
    [Polyline(course.points)],
    book.plan(alone(course), a4_layout(), no_limit),
    site,
  )
}

test "directions start between bends, at a bend or at an end" {
  elbow: List<Point> = [point(0, 0), point(1000, 0), point(1000, 500)]
  sites = [point(400, -830), point(1300, -400), point(-3000, 0), point(1000, 12_500)]
  expect sites.map(site => directions_from(elbow, site).text()) == [
    "0.83 km at 180° from km 0.40 on page 1",
    "0.50 km at 143° from km 1.00 on page 1",
    "3.00 km at 270° from km 0.00 on page 1",
    "12.00 km at 000° from km 1.50 on page 1",
  ]
}

test "a bearing is rounded to a whole degree, and is never 360" {
  degrees = each(0..360)
  angle = (F64(degrees) + each(-0.49, 0.0, 0.49)).to_radians()
  expect bearing_of(point(angle.sin(), angle.cos()) * 700.0) == degrees
}

test "a place at a match line is on the later page" {
  line: List<Point> = [point(0, 0), point(4000, 0)]
  handover = book.plan(alone(route_through(line)), a4_layout(), no_limit).pages[0].end
  pages = [handover - 1, handover, handover + 1].map(distance => {
    directions_from(line, point(F64(distance) / 1000.0, 9000)).page
  })

  expect pages == [1, 2, 2]
}

test "the way back is only used if it's nearer, even by a millimeter" {
  line: List<Point> = [point(0, 0), point(1000, 0), point(1000, 0.001), point(0, 0.001)]
  expect directions_from(line, point(300, -5000)).start.distance == 300_000
  expect directions_from(line, point(300, 5000)).start.distance == 1_700_001
}

test "directions to a far site don't start at a bend that's almost as near" {
  line: List<Point> = [point(0, 0), point(1000, 0), point(2000, 0)]
  expect directions_from(line, point(1010, 9_000_000)).start.distance == 1_010_000
}

test "directions start from the nearest line, and name it if it's a branch" {
  lines = alone(route_through([point(0, 0), point(4000, 0)]))
    + [Line { name: "Sand River", route: route_through([point(1000, 0), point(1000, 4000)]) }]
  shapes = lines.map(line => Polyline(line.route.points))
  planned = book.plan(lines, a4_layout(), no_limit)
  sites = [point(3000, 2001), point(3000, 2000), point(1000, 9000), point(1000, -50)]
  expect sites.map(site => to_site(lines, shapes, planned, site).text()) == [
    "2.00 km at 090° from Sand River km 2.00 on page 3",
    "2.00 km at 000° from km 3.00 on page 2",
    "5.00 km at 000° from Sand River km 4.00 on page 4",
    "0.05 km at 180° from km 1.00 on page 1",
  ]
}

data Cell { east: Int, north: Int }

// This is the slow and obvious search, in whole numbers, so that a tie is exact. It returns the
// segment, and how far along it the nearest place is.
fn first_nearest(cells: [Cell], site: Cell) -> (Int, F64) {
  var best = (0, 0.0), least: (Int, Int)? = none  // a distance squared, as a ratio
  for at in 1..cells.size {
    (east, north) = (cells[at].east - cells[at - 1].east, cells[at].north - cells[at - 1].north)
    (x, y) = (site.east - cells[at - 1].east, site.north - cells[at - 1].north)
    whole = east * east + north * north
    part = (x * east + y * north).clamp(0, whole)
    gap = (x * whole - east * part).pow(2) + (y * whole - north * part).pow(2)
    if least is some((above, below)) and gap * below >= above * whole * whole { continue }
    (best, least) = ((at - 1, F64(part) / F64(whole)), (gap, whole * whole))
  }

  best
}

// Walks out in small steps, which often cross and retrace each other, and part of the way back.
fn wander(edit rng: random.Rng) -> List<Cell> {
  var cells: List<Cell> = [Cell { east: 0, north: 0 }, Cell { east: 1, north: 0 }]
  drift = rng.below(2)
  for _ in 0..rng.below(300) {
    last = cells[cells.size - 1]
    next = Cell { east: last.east + rng.below(5) - 2 + drift, north: last.north + rng.below(5) - 2 }
    if next != last { cells.push(next) }
  }

  cells + cells.reversed()[1..].first_items(rng.below(cells.size))
}

test "directions start from the first of the nearest places, and lead to the site" (seed: u32) {
  // These coordinates all have rounding in them, and the farthest have the most.
  origin = each(point(412_000.1, 8_560_000.7), point(-999_000_000.3, 999_000_000.9))
  var rng = random.new(seed)
  cells = wander(edit rng)
  line = cells.map(cell => origin + point(F64(cell.east), F64(cell.north)) * 100.1)
  course = route_through(line)
  (prepared, planned) = ([Polyline(line)], book.plan(alone(course), a4_layout(), no_limit))
  for _ in 0..30 {
    (near, spread) = (cells[rng.below(cells.size)], 1 + rng.below(60))
    cell = Cell {
      east: near.east + rng.below(2 * spread + 1) - spread,
      north: near.north + rng.below(2 * spread + 1) - spread,
    }

    site = origin + point(F64(cell.east), F64(cell.north)) * 100.1
    found = to_site(alone(course), prepared, planned, site)
    (segment, fraction) = first_nearest(cells, cell)
    var walked = fraction * line[segment].distance_to(line[segment + 1])
    for at in 0..segment { walked += line[at].distance_to(line[at + 1]) }
    expect (F64(found.start.distance) / 1000.0).is_near(walked, 0.002)

    start = line[segment] + (line[segment + 1] - line[segment]) * fraction
    angle = F64(found.bearing).to_radians()
    reached = start + point(angle.sin(), angle.cos()) * found.meters
    expect found.meters.is_near(start.distance_to(site), 0.001)
    expect reached.distance_to(site) <= found.meters * 0.5.to_radians() + 0.001
  }
}
