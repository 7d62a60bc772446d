// The name of a pond or a lake reads as its own.
import random
import vectors { vec2 }
import server/scenarios
import ../main { with_tool }
import ../ranger/geometry { Place }
import ../ranger/printer { of_class }
import ../ranger/reading
import ../samples { feature_json }
import ./commands { first_of, map_on, printed_for }
import ./surveys { lines_json, one_page_river, ring_around }

// Checks any name that the only page gives this water, and returns how many there are. The page
// shows 186 by 104 m of ground around the origin.
fn count_water_names(rings: [List<Place>]) -> Int {
  features = [
    feature_json("route", "", "LineString", "[[-1, 0], [1, 0]]"),
    feature_json("water", "Kariba", "Polygon", lines_json(rings)),
  ]

  map = map_on("page-001", features, "--paper a5 --scale 1000")
  names = of_class(map, "water-name")
  for name in names {
    reading.check_pond_name(map, name, map[first_of(map, "lake")], [], [])
  }

  names.size
}

test "a lake is named on a page of open water, but not on one that's all island" with scenarios {
  (shore, island) = (ring_around(vec2(0.0, 0.0), 900.0), ring_around(vec2(0.0, 0.0), 500.0))
  with_tool(() => {
    expect count_water_names([shore]) == 1
    expect count_water_names([shore, island]) == 0
  })
}

data Corner { east: i8, north: i8 }

type Ring = List<Corner> where 3 <= it.size <= 8

test "water of any shape is only named in it or by its shore" (shore: Ring, island: Ring?)
    with scenarios {
  rings = [some(shore), island].filter_map(ring => {
    corners = (try ring).map(corner => vec2(F64(corner.east), F64(corner.north)) * 2.0)
    corners + [corners[0]]
  })

  with_tool(() => { expect count_water_names(rings) <= 1 })
}

data Pond { name: Text, rings: Text }

fn rectangle(west: Int, south: Int, east: Int, north: Int) -> Text {
  "[[{west}, {south}], [{east}, {south}], [{east}, {north}], [{west}, {north}]]"
}

// Checks that the only page and the overview give each pond a name that reads as its own, unless it
// has none. `overlap` takes two of their indexes.
fn check_ponds(ponds: [Pond], overlap: fn(Int, Int) -> Bool) {
  features = [one_page_river()]
    + ponds.map(pond => feature_json("water", pond.name, "Polygon", "[{pond.rings}]"))
  expect printed_for(features) == "page 1: km 0.00 to 5.00\n"
  for sheet in ["page-001", "overview"] {
    map = map_on(sheet, features)
    drawn = of_class(map, "lake")
    expect drawn.size == ponds.size
    for at, pond in ponds {
      if pond.name == "" { continue }
      [name] = map.filter(figure => figure.words == pond.name) else panic("expected one name")
      others = List.filled_by(ponds.size, other => other).filter(other => other != at)
      apart = others.filter(other => not overlap(at, other)).map(other => drawn[other])
      reading.check_pond_name(map, name, drawn[at], others.map(other => drawn[other]), apart)
    }
  }
}

test "a pond's name isn't put in its neighbor" with scenarios {
  oxbow = "[[1000, 1000], [1040, 1000], [1040, 1660], [1700, 1660], [1700, 1700], [1000, 1700]]"
  ponds = each(
    [
      Pond { name: "Oxbow", rings: oxbow },
      Pond { name: "Salt Pan", rings: rectangle(1160, 1200, 1540, 1500) },
    ],
    [
      Pond { name: "Salt Pool", rings: rectangle(1000, 1000, 1100, 1100) },
      Pond { name: "Sweet Pan", rings: rectangle(700, 780, 1400, 990) },
    ],
  )

  with_tool(() => check_ponds(ponds, (_, _) => false))
}

test "among any ponds, each has a name that reads as its own" (seed: u32) with scenarios {
  var rng = random.new(seed)

  // They're on a grid, so that many touch, overlap or lie inside another. Some have no name.
  (unit, most) = ([20, 50][rng.below(2)], [3, 8, 20][rng.below(3)])
  sides = List.filled_by(2 + rng.below(10), _ => {
    (west, south) = (2000 + unit * rng.below(16), unit * rng.below(16) - 200)
    (west, south, west + unit * (1 + rng.below(most)), south + unit * (1 + rng.below(most)))
  })

  ponds = List.filled_by(sides.size, at => {
    (west, south, east, north) = sides[at]
    name = ["", "P{at}", "Pan {at}", "Buffalo Wallow {at}"][rng.below(4)]
    Pond { name, rings: rectangle(west, south, east, north) }
  })

  with_tool(() => check_ponds(ponds, (first, second) => {
    (a, b) = (sides[first], sides[second])
    a.0 < b.2 and b.0 < a.2 and a.1 < b.3 and b.1 < a.3
  }))
}

test "a pond on an island isn't named on the lake around it" with scenarios {
  lake = "{rectangle(1000, 200, 3000, 1800)}, {rectangle(1900, 900, 2100, 1100)}"
  ponds = [
    Pond { name: "Island Spring", rings: rectangle(1980, 980, 2020, 1020) },
    Pond { name: "Kariba", rings: lake },
  ]

  with_tool(() => check_ponds(ponds, (_, _) => false))
}

test "a pond is named on a page that's all marsh, however little the two overlap" with scenarios {
  marsh = "{rectangle(-9000, -9000, 19_000, 9000)}, {rectangle(1900, 900, 2100, 1100)}"
  spring = each(rectangle(500, 500, 540, 540), rectangle(1980, 980, 2020, 1102))
  ponds = [Pond { name: "Hidden Spring", rings: spring }, Pond { name: "Marsh", rings: marsh }]
  with_tool(() => check_ponds(ponds, (_, _) => true))
}
