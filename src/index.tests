import ./book
import ./plane { point }
import ./route { Route }
import ./samples { a4_layout, alone, no_limit, route_through }

fn straight() -> Route { route_through([point(0, 0), point(4000, 0)]) }

// The first page is turned along 2.6 km of the route, and the second is upright.
fn two_pages() -> Book { book.plan(alone(straight()), a4_layout(), no_limit) }

fn reference_for(east: F64, north: F64) -> Text? { locate(two_pages(), point(east, north))?.name() }

test "a site in the overlap is given the page that it's farther inside" {
  expect reference_for(3320, 10) == "2 D3"
  expect reference_for(2600, 0) == "2 B3"
  expect reference_for(2000, 0)?.starts_with("1 ") == true
}

test "a site that no page shows has no reference" { expect reference_for(2000, 9000) is none }

test "sites are sorted as a person would, and two may share a name" {
  names = ["Zebra", "Camp 10", "Élan", "camp 2", "Ford", "Camp", "Ford", "Eagle"]
  entries =
    build(alone(straight()), two_pages(), names.map(name => Site { name, place: point(0, 0) }))
  expect entries.map(entry => entry.site.name)
    == ["Camp", "camp 2", "Camp 10", "Eagle", "Élan", "Ford", "Ford", "Zebra"]
}
