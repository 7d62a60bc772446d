// Files things by where they are on paper, so that a search needn't try all that's on a sheet.
import ./plane { Bounds, Point, point }

const bucket_width = 8.0  // in millimeters

pub type Buckets<T: Plain> { items: Map<(Int, Int), List<T>> }

pub fn Buckets.new() -> Buckets<T> { Buckets { items: Map() } }

pub fn Buckets.add(edit self, area: Bounds, item: T) {
  for column in bucket_of(area.low.x)..=bucket_of(area.high.x) {
    for row in bucket_of(area.low.y)..=bucket_of(area.high.y) {
      @items.get_or_insert((column, row), []).push(item)
    }
  }
}

// Tries each item whose own area overlaps this one, and perhaps some others. An item that's more
// than a point may be tried more than once.
pub fn Buckets.any(self, area: Bounds, is_wanted: fn(T) -> Bool) -> Bool {
  for column in bucket_of(area.low.x)..=bucket_of(area.high.x) {
    for row in bucket_of(area.low.y)..=bucket_of(area.high.y) {
      if @items.get((column, row)) is some(bucket) and bucket.any(is_wanted) { return true }
    }
  }

  false
}

// Returns each item whose area has this place, and perhaps some others.
pub fn Buckets.near(self, place: Point) -> [T] {
  if @items.get((bucket_of(place.x), bucket_of(place.y))) is some(bucket) { bucket } else { [] }
}

fn bucket_of(millimeters: F64) -> Int {
  (millimeters / bucket_width).floor().to_int() else panic("a place on paper is finite")
}

test "a search finds any item that overlaps its area" (first: [i8; 4], second: [i8; 4]) {
  areas = [first, second].map(sides => {
    Bounds.around([point(F64(sides[0]), F64(sides[1])), point(F64(sides[2]), F64(sides[3]))])
  })

  var filed = Buckets<Int>()
  filed.add(areas[0], 7)
  expect filed.any(areas[1], item => item == 7) or not areas[0].overlaps(areas[1])
  expect not filed.any(areas[1], item => item != 7)
}
