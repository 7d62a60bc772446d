// Checks the distances in each page's heading and at its marks.
import ./geometry { Place, length_of, tolerance, walk }
import ./placed_sheet { Sheet, rounding }
import ./printed_book { PrintedBook }
import ./printer { Figure, number_in, of_class }
import ./reading

// The headings and the marks give true distances, and there's a mark for each length of the scale
// bar.
pub fn check_distances(printed: PrintedBook, route: [Place]) {
  (length, spacing) = (length_of(route), printed.sheets[0].bar_meters)
  expect printed.sheets.all(sheet => sheet.bar_meters == spacing)
  due = marks_due(length, spacing)

  var marked = List<F64>(), reached = 0.0
  for sheet in printed.sheets {
    (start, end) = sheet.stated_range()
    slack = rounding + tolerance / sheet.north.length()
    expect start == reached
    expect (walk(route, start) - sheet.start()).length() <= slack
    expect (walk(route, end) - sheet.end()).length() <= slack
    reached = end

    nearby = due.filter(distance => start - rounding <= distance <= end + rounding)
    for mark in sheet.own_marks() {
      here = nearby.filter(distance => sheet.shows(walk(route, distance), mark.place()))
      expect not here.is_empty()
      marked.extend(here)
    }

    for label in sheet.own_mark_names() {
      distance = distance_named(label.words, length)
      expect nearby.any(mark => mark.is_near(distance, 1e-6))
      expect sheet.shows(walk(route, distance), reading.mark_for(sheet.map, label))
    }

    check_marks_are_named(sheet)
  }

  expect reached.is_near(length, rounding)
  expect due.all(distance => marked.has(distance))
}

// Each mark has one label that reads as its own.
pub fn check_marks_are_named(sheet: Sheet) {
  expect of_class(sheet.map, "mark-name").map(label => reading.mark_for(sheet.map, label))
    == of_class(sheet.map, "mark").map(mark => mark.place())
}

fn marks_due(length: F64, spacing: F64) -> List<F64> {
  List.filled_by((length / spacing).ceil().to_int_clamped(), count => F64(count) * spacing)
    + [length]
}

// Returns the meters that a mark's label gives, on a route of this length.
fn distance_named(words: Str, length: F64) -> F64 {
  match words.split(' ').list() {
    ["Start"] => 0.0
    ["km", count] => number_in(count) * 1000.0
    ["End,", "km", count] => {
      expect length.is_near(number_in(count) * 1000.0, rounding)
      length
    }
    else => panic("expected a distance")
  }
}

// A mark that's `along` a sharing branch, in meters, and where it belongs on paper.
data SharedMark { place: Place, along: F64, is_end: Bool }

// None is at km 0.
fn Sheet.shared_marks(self) -> List<SharedMark> {
  @sharing.flat_map(branch => {
    length = length_of(branch.line)
    marks_due(length, @bar_meters)[1..].map(along => {
      SharedMark { place: @on_paper(walk(branch.line, along)), along, is_end: along == length }
    })
  })
}

fn SharedMark.has_label(self, map: [Figure], label: Figure) -> Bool {
  (reading.mark_for(map, label) - @place).length() <= tolerance
    and match label.words.split(' ').list() {
      ["km", count] => not @is_end and @along.is_near(number_in(count) * 1000.0, 1e-6)
      ["End,", "km", count] => @is_end and @along.is_near(number_in(count) * 1000.0, rounding)
      else => false
    }
}

// Checks the sharing branches' marks, which come last, and returns the others. Two may be too close
// to tell apart but by their order.
fn Sheet.own_marks(self) -> List<Figure> {
  var marks = of_class(@map, "mark")
  for due in @shared_marks().reversed() {
    mark = marks.pop() else panic("a sharing branch lacks a mark")
    expect (mark.place() - due.place).length() <= tolerance
  }

  marks
}

fn Sheet.own_mark_names(self) -> List<Figure> {
  shared = @shared_marks()
  of_class(@map, "mark-name").filter(label => not shared.any(mark => mark.has_label(@map, label)))
}
