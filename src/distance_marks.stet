// Marks round distances along the route, counted from its start.
import ./board { Board }
import ./dots { Dot }
import ./footer
import ./labels { Caption, Label }
import ./plane { Point }
import ./route { Distance, Route, kilometers }
import ./view { View }

pub data Mark { place: Point, words: Text }

const font_size = 2.6

// Returns the marks from `start` to `end`, on paper. They're one scale bar apart, and the end of
// the route has one too.
pub fn between(route: Route, start: Distance, end: Distance, view: View, scale: Int) -> List<Mark> {
  spacing = footer.bar_meters(scale) * 1000
  var marks = List<Mark>()
  for count in start.ceil_div(spacing)..=min(end, route.length() - 1) / spacing {
    distance = count * spacing
    words = if distance == 0 { "Start" } else { "km {F64(distance) / 1e6}" }
    marks.push(Mark { place: view.to_paper(route.point_at(distance)), words })
  }

  if end == route.length() {
    marks.push(Mark {
      place: view.to_paper(route.point_at(end)),
      words: "End, km {kilometers(end)}",
    })
  }

  marks
}

// Returns all of a branch's marks but "Start", for a page that it shares.
pub fn after_start(branch: Route, view: View, scale: Int) -> List<Mark> {
  between(branch, 1, branch.length(), view, scale)  // That's from a millimeter in.
}

pub fn Mark.dot(self) -> Dot { Dot { kind: :mark, place: @place } }

pub fn draw_labels(edit board: Board, marks: [Mark]) -> List<Label> {
  marks.filter_map(mark => {
    caption = Caption { class: "halo mark-name bold", words: mark.words, font_size }
    caption.draw_by(edit board, mark.dot(), gap: 2.4)
  })
}
