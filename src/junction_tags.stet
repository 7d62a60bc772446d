// Draws the dots and tags of a page's junctions.
import markup
import ./atlas { Atlas }
import ./board { Board }
import ./dots { Dot }
import ./footer
import ./junction_tag_search { Request }
import ./junctions
import ./lettering
import ./plane { Point, point }
import ./pose { Pose }
import ./svg { number }

const font_size = 2.7

// A junction as one page shows it. Its tag has the `full` words if there's a good place for them,
// and otherwise the `brief` ones.
pub data ShownJunction { dot: Dot, full: Text, brief: Text }

pub fn on_page(atlas: Atlas, page_number: Int) -> List<ShownJunction> {
  view = atlas.book.pages[page_number - 1].view
  junctions.on_page(atlas.links, page_number).map(tag => {
    name = atlas.survey.network.lines[tag.line].name else atlas.survey.name else "Route"
    brief = if tag.page == page_number { "this page" } else { "page {tag.page}" }
    dot = Dot { kind: :junction, place: view.to_paper(tag.place) }
    ShownJunction { dot, full: "{name}: {brief}", brief }
  })
}

// These are painted apart. The leader and the box go `under` the page's stretch, and the words go
// over everything.
pub data Drawn { under: Html, words: Html }

// Their dots have to be on the board. Returns none if the tags don't all fit.
pub fn draw(edit board: Board, shown: [ShownJunction]) -> List<Drawn>? {
  requests = shown.map(junction => Request {
    dot: junction.dot.place,
    full: size_of(junction.full),
    brief: size_of(junction.brief),
  })

  placed = try junction_tag_search.arrange(edit board, requests)
  List.filled_by(placed.size, at => {
    callout = placed[at]
    words = if callout.is_brief { shown[at].brief } else { shown[at].full }
    pose = Pose { center: callout.center }
    Drawn {
      under: leader_and_box(callout.dot, callout.end, pose, callout.size),
      words: lettering.centered(pose, "junction-name", words, font_size),
    }
  })
}

fn size_of(words: Str) -> Point { lettering.size_of(words, font_size) + point(1.4, 1.8) }

fn leader_and_box(from: Point, to: Point, pose: Pose, size: Point) -> Html {
  (left, top) = (number(-size.x / 2.0), number(-size.y / 2.0))
  box: Html = """
    <rect class="junction-tag" x="{left}" y="{top}" width="{number(size.x)}" height="{number(size.y)}"/>
    """

  "{svg.lines("junction-leader", [[from, to]])}{pose.place(box)}"
}

pub fn symbol() -> footer.Symbol {
  (from, to) = (point(-2.5, 0), point(0.5, 0))
  tag = leader_and_box(from, to, Pose { center: point(2.25, 0) }, point(3.5, 2.4))
  dot = Dot { kind: :junction, place: from }
  footer.Symbol { name: "Junction", sample: "{tag}{dot.draw()}" }
}
