// Draws the dots and tags of a page's junctions.
import markup
import ./atlas { Atlas }
import ./board { Board, NoRoom }
import ./dots { Dot }
import ./footer
import ./junction_tag_search { Request }
import ./junctions { Tag }
import ./lettering
import ./plane { Point, point }
import ./pose { Pose }
import ./svg { number }

const font_size = 2.7

// These are painted apart. The leaders and boxes go `under` the page's stretch, and the words go
// over everything.
pub data Drawn { under: List<Html>, dots: List<Html>, words: List<Html> }

pub fn dots_on(atlas: Atlas, page_number: Int) -> List<Dot> {
  view = atlas.book.pages[page_number - 1].view
  tags = junctions.on_page(atlas.links, page_number)
  tags.map(tag => Dot { kind: :junction, place: view.to_paper(tag.place) })
}

// The page's dots have to be on the board.
pub fn draw(edit board: Board, atlas: Atlas, page_number: Int) -> Drawn {
  view = atlas.book.pages[page_number - 1].view
  tags = junctions.on_page(atlas.links, page_number)
  requests = tags.map(tag => Request {
    dot: view.to_paper(tag.place),
    full: size_of(full_words(atlas, tag, page_number)),
    brief: size_of(brief_words(tag, page_number)),
  })

  placed = junction_tag_search.arrange(edit board, requests) else fail NoRoom {}
  var drawn = Drawn { under: [], dots: [], words: [] }
  for at, callout in placed {
    words = if callout.is_brief {
      brief_words(tags[at], page_number)
    } else {
      full_words(atlas, tags[at], page_number)
    }

    pose = Pose { center: callout.center }
    drawn.under.push(leader_and_box(callout.dot, callout.end, pose, callout.size))
    drawn.dots.push(dot(callout.dot))
    drawn.words.push(lettering.centered(pose, "junction-name", words, font_size))
  }

  drawn
}

// `page_number` is that of the page that the tag is on.
fn brief_words(tag: Tag, page_number: Int) -> Text {
  if tag.page == page_number { "this page" } else { "page {tag.page}" }
}

fn full_words(atlas: Atlas, tag: Tag, page_number: Int) -> Text {
  name = atlas.survey.network.lines[tag.line].name else atlas.survey.name else "Route"
  "{name}: {brief_words(tag, page_number)}"
}

fn size_of(words: Str) -> Point { lettering.size_of(words, font_size) + point(1.4, 1.8) }

fn dot(place: Point) -> Html { Dot { kind: :junction, place }.draw() }

fn leader_and_box(from: Point, to: Point, pose: Pose, size: Point) -> Html {
  (left, top) = (number(-size.x / 2.0), number(-size.y / 2.0))
  box: Html = """
    <rect class="junction-tag" x="{left}" y="{top}" width="{number(size.x)}" height="{number(size.y)}"/>
    """

  "{svg.lines("junction-leader", [[from, to]])}{pose.place(box)}"
}

pub fn symbol() -> footer.Symbol {
  (from, to) = (point(-2.5, 0), point(0.5, 0))
  tag = leader_and_box(from, to, Pose { center: point(2.25, 0) }, point(3.5, 2.4))
  footer.Symbol { name: "Junction", sample: "{tag}{dot(from)}" }
}
