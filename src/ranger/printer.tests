// Works out what an SVG file puts on paper, in millimeters from the sheet's top left corner. It
// uses none of the program's code. It knows just a little of SVG, and fails the test on anything
// else, so that nothing can move or hide a figure without being taken into account.
import vectors { vec2 }
import ./geometry { Place }

// A path, a rectangle, a circle or a line of text.
pub data Figure {
  tag: Text,
  class: Text,
  lines: List<List<Place>>,  // A circle or a text has just the one place.
  is_filled: Bool,
  color: Text,        // its fill, or else its stroke
  is_opaque: Bool,    // Its fill hides whatever was painted before it.
  size: F64,          // a circle's radius or a text's font size
  words: Text,        // a text's words or a circle's title
  anchor: Text,       // which part of a text is at its place: start, middle or end
  right: Place,       // a step of 1 mm along a text's baseline
  group: Group,       // the innermost one that has a class
  clip: List<Place>,  // the corners of the rectangle that it's cut to, if any
}

pub data Group { class: Text = "", id: Int = 0 }

// The figures are in the order that they're painted.
pub data Printout { size: Place, figures: List<Figure> }

pub fn Figure.place(self) -> Place { @lines[0][0] }

pub fn Figure.is_a(self, class: Str) -> Bool { @class.split(' ').has(class) }

pub fn of_class(figures: [Figure], class: Str) -> List<Figure> {
  figures.filter(figure => figure.is_a(class))
}

pub fn saying(figures: [Figure], words: Str) -> List<Figure> {
  figures.filter(figure => figure.words == words)
}

pub fn only(figures: [Figure]) -> Figure {
  expect figures.size == 1
  figures[0]
}

pub fn number_in(text: Str) -> F64 { text.to_float() else panic("expected a number") }

data Element { tag: Text, attributes: Map<Text, Text> }

const known_attributes = """
  xmlns width height viewBox id class transform clip-path fill d x y rx cx cy r font-size text-anchor
  """

// Reads what's between a start tag's brackets.
fn Element.of(source: Str) -> Element {
  (tag, rest) = source.cut(' ')
  parts = (rest else "").split('"').list()
  expect parts.size % 2 == 1 and parts[parts.size - 1] == ""
  var attributes = Map<Text, Text>()
  for at in 1..parts.size by 2 {
    name = parts[at - 1].trim().strip_suffix("=") else panic("expected an attribute")
    expect known_attributes.split(' ').has(name) and not attributes.has(name)
    attributes[name] = parts[at]
  }

  Element { tag, attributes }
}

fn Element.text(self, name: Str) -> Str { @attributes.get(name) else "" }

fn Element.number(self, name: Str) -> F64 { number_in(@attributes.get(name) else "0") }

fn Element.millimeters(self, name: Str) -> F64 {
  expect @text(name).ends_with("mm")
  number_in(@text(name).trim_suffix("mm"))
}

// Returns the element's points, before any transform. A closed line ends where it began.
fn Element.lines(self) -> List<List<Place>> {
  low = vec2(@number("x"), @number("y"))
  match @tag {
    "path" => @text("d").split('M').list()[1..].map(piece => read_piece(piece))
    "circle" => [[vec2(@number("cx"), @number("cy"))]]
    "text" => [[low]]
    "rect" => {
      high = low + vec2(@number("width"), @number("height"))
      [[low, vec2(high.x, low.y), high, vec2(low.x, high.y), low]]
    }
    else => panic("an element that the printer doesn't know")
  }
}

fn read_piece(steps: Str) -> List<Place> {
  var line = steps.trim_suffix("Z").split(' ').map(pair => {
    (x, y) = pair.cut(',')
    vec2(number_in(x), number_in(y else ""))
  })

  if steps.ends_with("Z") { line.push(line[0]) }
  line
}

// What an element takes from those around it. `right` is one unit along its x axis, on paper.
data Context { tag: Text, origin: Place, right: Place, group: Group, clip: List<Place> }

fn Context.on_paper(self, place: Place) -> Place {
  @origin + @right * place.x + @right.perpendicular() * place.y
}

fn Context.transform(edit self, steps: Str) {
  for step in steps.split(')').filter(step => not step.is_empty()) {
    (name, arguments) = step.trim().cut('(')
    match (name, (arguments else "").split(' ').map(word => number_in(word))) {
      ("translate", [x, y]) => @origin = @on_paper(vec2(x, y))
      ("rotate", [angle]) =>
        @right = @right.rotate(vec2(angle.to_radians().cos(), angle.to_radians().sin()))
      else => panic("a transform that the printer doesn't know")
    }
  }
}

// One property from the style sheet.
data Rule { selector: Text, name: Text, value: Text }

fn read_rules(css: Str) -> List<Rule> {
  var rules = List<Rule>()
  for block in css.trim().split('}').filter(block => not block.is_empty()) {
    (selector, body) = block.cut('{')
    for setting in (body else "").split(';') {
      (name, value) = setting.trim().cut(':')
      expect ["fill", "stroke", "font", "paint"].has(name.cut('-').0)
      rules.push(Rule { selector: selector.trim(), name, value: (value else "").trim() })
    }
  }

  rules
}

fn Rule.applies_to(self, element: Element) -> Bool {
  @selector == element.tag or element.text("class").split(' ').has(@selector.trim_prefix("."))
}

fn setting_of(element: Element, rules: [Rule], name: Str) -> Text? {
  rules.last_where(rule => rule.name == name and rule.applies_to(element))?.value
}

// Returns whether the element has a fill, and whether it has a stroke. The last rule wins.
fn paint_of(element: Element, rules: [Rule]) -> (Bool, Bool) {
  var fill = element.text("fill") != "none", stroke = false, has_holes = false
  for rule in rules {
    if not rule.applies_to(element) { continue }
    if rule.name == "fill" { fill = rule.value != "none" }
    if rule.name == "stroke" { stroke = rule.value != "none" }
    if rule.name == "fill-rule" { has_holes = rule.value == "evenodd" }
    expect rule.value != "0"
  }

  // Those who read a figure take a ring inside another to be a hole.
  expect has_holes or not fill or element.text("d").count("M") <= 1
  (fill, stroke)
}

pub fn print(file: Str) -> Printout {
  parts = file.split('<').list()[1..].map(part => part.cut('>'))
  root = Element.of(parts[0].0)
  expect root.tag == "svg" and root.text("xmlns") == "http://www.w3.org/2000/svg"
  size = vec2(root.millimeters("width"), root.millimeters("height"))
  expect root.text("viewBox") == "0 0 {size.x} {size.y}"  // So one unit is a millimeter.

  var open: List<Context> = [
    Context {
      tag: "svg",
      origin: vec2(0.0, 0.0),
      right: vec2(1.0, 0.0),
      group: Group {},
      clip: [],
    },
  ]

  var figures = List<Figure>(), rules = List<Rule>(), clips = Map<Text, List<Place>>(), clip_id = ""
  for at, (source, after) in parts[1..] {
    if source.strip_prefix("/") is some(tag) {
      expect open.pop()?.tag == tag
      continue
    }

    element = Element.of(source.trim_suffix("/"))
    (class, words) = (element.text("class"), after else "")
    parent = open[open.size - 1].tag
    var context = Context { ..open[open.size - 1], tag: element.tag }
    context.transform(element.text("transform"))
    if element.attributes.get("clip-path") is some(url) {
      corners = clips.get(url) else panic("no such clip path")
      context.clip = corners.map(corner => context.on_paper(corner))
    }

    match (parent, element.tag) {
      (_, "g") => if class != "" { context.group = Group { class, id: at } }
      (_, "style") => rules.append(read_rules(words))
      (_, "clipPath") => clip_id = element.text("id")
      ("clipPath", "rect") => clips["url(#{clip_id})"] = element.lines()[0]
      ("svg", "title") => {}
      ("circle", "title") => figures[figures.size - 1].words = words
      else => figures.push(figure_of(element, words, context, rules))
    }

    if not source.ends_with("/") { open.push(context) }
  }

  expect open.is_empty()
  for figure in figures {
    expect figure.lines.all(line => {
      line.all(place => 0.0 <= place.x <= size.x and 0.0 <= place.y <= size.y)
    })
  }

  Printout { size, figures }
}

// Fails the test if the element would leave no ink.
fn figure_of(element: Element, words: Str, context: Context, rules: [Rule]) -> Figure {
  (is_filled, has_stroke) = paint_of(element, rules)
  size = element.number("r") + element.number("font-size")
  expect if element.tag == "path" { has_stroke } else { is_filled or has_stroke }
  expect size > 0.0 or element.tag is "path" | "rect"
  Figure {
    tag: element.tag,
    class: element.text("class"),
    lines: element.lines().map(line => line.map(place => context.on_paper(place))),
    is_filled,
    color: setting_of(element, rules, if is_filled { "fill" } else { "stroke" })
      else "{element.text("fill")}",
    is_opaque: is_filled and setting_of(element, rules, "fill-opacity") is none,
    size,
    words: words.trim(),
    anchor: element.text("text-anchor"),
    right: context.right,
    group: context.group,
    clip: context.clip,
  }
}

test "a figure is moved, turned and cut by the groups around it" {
  printed = print("""
    <svg xmlns="http://www.w3.org/2000/svg" width="90mm" height="60mm" viewBox="0 0 90 60">
    <style>path \{ fill: none } .thin \{ stroke: red }</style>
    <clipPath id="box"><rect width="5" height="4"/></clipPath>
    <g class="outer" transform="translate(10 20)" clip-path="url(#box)">
    <g transform="translate(1 0) rotate(90)"><path class="thin" d="M0,0 3,0ZM0,1 0,2"/></g></g>
    <circle cx="7" cy="8" r="1"><title>Camp</title></circle></svg>
    """)

  [path, dot] = printed.figures else panic("expected two figures")
  expect printed.size == vec2(90.0, 60.0)
  expect path.lines.map(line => line.map(place => (place.x.round(), place.y.round())))
    == [[(11.0, 20.0), (11.0, 23.0), (11.0, 20.0)], [(10.0, 20.0), (9.0, 20.0)]]
  expect path.group.class == "outer" and path.clip[2] == vec2(15.0, 24.0) and not path.is_filled
  expect dot.place() == vec2(7.0, 8.0) and dot.words == "Camp" and dot.clip.is_empty()
}
