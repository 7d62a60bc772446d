// The survey's lines and areas, ready to be drawn on any sheet.
import markup
import ./clip { Polyline }
import ./plane { Point }
import ./survey { Kind, Survey }
import ./svg
import ./view { View }

// Only water is filled. Any other area is drawn as its outline.
data Layer { kind: Kind, name: Text?, is_filled: Bool, lines: List<Polyline> }

pub type Terrain { layers: List<Layer>, route: Polyline, branches: List<Polyline> }

// The part of a feature that one sheet shows, on paper.
pub data Visible {
  kind: Kind,
  name: Text?,
  pieces: List<List<Point>>,     // its line, or its shore
  fill: List<List<Point>> = [],  // These rings may also run along the frame, even over dry land.
}

// All that one sheet shows of the terrain.
pub data Scene {
  features: List<Visible>,
  route: List<List<Point>>,
  branches: List<List<Point>> = [],
}

pub fn Terrain.new(survey: Survey) -> Terrain {
  layers = survey.features.map(feature => {
    (is_filled, lines) = match feature.shape {
      :line(line) => (false, List.filled(1, Polyline(line)))
      :area(rings) => (feature.kind is :water, rings.map(ring => Polyline(ring)))
    }

    Layer { kind: feature.kind, name: feature.name, is_filled, lines }
  })

  branches = survey.network.branches().map(branch => Polyline(branch.route.points))
  Terrain { layers, route: Polyline(survey.network.route().points), branches }
}

pub fn Terrain.seen_from(self, view: View) -> Scene {
  var features = List<Visible>()
  for layer in @layers {
    var pieces = List<List<Point>>(), fill = List<List<Point>>()
    for line in layer.lines {
      pieces.append(line.visible_pieces(view))
      if not layer.is_filled { continue }
      outline = line.visible_area(view)
      if not outline.is_empty() { fill.push(outline) }
    }

    if pieces.is_empty() and fill.is_empty() { continue }
    features.push(Visible { kind: layer.kind, name: layer.name, pieces, fill })
  }

  branches = @branches.flat_map(branch => branch.visible_pieces(view))
  Scene { features, route: @route.visible_pieces(view), branches }
}

pub fn draw_lines(kind: Kind, pieces: [List<Point>]) -> Html {
  line = svg.lines(kind.name, pieces)
  match kind {
    :boundary => "{svg.lines("boundary-band", pieces)}{line}"
    :water | :track => line
  }
}

pub fn Scene.draw_features(self, kinds: [Kind]) -> List<Html> {
  @features.filter(feature => kinds.has(feature.kind)).map(feature => {
    if feature.fill.is_empty() {
      draw_lines(feature.kind, feature.pieces)
    } else {
      svg.area("lake", feature.fill)
    }
  })
}
