// Writes the names of tracks, boundaries, water and branches on a map.
import ./board { Board }
import ./labels { Caption, Label }
import ./lettering
import ./plane { Bounds, Point, point }
import ./pond_names { Ponds }
import ./pose { Pose }
import ./route { Route }
import ./terrain { Scene, Visible }

// These are in millimeters.
const font_size = 2.7
const max_pond_size = 40.0

// Writes each name once, even if it's on many pieces, and leaves out one that there's no room for.
pub fn draw(edit board: Board, scene: Scene) -> List<Label> {
  var drawn = Map<Text, Label>(), water = Ponds.of(scene), crowded = List<(Int, Caption)>()
  for at, feature in scene.features {
    name = feature.name else continue
    if drawn.has(name) { continue }
    caption = Caption { class: "halo {feature.kind.name}-name", words: name, font_size }
    poses = poses_for(feature, caption.size())
    if feature.fill.is_empty() {
      drawn[name] = caption.draw_centered(edit board, poses) else continue
    } else if water.draw_nearby(edit board, at, caption, poses) is some(label) {
      drawn[name] = label
    } else {
      crowded.push((at, caption))
    }
  }

  // A name with a leader can go anywhere, so it waits until the others have their room.
  for (at, caption) in crowded {
    if drawn.has(caption.words) { continue }
    drawn[caption.words] = water.draw_with_leader(edit board, at, caption) else continue
  }

  drawn.values()
}

// Writes the name beside the line if it can. Otherwise it stands off, with a leader to `middle`.
// Returns none if there's no room even for that.
pub fn draw_branch(edit board: Board, name: Str, line: [Point], middle: Point) -> Label? {
  caption = Caption { class: "halo branch-name", words: name, font_size }
  caption.draw_centered(edit board, poses_beside(line, caption.size()))
    else caption.draw_anywhere(edit board, middle, (_, _) => 0)
}

// A small pond is best named at its middle. That of a larger area may be far from any of its water,
// as with a river's banks, so it's named along its shore, or else in its water by the frame.
fn poses_for(feature: Visible, size: Point) -> List<Pose> {
  beside = feature.pieces.flat_map(piece => poses_beside(piece, size))
  outline = feature.fill.first() else return beside
  extent = Bounds.around(outline)
  if extent.low.distance_to(extent.high) < max_pond_size {
    heights = [extent.center().y, extent.high.y + size.y, extent.low.y - size.y]
    return heights.map(y => Pose { center: point(extent.center().x, y) }) + beside
  }

  beside + poses_beside(outline, size).filter(pose => plane.encloses(feature.fill, pose.center))
}

// Returns poses on both sides of a line, starting from its middle. A Route measures the line, in
// thousandths of its own unit.
fn poses_beside(piece: [Point], size: Point) -> List<Pose> {
  line = Route.through(piece) else return []
  half = (size.x * 500.0).to_int_clamped(1, line.length())
  var poses = List<Pose>()
  for tenth in [5, 4, 6, 3, 7, 2, 8, 1, 9] {
    middle = line.length() * tenth / 10
    (from, to) =
      (line.point_at(max(middle - half, 0)), line.point_at(min(middle + half, line.length())))
    if from.distance_to(to) < size.x * 0.75 { continue }  // It's too short or bent here.
    aside = from.direction_to(to).across() * (size.y / 2.0 + 1.5)
    for center in [line.point_at(middle) - aside, line.point_at(middle) + aside] {
      poses.push(Pose.along(center, to - from))
    }
  }

  poses
}

fn track(name: Text, line: List<Point>) -> Visible {
  Visible { kind: :track, name, pieces: [line] }
}

test "a name runs beside its line once, unless the line is too short for it" {
  scene = Scene {
    features: [
      track("Old Road", [point(20, 20), point(80, 80)]),
      track("Old Road", [point(80, 80), point(160, 80)]),
      track("A Very Short Spur", [point(100, 20), point(103, 20)]),
    ],
    route: [],
  }

  var board = Board(:a5)
  board.mark_scene(scene)
  [only] = draw(edit board, scene) else panic("expected one name")
  expect only.words.text().contains("rotate(45)") and only.words.text().contains(">Old Road<")
}

test "a bend in a wide river is named by its water, and not on the land inside it" {
  banks = [
    point(10, 10),
    point(150, 10),
    point(150, 90),
    point(145, 90),
    point(145, 15),
    point(10, 15),
  ]
  bend = Visible { kind: :water, name: "Luka", pieces: [banks], fill: [banks] }
  poses = poses_for(bend, lettering.size_of("Luka", font_size))
  expect not poses.is_empty() and poses.all(pose => pose.center.y < 20.0 or pose.center.x > 140.0)
}
