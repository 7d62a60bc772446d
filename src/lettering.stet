// Measures and draws the words of a label or a tag.
import markup
import ./plane { Point, point }
import ./pose { Pose }
import ./svg

// How far text's baseline is below its middle, as a part of the font's size.
const baseline = 0.35

// Returns the width and height of a line of text.
pub fn size_of(words: Str, font_size: F64) -> Point {
  point(svg.text_width(words, font_size), font_size * 0.9)
}

// Draws text with its middle at the pose.
pub fn centered(pose: Pose, class: Str, words: Str, font_size: F64) -> Html {
  pose.place(svg.text(class, words, point(0, font_size * baseline), font_size, :middle))
}

// Draws text at a level pose. Its true width depends on the font, so it's fixed by the end that
// faces `place`, or by its middle if it's straight above or below that.
pub fn facing(pose: Pose, place: Point, class: Str, words: Str, font_size: F64) -> Html {
  x = pose.side_facing(place, size_of(words, font_size)).x - pose.center.x
  anchor: svg.Anchor = if x < 0.0 { :start } else if x > 0.0 { :end } else { :middle }
  svg.text(class, words, pose.center + point(x, font_size * baseline), font_size, anchor)
}
