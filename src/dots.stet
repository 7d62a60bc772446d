// The dots on a map: how large each kind is, and when a leader seems to come from the wrong one.
import markup
import ./plane { Point }
import ./svg

// The sizes are in millimeters. The `rim` is the half of its outline that's outside the `radius`,
// and style.html or branch_style.html gives that outline to the `class`.
pub table DotKind | class: Str | radius: F64 | rim: F64 {
  site            | "site"     | 1.0         | 0.15
  mark            | "mark"     | 0.8         | 0.23
  page            | "page-dot" | 0.6         | 0.1
  crossing        | "crossing" | 0.9         | 0.25
  junction        | "junction" | 1.5         | 0.1
}

pub fn DotKind.outer_radius(self) -> F64 { @radius + @rim }

pub data Dot { kind: DotKind, place: Point }

pub fn Dot.draw(self) -> Html { svg.circle(@kind.class, @place, @kind.radius) }

// A straight line from a dot to its label or tag.
pub type Leader { start: Point, heading: Point, length: F64 }

pub fn Leader.new(start: Point, end: Point) -> Leader {
  Leader { start, heading: start.direction_to(end), length: start.distance_to(end) }
}

// Returns whether the leader passes under another dot of this radius, and so seems to be its own.
// Dots that mostly overlap are one spot to the eye, so they don't count.
pub fn Leader.passes_under(self, other: Point, radius: F64) -> Bool {
  offset = other - @start
  radius / 2.0 < offset.dot(@heading) < @length and offset.dot(@heading.across()).abs() < radius
}
