// The dots on a map: how large each kind is, and how it's drawn.
import markup
import ./plane { Point }
import ./svg

// The sizes are in millimeters. The `rim` is the half of its outline that's outside the `radius`,
// and style.html or branch_style.html gives that outline to the `class`.
pub table DotKind | class: Str | radius: F64 | rim: F64 {
  site            | "site"     | 1.0         | 0.15
  mark            | "mark"     | 0.8         | 0.23
  page            | "page-dot" | 0.6         | 0.1
  crossing        | "crossing" | 0.9         | 0.25
  junction        | "junction" | 1.5         | 0.1
}

pub fn DotKind.outer_radius(self) -> F64 { @radius + @rim }

pub data Dot { kind: DotKind, place: Point }

pub fn Dot.draw(self) -> Html { svg.circle(@kind.class, @place, @kind.radius) }
