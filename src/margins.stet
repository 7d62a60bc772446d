// What it means for a page to keep the margin, and the checks that it does. They share nothing with
// the search that places the page.
import ./book { Page }
import ./layout { Layout }
import ./plane { Point }
import ./route { Route }
import ./view { View }

// The view puts this ground at least the margin away from each side of the paper's frame.
pub spec fn has_margin(layout: Layout, view: View, ground: Point) -> Bool {
  margin = F64(layout.margin) * (1000.0 / F64(layout.scale))
  Point { x, y } = view.to_paper(ground)
  x >= margin
    and y >= margin
    and F64(layout.paper.map_width()) - x >= margin
    and F64(layout.paper.map_height()) - y >= margin
}

// The ends of the page's stretch have the margin, and so does each bend between them.
pub spec fn stretch_has_margin(route: Route, layout: Layout, page: Page) -> Bool {
  0 <= page.start < page.end <= route.length()
    and has_margin(layout, page.view, route.point_at(page.start))
    and has_margin(layout, page.view, route.point_at(page.end))
    and every at in 0..route.points.size {
      if page.start < route.distances[at] < page.end {
        has_margin(layout, page.view, route.points[at])
      }
    }
}

// Each of the line's points has the margin in this view.
pub spec fn fits(route: Route, layout: Layout, view: View) -> Bool {
  every ground in route.points { has_margin(layout, view, ground) }
}

// Checks the finished page, whatever the search did. The part of the frame that's clear of the
// margin is convex, so a segment is in it if both of its ends are.
pub fn keeps_margin(route: Route, layout: Layout, page: Page) -> Bool {
  claim if result { stretch_has_margin(route, layout, page) }

  is_clear(route.stretch(page.start, page.end), layout, page.view)
}

pub fn is_clear(line: [Point], layout: Layout, view: View) -> Bool {
  claim result == every ground in line { has_margin(layout, view, ground) }

  line.all(
    ground => layout.paper.frame().depth_of(view.to_paper(ground)) >= layout.margin_on_paper()
  )
}
