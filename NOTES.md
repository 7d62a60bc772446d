# Notes

## Open questions
- Should a leader have a longest length? The ticket only lets a label go if there's no room even
  with one, so it has none. Hundreds of sites or ponds close together can fill a sheet with leaders.
- Do the rules for labels cover the names of streams, tracks and boundaries? The ticket doesn't list
  them, so they get no leader, and a stream's name may lie on a pond.

## Rules that must always hold
1. Every part of the route and of every branch is on a page, with the margin that I asked for on
   both sides.
2. A match line names the page where its own line goes on, and that page names this one back, at
   the same place on the ground.
3. The page and square in an index entry really contain the site.
4. Every map page is at the one scale that's printed on it, and its arrow points north.
5. Each page holds as long a stretch of its line as it can, so I carry no more pages than I need.
6. My folder never holds pages from two different books.
7. No book has more map pages than I allowed, the limit never changes a book that fits, and a
   refusal leaves my folder exactly as it was.
8. Following a site's directions brings me to it, to within their rounding. They start on the page
   that they name, and no place on the route or on a branch is nearer.
9. A junction's tag names the page where the other line goes on, and that page names this one back,
   at the same place on the ground. If both lines are on one page, its one tag says so. No tag is
   left out or covers another.
10. But for its labels, a survey without branches gives exactly the book that it did before there
    were any, and branches never move the route's pages.
11. Without `--share-pages`, every book is exactly as it was before there was that option, but for
    what rules 14 and 15 need.
12. `--share-pages` never adds a page, and never moves or turns one that remains.
13. Every page number that I'm given is a page of this book, and shows the place that it's given
    for.
14. No site's name, pond's name, distance or page number reads as another's.
15. A branch that ends on another line has a junction there, whichever is first in the file.

## Other rules
- Pages turn in quarters of a degree, and north never points into a page's lower half. If several
  turns reach equally far, as on the last page, the most upright one is used.
- North is the north of the survey's own grid.
- The margin also holds beyond each end of a page's stretch, which is what makes pages overlap. It
  must leave at least 1 mm of paper for the route.
- A line is the route or a branch. Each page owns one unbroken stretch of one line, so a route that
  doubles back doesn't reuse pages, and without `--share-pages` the shortest branch has a page.
- A sharing branch counts as part of its page's own stretch, for junctions, directions, marks and
  tags. Exactly the margin is enough for it to share.
- A line's last page takes whatever is left, however short that is.
- A point of a line that's within a millimeter of the last one kept counts as a repeat of it.
- Lengths within a hundredth of a millimeter count as equal. A refusal names the first of the
  longest steps, and junctions and directions use the first of the nearest passes. First means in
  the book's order of lines, and then by km.
- A branch's place in the file is that of its first part. It never joins itself, or the step that
  a far end takes to a later line. It needs some length before any gap is closed.
- A stub of under 50 m has two junctions, since both of its ends are near the line that it leaves.
  The step back counts in its length.
- Distances count from the route's first point, or from a branch's junction. Marks are one scale bar
  apart, and are only drawn on a page's own stretch. A sharing branch has no mark at km 0, and the
  labels of the page's own line get their room first.
- A branch's pages have its name in place of the book's title.
- Squares are 4 cm wide and follow the paper's edges. There's no column I. A site on a grid line
  belongs to the square to its right or below it.
- A site is drawn on every page that shows it, and indexed once, on the page that it's farthest
  inside. The index ignores case and accents, and puts Camp 2 before Camp 10. Names that don't
  begin with a letter come first, under #.
- No page is added for a site that none shows. It gets a warning, and directions in place of a
  square, both in the index and after the list of pages.
- Directions start from the nearest place on any line, which may be between bends or at an end. They
  name the page whose own stretch holds that place, or the later one at a match line. Their bearing
  is a whole degree from 000 to 359, clockwise from the survey's north.
- In the index, directions go under their site's name, in the same column. If they're too wide for
  it, they break before "from", and a branch's long name takes more lines. On standard output, a
  control character in a name is printed as U+FFFD.
- A label that has no room is left out, but never a dot or a tag. The command warns if a site has no
  name on the page that the index gives for it, or a branch has none on the overview.
- A label that has to go far off never lies across the route or a branch, and only across a leader
  if the sheet is full. A leader may pass under other labels, and in a tight cluster under a dot.
- Distances get their room before sites' names, and on the overview, page numbers get theirs first.
- A match line stops at the frame, but always has 3 mm on each side of its dot. With a narrow margin
  that may run out over the frame, as may any dot.
- A match line's tag is nearer its own dot than the page's other one, or else has a line to it.
- A junction's tag always has a line to its dot, which passes through no other junction's tag. No
  tag covers a junction's dot. A tag gives just the page if there's no good place for the name.
- That line keeps off other junctions' dots wherever a way is found. In a tight cluster it may pass
  under one, and it may pass under a match line's tag. Neither gets the page refused.
- A tag that says "this page" names the branch that joins, and not the line that it joins.
- A junction only has a dot on its lines' pages, even if others show that place.
- The page's own stretch shows through a tag that has to lie across it.
- Any water that's a polygon counts as a pond, whatever its size, and even with no name. Two that
  only touch don't overlap. Only the part that a sheet shows counts there.
- Features that have one name get it once on a sheet. A stream, a track or a boundary is only named
  where it's long and straight enough for the name to lie along it.
- The overview has north up and a scale of its own, and shows no sites. If its outlines are tiny,
  it numbers only every second, fifth or tenth page, and so on.
- A page's number on the overview that has no dot is at or by its outline's middle, or else has a
  line to that.
- On the overview, a branch's name lies along it, or else has a line to its middle.
- A feature of an unknown kind or with no coordinates is refused, as is a coordinate beyond a
  billion meters. A route that lies within ±180 by ±90 gets a warning that it looks like degrees.
- Only files with a book's own names are removed from the folder. The overview is removed first and
  saved last, so a folder with one holds a whole book, and one without may hold only part of one.
  A save that fails may lose the old book.
