# Notes

## Rules that must always hold
A line is the route or a branch.

1. Every part of every line is on a page, with the margin that I asked for on both sides.
2. Every page number that I'm given is a page of this book, and shows the place that it's given for.
   A match line or a junction's tag names the page where its line goes on, and that page names this
   one back, at the same place on the ground. If a junction's lines are both on one page, its one
   tag says so. The page and square in an index entry really contain the site.
3. Following a site's directions brings me to it, to within their rounding. They start on the page
   that they name, and no place on any line is nearer.
4. Every map page is at the one scale that's printed on it, and its arrow points north.
5. Each page holds as long a stretch of its line as it can, so I carry no more pages than I need.
6. Branches never move the route's pages. `--share-pages` never adds a page, and never moves or
   turns one that remains.
7. No book has more map pages than I allowed, and the limit never changes a book that fits.
8. My folder never holds pages from two different books, and a refusal leaves it exactly as it was.
9. A branch that ends on another line has a junction there, whichever is first in the file.
10. No tag is left out or covers another. No site's name, pond's name, distance or page number reads
    as another's.

## Other rules

### The survey
- A feature of an unknown kind or with no coordinates is refused, as is a coordinate beyond a
  billion meters. A route that lies within ±180 by ±90 gets a warning that it looks like degrees.
- A point of a line that's within a millimeter of the last one kept counts as a repeat of it.
- Lengths within a hundredth of a millimeter count as equal. A refusal names the first of the
  longest steps, and a junction uses the first of the nearest passes. First means in the book's
  order of lines, and then by km.
- A branch's place in the file is that of its first part. It never joins itself, or the step that
  a far end takes to a later line. It needs some length before any gap is closed.
- A stub of under 50 m has two junctions, since both of its ends are near the line that it leaves.
  The step back counts in its length.

### Pages
- Pages turn in quarters of a degree, and north never points into a page's lower half. If several
  turns reach equally far, as on the last page, the most upright one is used.
- North is the north of the survey's own grid.
- The margin also holds beyond each end of a page's stretch, which is what makes pages overlap. It
  must leave at least 1 mm of paper for the route.
- Each page owns one unbroken stretch of one line, so a route that doubles back doesn't reuse pages.
  A line's last page takes whatever is left, however short that is.
- A sharing branch counts as part of its page's own stretch, for junctions, directions, marks and
  tags. Exactly the margin is enough for it to share.
- The route's km count from its first point. Marks are one scale bar apart, and are only drawn on a
  page's own stretch.

### Match lines and junctions
- A match line stops at the frame, but always has 3 mm on each side of its dot. With a narrow margin
  that may run out over the frame, as may any dot.
- A match line's tag is nearer its own dot than the page's other one, or else has a leader to it.
- A junction's tag always has a leader to its dot, which passes through no other junction's tag. No
  tag covers a junction's dot.
- That leader keeps off other junctions' dots wherever a way is found. In a tight cluster it may
  pass under one, and it may pass under a match line's tag. Neither gets the page refused.
- A tag that says "this page" names the branch that joins, and not the line that it joins.
- A junction only has a dot on its lines' pages, even if others show that place.
- The page's own stretch shows through a tag that has to lie across it.

### Labels
- A dot is never left out, even if its label is. The command warns if a site has no name on the page
  that the index gives for it, or a branch has none on the overview.
- A leader has no longest length, so hundreds of sites or ponds close together can fill a sheet with
  leaders. One may pass under other labels, and in a tight cluster under a dot.
- A label that has to go far off never lies across a line, a match line or a junction's leader, and
  only across another leader if the sheet is full.
- Distances get their room before sites' names, and those of the page's own line before a sharing
  branch's. On the overview, page numbers get theirs first.
- The rules for labels don't cover the names of streams, tracks or boundaries. Those get no leader,
  and may lie on a pond. Each is only written where its line is long and straight enough for it.
- Features that have one name get it once on a sheet.
- Any water that's a polygon counts as a pond, whatever its size, and even with no name. Two that
  only touch don't overlap. Only the part that a sheet shows counts there.

### The index and directions
- Squares are 4 cm wide and follow the paper's edges. There's no column I. A site on a grid line
  belongs to the square to its right or below it.
- A site is drawn on every page that shows it, and indexed once, on the page that it's farthest
  inside. The index ignores case and accents, and puts Camp 2 before Camp 10. Names that don't
  begin with a letter come first, under #.
- Directions may start between bends or at an end. Their bearing is a whole degree from 000 to 359.
- In the index, directions go under their site's name, in the same column. If they're too wide for
  it, they break before "from", and a branch's long name takes more lines.

### The overview
- It has north up and a scale of its own, and shows no sites. If its outlines are tiny, it numbers
  only every second, fifth or tenth page, and so on.
- A page's number that has no dot is at or by its outline's middle, or else has a leader to that.
- A branch's name lies along it, or else has a leader to its middle.

### Saving and printing
- Only files with a book's own names are removed from the folder. The overview is removed first and
  saved last, so a folder with one holds a whole book, and one without may hold only part of one.
  A save that fails may lose the old book.
- On standard output, a control character in a name is printed as U+FFFD.
