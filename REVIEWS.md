# Reviews

## 2027-01-07, after `--share-pages`
One bug, which is on the overview. I found no wrong map page, index entry or printed line.

### Bug: the overview can swap two pages' numbers
Run `mapbook in.geojson --out book` on a 400 km river with one creek:

    {"type": "FeatureCollection", "features": [
      {"properties": {"kind": "route"},
       "geometry": {"type": "LineString", "coordinates": [[0, 0], [400000, 0]]}},
      {"properties": {"kind": "branch", "name": "Fig Creek"},
       "geometry": {"type": "LineString", "coordinates": [[34000, 0], [34000, 5000]]}}]}

Page 6 is the river's km 33.06 to 39.67, and page 62 is Fig Creek. The outlines are small, so each
numbered page has a dot.

- **The right answer:** each number reads as its own page's. Rule 13 in NOTES.md, which is the
  ticket's third must, says that every page number "shows the place that it's given for".
- **What it did:** in overview.svg, "6" is beside the creek's dot, and "62" is on the far bank,
  touching the river's dot. Each is under 1 mm from the middle of the wrong dot and 1.8 mm from its
  own, with no leader or warning. Neither page shows the place of the dot that its number is by. So
  a ranger who looks up Fig Creek turns to page 6, and one who looks up km 36 turns to page 62.

`--share-pages` makes no difference here. With the creek from (51000, 0) to (51000, 8000), page 62's
dot is painted on the "8". It isn't rare: on a winding 200 km river with 40 creeks, 9 of the 67
numbers were nearer another page's dot than their own. I saw none on rivers without branches.

### For the owner to decide
These are all as README.md or NOTES.md says, but could hurt a ranger. "The river" is a route from
(0, 0) to (10000, 0).

1. **A sharing branch looks just like the river.** It has the same line, highlight and marks. In the
   README's example at 1:50,000, page 2 has "km 2" three times, and "End, km 3.74" on the main river
   between km 30 and km 32. Directions from "km 2" don't have one mark to start from.
2. **The file's order can lose a junction.** Give the river a branch Cut from (2000, 0) to
   (8000, 3000), and then Sand from (8000, 0) to (8000, 9000). Cut ends exactly on Sand, but there's
   no dot, tag or warning. With Sand first, that junction is there.
3. **The overview leaves out page numbers with no warning,** though it warns of a branch's name. A
   150 km river with 40 creeks had one of its 61 pages unnumbered.
4. **A stray point that fits the limit passes silently.** With (5000, 0), (5000, 60000) and
   (5010, 0) in the middle of the river, it takes 19 pages for 2, and every later km is 120 too high.
5. **NOTES.md's two open questions are both real.** A creek from (9000, 0) to (9000, 1800) is all on
   page 2, 11 mm inside the frame, but keeps its own page. And a page was refused as crowded only
   with `--share-pages`, though that took 81 junctions, and 61 fitted.

### What I tried
- 700 random surveys with up to 20 branches, with and without sharing, on every paper, from 1:100 to
  1:1,000,000, with margins from 0 and some on a grid full of ties. A separate script read the SVG
  back, and checked margins, both ends of each match line and junction, overlapping tags, index
  squares, the length of directions, and that sharing moved no page.
- 1,500 clusters of a dozen junctions, at ends, corners and match lines. None was refused.
- Odd names, a branch exactly 50 m away, stubs, loops, bad values and the options' limits.
- A file that's cut short, doubled, piped in, behind a link or inside the book's folder. Links and a
  folder with a page's name, and six runs into one folder at once. No other file was lost.
- A route of a million points (4 s), 100,000 tracks (1 s), 8,000 branches (16 s), and pages with
  hundreds of junctions, which were refused within 2 s.
- I looked at two shared pages and four overviews in Chromium.
