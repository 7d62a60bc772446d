# Reviews

## 2027-01-07, after `--share-pages`
One bug, which is on the overview. I found no wrong map page, index entry or printed line.

### Bug: the overview can swap two pages' numbers
Run `mapbook in.geojson --out book` on a 400 km river with one creek:

    {"type": "FeatureCollection", "features": [
      {"properties": {"kind": "route"},
       "geometry": {"type": "LineString", "coordinates": [[0, 0], [400000, 0]]}},
      {"properties": {"kind": "branch", "name": "Fig Creek"},
       "geometry": {"type": "LineString", "coordinates": [[34000, 0], [34000, 5000]]}}]}

Page 6 is the river's km 33.06 to 39.67, and page 62 is Fig Creek. The outlines are small, so each
numbered page has a dot.

- **The right answer:** each number reads as its own page's. Rule 13 in NOTES.md, which is the
  ticket's third must, says that every page number "shows the place that it's given for".
- **What it did:** in overview.svg, "6" is beside the creek's dot, and "62" is on the far bank,
  touching the river's dot. Each is under 1 mm from the middle of the wrong dot and 1.8 mm from its
  own, with no leader or warning. Neither page shows the place of the dot that its number is by. So
  a ranger who looks up Fig Creek turns to page 6, and one who looks up km 36 turns to page 62.

`--share-pages` makes no difference here. With the creek from (51000, 0) to (51000, 8000), page 62's
dot is painted on the "8". It isn't rare: on a winding 200 km river with 40 creeks, 9 of the 67
numbers were nearer another page's dot than their own. I saw none on rivers without branches.

### For the owner to decide
These are all as README.md or NOTES.md says, but could hurt a ranger. "The river" is a route from
(0, 0) to (10000, 0).

1. **A sharing branch looks just like the river.** It has the same line, highlight and marks. In the
   README's example at 1:50,000, page 2 has "km 2" three times, and "End, km 3.74" on the main river
   between km 30 and km 32. Directions from "km 2" don't have one mark to start from.
2. **The file's order can lose a junction.** Give the river a branch Cut from (2000, 0) to
   (8000, 3000), and then Sand from (8000, 0) to (8000, 9000). Cut ends exactly on Sand, but there's
   no dot, tag or warning. With Sand first, that junction is there.
3. **The overview leaves out page numbers with no warning,** though it warns of a branch's name. A
   150 km river with 40 creeks had one of its 61 pages unnumbered.
4. **A stray point that fits the limit passes silently.** With (5000, 0), (5000, 60000) and
   (5010, 0) in the middle of the river, it takes 19 pages for 2, and every later km is 120 too high.
5. **NOTES.md's two open questions are both real.** A creek from (9000, 0) to (9000, 1800) is all on
   page 2, 11 mm inside the frame, but keeps its own page. And a page was refused as crowded only
   with `--share-pages`, though that took 81 junctions, and 61 fitted.

### What I tried
- 700 random surveys with up to 20 branches, with and without sharing, on every paper, from 1:100 to
  1:1,000,000, with margins from 0 and some on a grid full of ties. A separate script read the SVG
  back, and checked margins, both ends of each match line and junction, overlapping tags, index
  squares, the length of directions, and that sharing moved no page.
- 1,500 clusters of a dozen junctions, at ends, corners and match lines. None was refused.
- Odd names, a branch exactly 50 m away, stubs, loops, bad values and the options' limits.
- A file that's cut short, doubled, piped in, behind a link or inside the book's folder. Links and a
  folder with a page's name, and six runs into one folder at once. No other file was lost.
- A route of a million points (4 s), 100,000 tracks (1 s), 8,000 branches (16 s), and pages with
  hundreds of junctions, which were refused within 2 s.
- I looked at two shared pages and four overviews in Chromium.

## 2027-01-07, a second look: names, the index's sheets and interrupted saves
Three bugs, all in where a label is put. The program is as it was for the review above, so that
one's bug is still open too. Each input is run with no option but `--out`, and gets no warning.

### Bug 1: two sites' names can be swapped on a map page

    {"type": "FeatureCollection", "features": [
      {"properties": {"kind": "route"},
       "geometry": {"type": "LineString", "coordinates": [[0, 0], [5000, 0]]}},
      {"properties": {"kind": "site", "name": "Camp"},
       "geometry": {"type": "Point", "coordinates": [2840, 90]}},
      {"properties": {"kind": "site", "name": "Well"},
       "geometry": {"type": "Point", "coordinates": [2920, 110]}},
      {"properties": {"kind": "site", "name": "Snare Line"},
       "geometry": {"type": "Point", "coordinates": [2720, 120]}}]}

- **The right answer:** each name reads as its own dot's, or has a leader to it. README.md says that
  "a site's name meets its dot or its leader", and the rest of this page is empty.
- **What it did:** on page 1, "Camp" sits on top of the well's dot, and "Well" hangs from the
  camp's. Each is about 0.6 mm from the middle of the wrong dot and 2 mm from its own, with no
  leader. Both are in one square, so the index doesn't help. A ranger who wants the well goes to the
  camp, 82 m from it.

In 300 random books with a site for each km, all near the river, 522 of 36,980 names had no leader
and were nearer another site's dot than their own, and 12 pairs were so both ways. Those counts are
on the high side, since a name that's level with its own dot still read rightly where I looked.

### Bug 2: a pond's name can be written inside another pond

    {"type": "FeatureCollection", "features": [
      {"properties": {"kind": "route"},
       "geometry": {"type": "LineString", "coordinates": [[0, 0], [5000, 0]]}},
      {"properties": {"kind": "water", "name": "Oxbow"},
       "geometry": {"type": "Polygon", "coordinates":
         [[[1000, 1000], [1040, 1000], [1040, 1660], [1700, 1660], [1700, 1700], [1000, 1700]]]}},
      {"properties": {"kind": "water", "name": "Salt Pan"},
       "geometry": {"type": "Polygon", "coordinates":
         [[[1160, 1200], [1540, 1200], [1540, 1500], [1160, 1500], [1160, 1200]]]}}]}

- **The right answer:** "Oxbow" is on or beside the oxbow. NOTES.md says that "water is named in it
  or by its shore".
- **What it did:** on page 1, "Oxbow" is in the very middle of Salt Pan, which is 12 mm, or 310 m,
  from the oxbow's shore. "Salt Pan" is on the land below. So the pan reads as Oxbow, and the oxbow
  seems to have no name. The test of this rule allows 24 mm, and has only one body of water.

It doesn't take a bent shape. Give that route a square Salt Pool from (1000, 1000) to (1100, 1100),
and then a rectangle Sweet Pan from (700, 780) to (1400, 990). "Salt Pool" is wholly in Sweet Pan.

### Bug 3, which is small: the overview's Start dot can be painted on a page number
The route is (0, 0), (-700, 0), (-2000, 600), (-48000, -9200). The branch Creek 9 is (-1700, 500),
(-1000, -1500), (1000, -700).

- **The right answer:** the branch's page number, 9, can be read.
- **What it did:** the dot covers the digit's lower left, so it could be an 8 or a 0. This happened
  in 1 of the 300 random books.

### For the owner to decide
1. **A survey's `crs` is ignored.** A route from (0, 8399738) to (10000, 8399738) is 10.00 km long
   with no warning, even if its file says that it's in feet (EPSG:2227), or in Web Mercator
   (EPSG:3857). Web Mercator's unit is called a meter, but that route is 5 km on the ground.
2. **Only the route is checked for degrees.** With a route in UTM, a boundary from (32.2, -13.0) to
   (32.3, -13.02) is on no sheet, and nothing says so.
3. **The index can split a name between columns.** With Camp 1 to Camp 33 and then Chikwa Community
   Scout Camp North, the first column ends with "Chikwa Community Scout" and its square. "Camp
   North" starts the next, just above the entry for Chikwa Community Scout Camp South.
4. **A killed run can leave a hidden file that later books don't clear,** such as
   `.page-149.svg.11faeef05031769f.saving~`. It doesn't match `*.svg`, so it won't be printed.

### What I tried
- Thousands of clusters of two to four sites, and those 300 books, half with `--share-pages`. A
  script measured which dot or line each site's and branch's name is nearest. I looked at about 25
  close-ups in Chromium, which include each bug above.
- Thousands of junctions on straight and bent rivers. In one of the 300 books the stretch hid a
  junction's whole leader, but the tag was right beside its dot.
- The index's order with 46 names: accents, ligatures, other scripts and digits, and invisible
  characters. Every sheet was well-formed XML. A name that starts with a zero-width space is
  under #.
- A byte-order mark, half a surrogate pair, very long numbers and a null height, which are read.
  UTF-16, Latin-1, NaN, a repeated key and a number for a name, which are refused with 1.
- 60 runs sent a signal, six of them in the middle of a save. A folder with an overview always had a
  whole book. With a full or closed standard output or error, the book was still saved.
- 50,000 sites on a 10 km river, a lake with 20,000 islands, a name of 100,000 letters, 20,000 sites
  far from a route of 500,000 points, and 750 creeks among 20,000 sites. The slowest took 6 s.
