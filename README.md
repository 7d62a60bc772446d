# River Patrol Map Book

`mapbook` makes a printed map book for rangers who follow a long river where phones are useless. A
square grid of maps would waste most of its pages, so it turns each page to hold as much of the
river as it can. The pages overlap, and are all at one scale. It saves them as SVG files, with
distance marks, north arrows, an overview and an index of sites. Where the river goes on to another
page, a match line across it names that page.

## Making a book
Run these commands in the project's top folder. They build the program, write a tiny survey of one
river and one camp, and make its book.

```sh
mkdir -p tmp
stet build -o tmp/mapbook
cat > tmp/river.geojson <<'END'
{"type": "FeatureCollection", "features": [
  {"type": "Feature", "properties": {"kind": "route", "name": "Luka River"},
   "geometry": {"type": "LineString", "coordinates": [[0, 0], [6000, 2000], [9000, 8000]]}},
  {"type": "Feature", "properties": {"kind": "site", "name": "Ford Camp"},
   "geometry": {"type": "Point", "coordinates": [3000, 1200]}}
]}
END
tmp/mapbook tmp/river.geojson --out tmp/book
```

The last command prints the stretch of the river that each page holds:

    page 1: km 0.00 to 6.73
    page 2: km 6.73 to 13.03

The folder tmp/book now has overview.svg, page-001.svg, page-002.svg and index-001.svg, in place of
any book that was there. The index lists Ford Camp at "1 D3", which is square D3 of page 1. Print
the sheets at 100%, in landscape.

examples/lukasa.geojson is a larger survey of a made-up river, with tracks, water and boundaries.

    tmp/mapbook examples/lukasa.geojson --out tmp/lukasa

## The survey
A survey is a GeoJSON FeatureCollection whose coordinates are **meters east and north**, as in UTM,
and not degrees. Each feature's properties have a `kind`, and may have a `name`.

| `kind` | Geometry, or its Multi form | What it is |
|-|-|-|
| `route` | LineString | The book follows this line, so it's required. Its name is the book's title. Its parts must be in order, each beginning within 1 m of where the last one ends. |
| `branch` | LineString | This is a tributary or a side channel. It needs a name and some length, and has to join the route or another branch. Features of one name are its parts, which are joined as the route's are. |
| `water` | LineString or Polygon | A line is a stream. A polygon is filled, and may have islands. |
| `track`, `boundary` | LineString or Polygon | These are drawn as lines. |
| `site` | Point | This is a place for the index, so it needs a name. |

## Options and exit codes
| Option | Meaning | Default |
|-|-|-|
| `--scale N` | Draw every page at 1:N, where N is from 100 to a billion | 25000 |
| `--margin METERS` | Show at least this much ground on each side of the route and its branches | 2 cm of paper |
| `--paper` | a5, a4, a3, letter or tabloid | a4 |
| `--max-pages N` | Refuse a book that needs more than N map pages, counting the branches' but not the overview and the index | 500 |
| `--share-pages` | Give a branch no page of its own if it fits on the one that it joins | off |

The command exits with 1 for a mistake in the survey, a book that needs too many pages or a page
with no room for its tags. It exits with 2 for a bad option or a file that can't be read, and with 3
if the book couldn't be saved. If the book is saved but its list of pages can't be printed, it exits
with 101, or 141 for a closed pipe.

A 6,600 km river with 20,000 sites needs a higher `--max-pages`, and takes about 6 seconds.

## Limits
- A survey's `crs` is ignored, and only the route is checked for coordinates that look like degrees.
- A crowded overview can leave a page unnumbered, with no warning.
- The distance marks of a branch that shares a page don't name that branch.
- The index can split a long name between two columns.

## Branches
A tributary or a side channel gets pages of its own, after the route's, headed with its name. This
is the larger example with seven of them:

    tmp/mapbook examples/branches.geojson --out tmp/branches

Among what it prints are these lines:

    page 6: km 45.47 to 51.20
    page 9: Sand River km 0.00 to 3.99
    page 12: Dry Creek km 0.00 to 2.58
    page 13: Hippo Channel km 0.00 to 3.74
    junction: Sand River km 0.00 on page 9 joins km 27.12 on page 4
    junction: Dry Creek km 0.00 on page 12 joins Sand River km 2.09 on page 9
    junction: Hippo Channel km 0.00 on page 13 joins km 27.20 on page 4
    junction: Hippo Channel km 3.74 on page 13 joins km 30.80 on page 4
    not on any page: Park Headquarters, 1.83 km at 209° from Dry Creek km 2.27 on page 12

The route comes first in the book. Next is always the first remaining branch in the file that has an
end within 50 m of a line that's already in the book. Each such end joins the nearest place on those
lines, by a straight step if there's a gap, and that place is a junction. Lines that only cross
don't join. A branch's km start at its junction, or if it has two, at the end that was drawn first.

Then, in the book's order, each branch whose far end joined nothing joins the nearest place on a
later line, if that's within 50 m. Lines that already join the branch in its last 50 m are left out,
so a fork gains no junction.

A junction has a purple dot and a white tag on both of its pages. Page 4 says "Sand River: page 9",
and page 9 says "Lukasa River: page 4". A crowded tag gives just the page. A dozen fit on any paper,
and usually many more. If a page's tags don't fit, the message names it, and the folder is left as
it was. Larger paper or a smaller `--scale` gives them more room.

## Sharing pages
With `--share-pages`, a branch gets no page of its own if the page that it joins at km 0 already
shows all of it, with the margin. No other page is tried, even for a side channel. Branches are
judged in the book's order, so one that joins a sharing branch is judged against that same page.
This book has 5 pages, in place of 10:

    tmp/mapbook examples/branches.geojson --out tmp/shared --scale 50000 --share-pages

A sharing branch is printed after its page's own line:

    page 2: km 17.30 to 36.71
    page 2: Sand River km 0.00 to 3.99
    page 2: Dry Creek km 0.00 to 2.58
    junction: Dry Creek km 0.00 on page 2 joins Sand River km 2.09 on page 2

The page keeps its heading. It also highlights the branch, and gives its distance marks, except
"Start". A junction with both lines on one page has one dot and one tag, "Dry Creek: this page", or
just "this page" if it's crowded.

The pages that remain aren't moved or turned, and are numbered without gaps. The overview, the
index, directions and `--max-pages` go by them, so a site that only a dropped page showed gets
directions. A shared page also takes its branches' tags, so it can be too crowded where it wouldn't
be without the option. A wide margin lets fewer branches share.

## Labels
A site's name, a distance and a page number that has a dot are each nearer their own dot than any
other of that kind, or else have a leader, which is a thin line to it. No dot is painted on them, or
on any other page number.

A pond's name is in it, or within 3 mm of its shore and nearer it than any other pond, or else has a
leader to it. It never lies on another pond, unless the two overlap.

These labels, and a branch's name on the overview, are only left out if the sheet has no room for
them even with a leader. Finding that room takes time in a crowd: about 3 seconds for 200 villages
of 100 sites, and 9 for 20,000 ponds.

## Too many pages
A refusal leaves the folder as it was, and names the longest step on any line. That's where to look
for a stray point, such as the (0, 0) that a GPS logs when it loses its fix.

    mapbook: the route needs more than --max-pages 500 at 1:25,000; its longest step is 8571.50 km, from (0, 0) to (414000, 8561500)

Nothing else looks for stray points, so one that adds only a few pages passes. Planning stops at the
limit, so a refusal takes no longer for a route that needs millions of pages more.

## Sites that no page shows
No page is added for a site that's far from the river. The command warns of such sites, and the
index lists them under "Not on any page", each with directions from the nearest place on the route
or a branch. They're also printed after the list of pages.

    not on any page: Baobab Lookout, 0.83 km at 301° from km 17.98 on page 3

That means: leave the route at km 17.98, which is on page 3, and go 0.83 km in a straight line on a
bearing of 301°. Bearings are clockwise from grid north, not magnetic north, however the page is
turned. Of places that are equally near, the first pass of the earliest line in the book is used.

## What's proved and what's tested
The proofs are about the plan of the book, in which a line is the route or a branch. Reading the
survey, handing it and the options to the planner, turning ground into a place on paper, and all
drawing and printing are only tested. Nothing proves that a run finishes.

These rules are proved:
- The route keeps every surveyed point, in order, apart from one that's within a millimeter of the
  last one kept. Its km rise from 0. That they're its true lengths is only tested.
- Each km is placed in proportion between the two points around it. A page's stretch has its two
  ends, every bend between them in order, and nothing else.
- The route is first in the book, and there's a line for every branch. Each branch starts at a
  junction on an earlier line, and never joins itself. That it keeps its surveyed points, where it
  joins, and that its far end gets a junction on any line that it ends on are only tested.
- A line that has its own pages is covered by them from start to end, with no gap.
- With sharing on, a branch shares a page exactly when it joins that page at km 0, and each of its
  points has the margin there. That page is in the book, and the branch has none of its own. With
  sharing off, no branch shares.
- Sharing adds no page. Each one that remains keeps its stretch, place and turn.
- Every page is planned at one scale, in the paper's frame.
- No book is saved with more map pages than `--max-pages`. The limit only refuses a book whose plan
  has more, after sharing. Neither the limit nor any other line moves a line's pages.
- A run that's refused writes no file and makes no folder.
- Wherever a line goes on to another page, there's a match line that names that page. That page
  names this one back, at the same km.
- Each junction that was found has a tag on the branch's page and on the page that it joins. Each
  tag names the other line and page, at the same place on the ground. If both lines are on one
  page, there's one tag, which names the branch.
- A junction's two pages are those for its km on each line. That those km are really at the
  junction, so that both pages show it, is only tested.
- Every site is in the index. If any page's frame holds it, its entry gives such a page, and the
  square that it's in, to about 0.01 mm.
- Every other site has directions, which name the page for the km that they start from. That they
  lead to the site is only tested.
- Saving a book removes every old book file from the folder before it writes the first sheet, and
  removes nothing after that. Which names count as a book's, and that other files are left alone,
  are only tested.

The page for a km is the one whose stretch holds it, or the later one at a match line. For a sharing
branch, it's the page that it shares.

Before anything is saved, every run checks that both ends of each page's stretch, and every bend
between them, are at least the margin away from its frame. It's proved that the check misses none of
those. The straight lines between them then have the margin too, as do a sharing branch's, by
geometry that's only tested. Every run also checks that each page has room for its tags.

The rest is only tested. The tests work out what generated books put on paper, in millimeters, and
place each page on the ground by its scale and the way that its arrow points. They then check these
against the survey:
- the paper's size, the scale bar, the route, the branches and their margins
- each match line's line, dot and tag, on both of its pages, and which dot a tag seems to be for
- each junction's dot, leader and tag, on both of its pages, and that no tag covers another
- a sharing branch's highlight, margin, marks and tags, on the page that's printed for it
- the tracks, boundaries and water, with any islands
- the distance marks, the sites and the index
- that following a site's directions leads to it, to within their rounding
- the overview's outlines, page numbers and branches' names
- which dot each site's name, distance and page number seems to be for, and that none is on a dot

Other tests check that:
- No solid shape hides a page's stretch, a match line, a site or an outline on the overview. Words,
  the stretch, match lines, tracks and boundaries contrast with what they're on.
- A pond's name reads as its own, among ponds that touch, overlap or lie inside one another.
- Clusters of sites, marks, ponds and pages lose no label while the sheet has room.
- No page could hold more of the route at any quarter of a degree.
- Branches are taken in the right order and join at the right places. They're compared with a slow
  version of the rules, on surveys that are full of ties.
- A dozen junctions fit on a page, and no leader in a row of a dozen passes under the wrong dot.
- The two examples' books match their recorded digests on every paper, without `--share-pages`. The
  digests leave out the labels.
- Directions start from the nearest place on any line, on its first pass, and have the right length
  and bearing. They're compared with a search of every segment.
- The index has the same directions as are printed, whole and in one column, on every paper.
- A refusal names the right step, in the right words.
- The survey is read, features are clipped and room is found for labels as they should be.
- A failed run, or two runs at once, can't mix two books in a folder, and a folder with an overview
  has a whole book.

Nothing checks how wide text is in a real font. That's estimated, so in an unusually wide one,
labels could touch.

## Working on the code
`stet prove` proves the claims, and `stet test --scripts` runs the tests. NOTES.md has the rules
that must always hold, and the finer ones that aren't given here. The modules are in src/.

| To change | Start at |
|-|-|
| the options, the messages or how a book is saved | main.stet and folder.stet |
| how a survey is read, and where its branches join | survey.stet and network.stet |
| which pages a book has, and how each is turned | book_plan.stet and page_search.stet |
| what a sheet shows | map_page.stet, overview.stet or index_sheets.stet |
| a tag, which may never be left out | match_lines.stet, junction_tags.stet and junction_tag_search.stet |
| where a label goes, and when it gets a leader | labels.stet, feature_names.stet and pond_names.stet |
| what a label or a tag may cover | board.stet and dots.stet |

A module's own tests are in it or beside it. Those in src/end_to_end/ run the whole command, with a
file for each subject. They read its sheets with the helpers in src/ranger/, which use none of the
program's code. The scripts in test/ run the built program on the largest surveys.
