# River Patrol Map Book

`mapbook` covers a winding route with as few turned, overlapping map pages as it can find, all at
one scale. It saves them as SVG, with match lines, distance marks, north arrows, an overview and a
site index.

    stet build -o tmp/mapbook
    tmp/mapbook examples/lukasa.geojson --out tmp/book
    tmp/mapbook examples/lukasa.geojson --out tmp/pocket --paper a5 --scale 40000 --margin 400

The folder gets overview.svg, page-001.svg and so on, and index-001.svg and so on, in place of any
book that was there. Print them at 100%, in landscape. The example is a made-up river, and two of
its sites are too far from it to be on a page.

| Option | Meaning | Default |
|-|-|-|
| `--scale N` | Draw every page at 1:N, where N is from 100 to a billion | 25000 |
| `--margin METERS` | Show at least this much ground on each side of the route | 2 cm of paper |
| `--paper` | a5, a4, a3, letter or tabloid | a4 |
| `--max-pages N` | Refuse a route that needs more than N map pages, not counting the overview and the index | 500 |

It exits with 1 for a mistake in the survey or a route that needs too many pages, 2 for a bad option
or a file that can't be read, and 3 if the book couldn't be saved. If the book is saved but its list
of pages can't be printed, it exits with 101, or 141 for a closed pipe. A 6,600 km river with 20,000
sites needs a higher limit, and takes about 6 seconds.

## Too many pages
A refusal leaves the folder as it was, and names the route's longest step. That's where to look for
a stray point, such as the (0, 0) that a GPS logs when it loses its fix.

    mapbook: the route needs more than --max-pages 500 at 1:25,000; its longest step is 8571.50 km, from (0, 0) to (414000, 8561500)

Nothing else looks for stray points, so one that adds only a few pages passes. Planning stops at the
limit, so a refusal takes no longer for a route that needs millions of pages more.

## Sites that no page shows
The index lists these under "Not on any page", each with directions from the route's nearest place.
They're also printed after the list of pages.

    not on any page: Baobab Lookout, 0.83 km at 301° from km 17.98 on page 3

That means: leave the route at km 17.98, which is on page 3, and go 0.83 km in a straight line on a
bearing of 301°. Bearings are clockwise from grid north, not magnetic north, however the page is
turned. If the route passes equally near more than once, the first pass is used.

## The survey
The input is a GeoJSON FeatureCollection whose coordinates are **meters east and north**, as in UTM,
and not degrees. Each feature's properties have a `kind`, and may have a `name`.

| `kind` | Geometry, or its Multi form | |
|-|-|-|
| `route` | LineString | It's required, and its name is the book's title. Parts must be in order, each beginning within 1 m of where the last one ends. |
| `water` | LineString or Polygon | Polygons are filled, and may have islands. |
| `track`, `boundary` | LineString or Polygon | |
| `site` | Point | It needs a name. |

## What's proved and what's tested
Proved:
- The route keeps every surveyed point, in order, apart from one that's within a millimeter of the
  last one kept. Its distances rise from 0. That they're its true lengths is only tested.
- The place at a distance is on the segment that spans it, in proportion. A stretch has its two
  ends, every bend between them in order, and nothing else.
- The pages' stretches run from the start of the route to its end, with no gap.
- Every page is planned at the chosen scale, in the chosen paper's frame.
- No book is saved with more map pages than `--max-pages`. A route is only refused if that many
  pages stop short of its end, and the limit has no say in where any page lies.
- A run that's refused writes no file and makes no folder.
- Wherever a page hands over, it has a match line. That names the page that takes over at that very
  place, and that page names it back.
- Every site that was read is in the index. Its entry's page and square contain the spot where that
  page puts the site, to about 0.01 mm, and it only lacks them if it's outside every page's frame.
- A site that's outside every frame has directions. The distance along the route that they start
  from is in the stretch of the page that they name, and at a match line that's the later page.
- Saving a book lists the folder, and removes each book file in that list, before it writes a sheet.
  It removes no other file, and nothing after that. Which names count as a book's is only tested.

These proofs stop at the plan of the book. They don't cover turning ground into a place on paper,
or any of the drawing, and they don't say that a run finishes.

Checked on every run, before anything is saved: both ends of each page's stretch, and every bend
between them, are at least the margin away from its frame. It's proved that the check misses none of
those. The straight lines between them then have the margin too, by geometry that's only tested.

Only tested:
- That the printed sheets say all this. The tests work out what generated books put on paper, in
  millimeters, and place each page on the ground by its scale and the way that its arrow points.
  They then check these against the survey:
  - the paper's size, the scale bar, the route and its margins
  - each match line's line, dot and tag, on both of its pages, and which dot a tag seems to be for
  - the tracks, boundaries and water, with any islands
  - the distance marks, the sites and the index
  - that following a site's directions leads to it, to within their rounding
  - the overview's outlines and page numbers
- That no solid shape hides a page's stretch, a match line, a site or an outline on the overview,
  and that words, the stretch, match lines, tracks and boundaries contrast with what they're on.
- That water is named where it is, and that a site's name meets its dot or its leader.
- That no page could hold more of the route at any quarter of a degree.
- That directions start from the route's nearest place, on its first pass, and have the right length
  and bearing. They're compared with an exact search of every segment.
- That the index has the same directions as are printed, whole and in one column, on every paper.
- Which step a refusal names, and its wording.
- Reading the survey, clipping, and finding room for labels.
- That a failed run, or two runs at once, can't mix two books in a folder, and that a folder with an
  overview has a whole book.

Nothing checks how wide text is in a real font. That's estimated, so in an unusually wide one, labels
could touch.
