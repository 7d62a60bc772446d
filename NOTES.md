# Notes

## Open questions
- **What format does the agency supply?** The spec only says "in meters". The program reads GeoJSON
  whose coordinates are meters east and north, since any GIS can export that.
- **May a route that doubles back reuse a page?** Here it doesn't. Each page owns one unbroken
  stretch, so that a ranger only ever turns to the next page or the one before.
- **What about a site that no page shows?** No page is added for it, and it gets no page or square.
  The index names it under a heading of its own, and the command warns of it.

## Rules that must always hold
1. Every part of the route is on a page, with the margin that I asked for on both sides.
2. A match line names the page where the route goes on, and that page names this one back, at the
   same place on the ground.
3. The page and square in an index entry really contain the site.
4. Every map page is at the one scale that's printed on it, and its arrow points north.
5. Each page holds as long a stretch as it can, so I carry no more pages than I need.
6. My folder never holds pages from two different books.
