#!/bin/sh
# Runs the built program, $PROGRAM, on a small survey. It starts in an empty folder.
set -eu

cat > in.geojson <<'END'
{"type": "FeatureCollection", "features": [
  {"properties": {"kind": "route"},
   "geometry": {"type": "LineString", "coordinates": [[0, 0], [9000, 12000]]}}]}
END

"$PROGRAM" in.geojson --out book > printed
grep -qx 'page 3: km 13.24 to 15.00' printed
grep -q "Page 3 of 3" book/page-003.svg

"$PROGRAM" --help > printed
grep -q usage printed
