#!/bin/sh
# Runs the built program, $PROGRAM, on one page with 20,000 sites and 2,000 ponds. Most of their
# names have no room anywhere, and finding that out mustn't take long. It starts in an empty folder.
set -eu

awk 'function feature(kind, name, type, coordinates) {
  printf "%s{\"properties\":{\"kind\":\"%s\",\"name\":\"%s\"},", (count++ ? "," : ""), kind, name
  printf "\"geometry\":{\"type\":\"%s\",\"coordinates\":%s}}", type, coordinates
}
BEGIN {
  printf "{\"features\":["
  feature("route", "Short River", "LineString", "[[0,0],[5000,0]]")
  for (i = 0; i < 20000; i++) feature("site", "Post " i, "Point", "[" i * 37 % 5000 "," i % 499 "]")
  for (i = 0; i < 2000; i++) {
    x = i % 100 * 50
    y = -100 - int(i / 100) * 50
    feature("water", "Pan " i, "Polygon", sprintf("[[[%d,%d],[%d,%d],[%d,%d]]]", x, y, x + 30, y, x, y + 30))
  }
  print "]}"
}' > crowd.geojson

"$PROGRAM" crowd.geojson --out book > printed 2> errors

named=$(grep -c '>Post [0-9]*</text>' book/page-001.svg)
[ "$named" -gt 300 ]
tr -d , < errors | grep -q "no room to name $((20000 - named)) sites"
[ "$(grep -c '<title>Post ' book/page-001.svg)" -eq 20000 ]
[ "$(grep -c '>Pan [0-9]*</text>' book/overview.svg)" -gt 300 ]
