#!/bin/sh
# Runs the built program, $PROGRAM, on a river of 600 km with 900 branches. Each of 300 streams has
# a creek and a side channel, which come before it in the file. It starts in an empty folder.
set -eu

awk 'function line(kind, name, x0, y0, x1, y1, bow,    i, t) {
  printf "%s{\"properties\":{\"kind\":\"%s\",\"name\":\"%s\"},", (count++ ? "," : ""), kind, name
  printf "\"geometry\":{\"type\":\"LineString\",\"coordinates\":"
  for (i = 0; i <= 300; i++) {
    t = i / 300
    printf "%s[%.2f,%.2f]", (i ? "," : "["), x0 + (x1 - x0) * t + bow * t * (1 - t), y0 + (y1 - y0) * t
  }
  printf "]}}"
}
BEGIN {
  printf "{\"features\":["
  for (n = 1; n <= 300; n++) {
    x = n * 2000 - 1000
    side = n % 2 ? 1 : -1
    line("branch", "Creek " n, x + 900, side * 3000, x + 20, side * 2500, 0)
    line("branch", "Channel " n, x, side * 500, x, side * 2000, -2000)
    line("branch", "Stream " n, x, side * 30, x, side * 4000, 0)
  }
  line("route", "Long River", 0, 0, 600000, 0, 0)
  print "]}"
}' > many.geojson

# The route's own pages are within the usual limit, but the whole book isn't.
status=0
"$PROGRAM" many.geojson --out book > printed 2> errors || status=$?
[ "$status" -eq 1 ]
[ ! -e book ]
grep -q 'more than --max-pages 500 at 1:25,000; its longest step is 2.00 km' errors

"$PROGRAM" many.geojson --out book --max-pages 991 > printed

[ "$(grep -c '^page ' printed)" -eq 991 ]
[ "$(grep -c '^junction: ' printed)" -eq 1200 ]
grep -qx 'junction: Creek 300 km 0.00 on page 990 joins Stream 300 km 2.50 on page 989' printed
[ "$(ls book/page-*.svg | wc -l)" -eq 991 ]
[ "$(cat book/page-*.svg | grep -c 'class="junction-name".*: page ')" -eq 2400 ]
[ "$(cat book/page-*.svg | grep -c 'class="match-line"')" -eq 180 ]
[ -s book/overview.svg ]

# The creeks and channels fit on their streams' pages, which brings the book within the usual limit.
"$PROGRAM" many.geojson --out book --share-pages > printed

[ "$(grep -c '^page ' printed)" -eq 991 ]
grep -qx 'page 391: Creek 300 km 0.00 to 1.03' printed
grep -qx 'junction: Creek 300 km 0.00 on page 391 joins Stream 300 km 2.50 on page 391' printed
[ "$(ls book/page-*.svg | wc -l)" -eq 391 ]
[ "$(cat book/page-*.svg | grep -c 'class="junction-name".*: this page')" -eq 900 ]
[ "$(cat book/page-*.svg | grep -c 'class="junction-name".*: page ')" -eq 600 ]
[ "$(cat book/page-*.svg | grep -c 'class="match-line"')" -eq 180 ]
[ -s book/overview.svg ]
