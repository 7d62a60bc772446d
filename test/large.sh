#!/bin/sh
# Runs the built program, $PROGRAM, on a river as long as any on Earth: 6,600 km in 660,000 points,
# with its banks as one polygon, a track beside it, 20,000 sites by it and 5,000 far from it. It
# starts in an empty folder.
set -eu

awk 'function feature(kind, name, type) {
  printf "{\"properties\":{\"kind\":\"%s\",\"name\":\"%s\"},", kind, name
  printf "\"geometry\":{\"type\":\"%s\",\"coordinates\":", type
}
function place(at, aside) {
  printf "[%.2f,%.2f]", x[at] - aside * sin(heading[at]), y[at] + aside * cos(heading[at])
}
BEGIN {
  n = 660000
  for (i = 1; i <= n; i++) {
    heading[i] = 1.2 * sin(i / 47) + 0.7 * sin(i / 613) + 1.1 * sin(i / 41000)
    x[i] = x[i - 1] + 10 * cos(heading[i])
    y[i] = y[i - 1] + 10 * sin(heading[i])
  }

  printf "{\"features\":["
  feature("route", "Long River", "LineString")
  for (i = 0; i <= n; i++) { printf (i ? "," : "["); place(i, 0) }
  printf "]}},"
  feature("water", "", "Polygon")
  for (i = 0; i <= n; i += 4) { printf (i ? "," : "[["); place(i, 90) }
  for (i = n; i >= 0; i -= 4) { printf ","; place(i, -90) }
  printf "]]}},"
  feature("track", "Bank Path", "LineString")
  for (i = 0; i <= n; i += 10) { printf (i ? "," : "["); place(i, 220) }
  printf "]}}"
  for (i = 1; i <= 20000; i++) { printf ","; feature("site", "Post " i, "Point"); place(i * 33, -300); printf "}}" }
  for (i = 1; i <= 5000; i++) {
    printf ","; feature("site", "Hill " i, "Point")
    printf "[%.2f,%.2f]}}", x[i * 132], (i % 2 ? 1 : -1) * (4000000 + i)
  }
  print "]}"
}' > long.geojson

# It needs more pages than the usual limit.
status=0
"$PROGRAM" long.geojson --out book > printed 2> errors || status=$?
[ "$status" -eq 1 ]
[ ! -s printed ]
[ ! -e book ]
grep -q 'more than --max-pages 500 at 1:25,000; its longest step is 0.01 km' errors

"$PROGRAM" long.geojson --out book --max-pages 1000 > printed

pages=$(grep -c '^page ' printed)
sed -n "${pages}p" printed | grep -q 'to 6600\.'
[ "$(grep -c '^not on any page: Hill ' printed)" -eq 5000 ]
[ "$(wc -l < printed)" -eq $((pages + 5000)) ]
[ "$(ls book/page-*.svg | wc -l)" -eq "$pages" ]
[ "$(cat book/page-*.svg | grep -c 'class="match-line"')" -eq $((2 * (pages - 1))) ]
[ "$(cat book/index-*.svg | grep -c 'class="reference')" -eq 20000 ]
[ "$(cat book/index-*.svg | grep -c 'class="directions.* on page ')" -eq 5000 ]
[ -s book/overview.svg ]
