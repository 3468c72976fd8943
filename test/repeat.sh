#!/bin/sh
# Checks that the built program gives each photo the same answer on every run, in either order.
set -eu

# Each photo has its own tilt, 12 noisy verticals and 40 strays, so its digits depend on the search.
awk 'BEGIN {
  for (photo = 0; photo < 300; photo++) {
    printf "{\"id\":\"%d\",\"width\":4000,\"height\":3000,\"segments\":[", photo
    convergence = (rand() - 0.5) / 20
    for (segment = 0; segment < 52; segment++) {
      x = 400 + rand() * 3200
      y = 500 + rand() * 2000
      run = segment < 12 ? (2000 - x) * convergence + rand() * 2 : (rand() - 0.5) * 800
      printf "%s[%.2f,%.2f,%.2f,%.2f]", segment ? "," : "", x, y, x + run, y - 400
    }
    print "]}"
  }
}' > in

reversed() { sed '1!G;h;$!d'; }

"$PROGRAM" in > first
[ "$(wc -l < first)" -eq 300 ] || { echo "there isn't one answer for each photo"; exit 1; }
grep -q '"straightened"' first || { echo "no photo was straightened"; exit 1; }

"$PROGRAM" in | cmp - first
reversed < in | "$PROGRAM" | reversed | cmp - first
