#!/bin/sh
# Runs a day's photos, and one photo with a million segments, through the built program, with and
# without --aspect.
set -eu

# Prints $1 photos with $2 segments each. Half are level, and half meet 20,000 pixels above the
# center, so the tilt is atan(2000 / 20000), or 5.71 degrees. Those are marked if $3 is 1.
photos() {
  awk -v photos="$1" -v segments="$2" -v marked="${3:-0}" 'BEGIN {
    for (photo = 0; photo < photos; photo++) {
      printf "{\"id\":\"%d\",\"width\":4000,\"height\":3000,\"focal_px\":2000,\"segments\":[", photo
      for (segment = 0; segment < segments; segment++) {
        x = rand() * 3600
        y = 500 + rand() * 2500
        to_x = segment % 2 ? x + 400 : x + (2000 - x) / 50
        to_y = segment % 2 ? y : y - (18500 + y) / 50
        printf "%s[%.3f,%.3f,%.3f,%.3f]", segment ? "," : "", x, y, to_x, to_y
      }
      if (marked) {
        printf "],\"plumb\":[0"
        for (segment = 2; segment < segments; segment += 2) printf ",%d", segment
      }
      print "]}"
    }
  }'
}

without_crops() { sed 's/"crop":{[^}]*}//' "$1"; }

expect_count() {
  [ "$(grep -c "$2" "$3")" = "$1" ] || { echo "expected $1 reports with $2"; exit 1; }
}

# Checks that every crop in the file $3 is exactly $1:$2.
expect_shape() {
  grep -o '"crop":{[^}]*' "$3" | awk -F '[:,]' -v wide="$1" -v high="$2" '
    ($7 - $3) * high != ($9 - $5) * wide { print $0 " has the wrong shape"; exit 1 }'
}

expect_all_straightened() {
  photos "$@" > in
  "$PROGRAM" in > out
  count=$(grep -c '"tilt_degrees":5.71,"roll_degrees":0,' out || true)
  [ "$count" = "$1" ] || { echo "only $count of $1 photos have the right tilt"; exit 1; }

  "$PROGRAM" --aspect 16:9 in > shaped
  expect_shape 16 9 shaped
  without_crops out > expected
  without_crops shaped | cmp - expected
}

expect_all_straightened 5000 300
expect_all_straightened 1 1000000
expect_all_straightened 1 1000000 1

"$PROGRAM" --aspect 10000:1 in > shaped
expect_count 1 '"reason":"no_crop"' shaped

# The slowest crop to find is a square in the largest picture, rolled but not tilted, since it can
# slide a long way between two parallel sides.
awk 'BEGIN {
  for (photo = 0; photo < 1000; photo++) {
    printf "{\"id\":\"%d\",\"width\":100000,\"height\":60000,\"plumb\":[0,1,2],\"segments\":[", photo
    for (x = 0; x <= 80000; x += 40000) printf "%s[%d,0,%d,10000]", x ? "," : "", x, x + 7 * photo
    print "]}"
  }
}' > in
"$PROGRAM" --aspect 1:1 in > shaped
expect_count 1000 '"straightened"' shaped
expect_shape 1 1 shaped
