#!/bin/sh
# Runs the built program on a wide merge and a wide split, among 13,000 other regions. Survey 9 has
# 300 flakes, and survey 10 misses those and has 300 more. All become one area, of which surveys 12
# and 13 each show 300 pieces. Every link that waits is accepted, and so are the other regions'.
set -e
set -u

awk '
  function entry(change) {
    printf "{\"number\":%d,\"entry\":{\"at\":\"2026-01-01T00:00:00Z\",\"by\":\"Ana\",\"change\":{%s", ++number, change
  }
  function landmark(x, y) { return sprintf("{\"image\":[%d,%d],\"shared\":[%d,%d]}", x, y, x, y) }
  function box(id, x, y, width) {
    printf "%s{\"id\":\"%s\",\"kind\":\"flaking\",\"outline\":[[%d,%d],[%d,%d],[%d,%d],[%d,%d]]}",
      (count++ ? "," : ""), id, x, y, x + width, y, x + width, y + 9, x, y + 9
  }
  function accept(earlier, later) {
    entry("\"type\":\"decision\",\"is_parent\":true,")
    printf "\"earlier\":\"%s\",\"later\":\"%s\"}}}\n", earlier, later
  }
  BEGIN {
    for (n = 1; n <= 13; n++) {
      entry("\"type\":\"survey\",")
      printf "\"id\":\"s%d\",\"date\":\"%d-01-01\",\"registration\":{\"landmarks\":[%s,%s,%s,%s]},\"regions\":[",
        n, 2000 + n, landmark(0, 0), landmark(6000, 0), landmark(0, 400), landmark(6000, 400)
      count = 0
      for (r = 0; r < 1000; r++) box("r" r, r % 100 * 60, 100 + int(r / 100) * 30, 9)
      if (n == 11) box("all", 0, 0, 6000)
      else if (n >= 9) for (f = 0; f < 300; f++) box("f" f, f * 20 + n % 2 * 10, 0, 6)
      print "]}}}"
      if (n > 1) for (r = 0; r < 1000; r++) accept("s" (n - 1) "/r" r, "s" n "/r" r)
    }
    for (f = 0; f < 300; f++) accept("s9/f" f, "s11/all")
    for (f = 0; f < 300; f++) accept("s11/all", "s13/f" f)
  }' > wall

# A command takes about a second.
ask() { timeout 30 "$PROGRAM" wall "$@" > out || { echo "$*: failed, or took too long"; exit 1; }; }

ask status
[ "$(grep -c 'merged into s11/all$' out)" = 600 ]
[ "$(grep -c ': split from s11/all;' out)" = 600 ]
ask history s11/all
[ "$(grep -c ' (flaking): ' out)" = 1201 ]
ask trace 3 3
[ "$(grep -c '^  ancestor: ' out)" = 599 ]
ask pending
[ "$(cat out)" = 'no links are waiting' ]
ask reject s9/f0 s11/all --by Ben
[ "$(grep -c '' out)" = 2 ]
