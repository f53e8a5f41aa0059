#!/bin/sh
# Runs the built program on six surveys of one ragged crack, 1 m long and traced with 10,000 points.
# A command takes about a second.
set -e
set -u

survey() {
  awk -v n="$1" '
    function landmark(x, y) { return sprintf("{\"image\":[%d,%d],\"shared\":[%d,%d]}", x, y, x / 10, y / 10) }
    function point(x, side) { return sprintf("[%d,%.0f]", x, 3000 + side + 2 * sin(x * x + n)) }
    BEGIN {
      printf "{\"id\":\"s%d\",\"date\":\"%d-01-01\",\"registration\":{\"landmarks\":[", n, 2000 + n
      printf "{\"image\":[0,0],\"shared\":[0.5,0.5]},%s,%s,%s]},", landmark(0, 6000), landmark(10000, 0), landmark(10000, 6000)
      printf "\"regions\":[{\"id\":\"c\",\"kind\":\"crack\",\"outline\":["
      for (x = 0; x < 10000; x += 2) printf "%s%s", (x ? "," : ""), point(x, 0)
      for (x = 9998; x >= 0; x -= 2) printf ",%s", point(x, 8)
      print "]}]}"
    }'
}

ask() { timeout 10 "$PROGRAM" panel "$@" > out || { echo "$*: failed, or took too long"; exit 1; }; }

for n in 0 1 2 3 4 5; do
  survey "$n" > "s$n.json"
  ask import "s$n.json" --by Ana
done

ask history s0/c
[ "$(grep -c ': linked (overlap 100% and 100%)$' out)" = 5 ]
