#!/bin/sh
# Runs the built program on 12 surveys of 900 slanted cracks, whose bounds overlap their neighbors'.
# Survey 6 misses the upper half of each, and from then on it's outlined as a crack of its own.
set -e
set -u

survey() {
  awk -v n="$1" '
    function landmark(x, y) { return sprintf("{\"image\":[%d,%d],\"shared\":[%d,%d]}", x, y, x, y) }
    function crack(id, from, to) {
      printf "%s{\"id\":\"%s\",\"kind\":\"crack\",\"outline\":[[%d,%d],[%d,%d],[%d,%d],[%d,%d]]}",
        (count++ ? "," : ""), id, x + from, y + from, x + from + 2, y + from, x + to + 2, y + to, x + to, y + to
    }
    BEGIN {
      printf "{\"id\":\"s%d\",\"date\":\"%d-01-01\",\"registration\":{\"landmarks\":[%s,%s,%s,%s]},\"regions\":[",
        n, 2000 + n, landmark(0, 0), landmark(2100, 0), landmark(0, 2100), landmark(2100, 2100)
      for (r = 0; r < 900; r++) {
        x = r % 30 * 10
        y = int(r / 30) * 70
        crack("r" r, 0, n < 6 ? 60 : 28)
        if (n > 6) crack("upper" r, 32, 60)
      }
      print "]}"
    }'
}

for n in 1 2 3 4 5 6 7 8 9 10 11 12; do
  survey "$n" > survey.json
  "$PROGRAM" wall import survey.json --by Ana > out
done

"$PROGRAM" wall pending > out
[ "$(grep -c '' out)" = 900 ]
[ "$(grep -c '^s5/r\([0-9]*\) -> s7/upper\1: waits, as older damage was outlined there' out)" = 900 ]
[ "$("$PROGRAM" wall status | grep -c appeared)" = 0 ]

"$PROGRAM" wall reject s5/r0 s7/upper0 --by Ben > out
"$PROGRAM" wall accept s5/r1 s7/upper1 --by Ben > out
[ "$("$PROGRAM" wall pending | grep -c '')" = 898 ]
