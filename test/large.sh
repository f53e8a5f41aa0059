#!/bin/sh
# Runs the built program on a heavily surveyed object: 8 surveys of 900 regions with 40 points each.
# Each image is turned a little further, and every region has to continue through all of them.
set -e
set -u

survey() {
  awk -v n="$1" '
    function point(x, y) {
      return sprintf("[%.2f,%.2f]", 5 * (x * cos(turn) - y * sin(turn)), 5 * (x * sin(turn) + y * cos(turn)))
    }
    function landmark(x, y) { return sprintf("{\"image\":%s,\"shared\":[%d,%d]}", point(x, y), x, y) }
    BEGIN {
      turn = n / 10
      printf "{\"id\":\"s%d\",\"date\":\"%d-01-01\",\"registration\":{\"landmarks\":[%s,%s,%s,%s]},\"regions\":[",
        n, 2000 + n, landmark(0, 0), landmark(1200, 0), landmark(0, 1200), landmark(1200, 1200)
      for (r = 0; r < 900; r++) {
        printf "%s{\"id\":\"r%d\",\"kind\":\"stain\",\"outline\":[", (r ? "," : ""), r
        for (p = 0; p < 40; p++) {
          angle = p * 6.2832 / 40
          radius = 12 + 3 * sin(5 * angle + n)
          x = r % 30 * 40 + 20 + radius * cos(angle)
          y = int(r / 30) * 40 + 20 + radius * sin(angle)
          printf "%s%s", (p ? "," : ""), point(x, y)
        }
        printf "]}"
      }
      print "]}"
    }'
}

for n in 1 2 3 4 5 6 7 8; do
  survey "$n" > survey.json
  "$PROGRAM" wall import survey.json --by Ana > out
done

[ "$("$PROGRAM" wall pending)" = 'no links are waiting' ]
[ "$("$PROGRAM" wall status | grep -c '/\(r[0-9]*\) (stain): continues s[1-7]/\1;')" = 6300 ]
[ "$("$PROGRAM" wall trace 1180 1180 | grep -c 'here: s[1-8]/r899 ')" = 8 ]
[ "$("$PROGRAM" wall history s4/r450 | grep -c ': linked')" = 7 ]

# The first survey becomes the last, so its 900 links are dropped and 900 others are made.
"$PROGRAM" wall redate s1 2009-01-01 --by Ana > out
[ "$(grep -c '^  s8/\(r[0-9]*\) -> s1/\1: linked' out)" = 900 ]
[ "$(grep -c '^  s1/\(r[0-9]*\) -> s2/\1: dropped' out)" = 900 ]
[ "$(wc -l < out)" -eq 1801 ]
