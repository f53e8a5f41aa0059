#!/bin/sh
# Runs the built program on six surveys of one crack, 1 m long and traced with 10,000 points. However
# it runs, a command takes about a second.
set -e
set -u

# Takes the survey's number, how ragged the crack is, and the direction of each of its legs in degrees.
survey() {
  awk -v n="$1" -v ragged="$2" -v directions="$3" '
    function landmark(x, y) { return sprintf("{\"image\":[%d,%d],\"shared\":[%d,%d]}", x, y, x / 10, y / 10) }
    function point(aside) { return sprintf("[%.2f,%.2f]", x - aside * sin(turn), y + aside * cos(turn)) }
    BEGIN {
      legs = split(directions, degrees)
      y = 3000
      for (p = 0; p < 5000; p++) {
        turn = degrees[1 + int(p * legs / 5000)] * atan2(0, -1) / 180
        wander = sprintf("%.0f", ragged * sin(4 * p * p + n))
        left[p] = point(wander)
        right[p] = point(wander + 8)
        x += 2 * cos(turn)
        y += 2 * sin(turn)
      }
      printf "\"id\":\"s%d\",\"date\":\"%d-01-01\",\"registration\":{\"landmarks\":[", n, 2000 + n
      printf "{\"image\":[0,0],\"shared\":[0.5,0.5]},%s,%s,%s]},", landmark(0, 6000), landmark(10000, 0), landmark(10000, 6000)
      printf "\"regions\":[{\"id\":\"c\",\"kind\":\"crack\",\"outline\":["
      for (p = 0; p < 5000; p++) printf "%s%s", (p ? "," : ""), left[p]
      for (p = 4999; p >= 0; p--) printf ",%s", right[p]
      printf "]}]"
    }'
}

ask() {
  timeout 10 "$PROGRAM" panel "$@" > out || { echo "$* ($crack): failed, or took too long"; exit 1; }
}

expect_links() {
  ask history s0/c
  [ "$(grep -c ': linked (overlap 100% and 100%)$' out)" = 5 ] || { echo "$crack: $(cat out)"; exit 1; }
}

crack=level
for n in 0 1 2 3 4 5; do
  echo "{$(survey "$n" 2 0)}" > survey.json
  ask import survey.json --by Ana
done
expect_links

# These archives are written directly, which saves the imports' time.
for directions in 0 0.1 1 45 90 '0 90' '90 0' '90 0 -90' '0 90 180' '0 90 0 -90 0 90 0 -90'; do
  for ragged in 0 2; do
    crack="directions $directions, ragged by $ragged"
    for n in 0 1 2 3 4 5; do
      printf '{"number":%d,"entry":{"at":"2026-01-01T00:00:00Z","by":"Ana","change":{"type":"survey",%s}}}\n' \
        $((n + 1)) "$(survey "$n" "$ragged" "$directions")"
    done > panel
    expect_links
  done
done
