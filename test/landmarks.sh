#!/bin/sh
# Asks the built program about 100 landmarks in a slanted photograph of 500 regions. Each answer has
# to come within 10 seconds.
set -e
set -u

# Takes the mapping, how far the 57th landmark is misplaced, and how far all of them are. The last
# repeats the first, which doubles the work.
survey() {
  awk -v mapping="$1" -v slip="$2" -v noise="$3" '
    function point(x, y) { return sprintf("[%.6f,%.6f]", x * 14400 / (1600 + x), y * 14400 / (1600 + x)) }
    BEGIN {
      printf "{\"id\":\"s\",\"date\":\"2001-01-01\",\"registration\":{\"mapping\":\"%s\",\"landmarks\":[", mapping
      for (n = 0; n < 100; n++) {
        m = n % 99
        x = m % 10 * 44
        y = int(m / 10) * 33
        printf "%s{\"image\":%s,\"shared\":[%f,%f]}", (n ? "," : ""), point(x, y),
          x + (m == 56 ? slip : 0) + noise * cos(m * m), y + noise * sin(m * m)
      }
      printf "]},\"regions\":["
      for (r = 0; r < 500; r++) {
        printf "%s{\"id\":\"r%d\",\"kind\":\"stain\",\"outline\":[", (r ? "," : ""), r
        for (p = 0; p < 100; p++) {
          printf "%s%s", (p ? "," : ""), point(r % 25 * 16 + 5 * cos(p / 16), int(r / 25) * 15 + 5 * sin(p / 16))
        }
        printf "]}"
      }
      print "]}"
    }'
}

# Leaves the suggestions in the file advice.
ask() {
  rm -f wall
  survey "$@" > survey.json
  "$PROGRAM" wall import survey.json --by Ana > out
  timeout 10 "$PROGRAM" wall landmarks s > out
  [ "$(grep -c '^  landmark [0-9]*: missed by ' out)" = 100 ]
  tail -n +102 out > advice
}

ask affine 0 0
[ "$(cat advice)" = 'as perspective the error would be 0.00' ]

ask perspective 300 0
[ "$(cat advice)" = 'without landmark 57 the error would be 0.00' ]

# These are far from any view.
ask perspective 0 200
[ ! -s advice ]

# These are only just poor, so every try has to be fitted in full. Without landmark 21 the error
# would be 2.0005, which isn't within the tolerance.
ask perspective 0 2
[ "$(head -n 1 out)" = 's (perspective): alignment is poor: error 2.01, tolerance 2' ]
[ "$(cat advice)" = 'without landmark 9 the error would be 2.00
without landmark 20 the error would be 1.99
without landmark 41 the error would be 2.00
without landmark 81 the error would be 2.00' ]
