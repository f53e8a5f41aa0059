#!/bin/sh
# Tests the output and exit codes of the built program, $PROGRAM. It runs in an empty folder.
set -e
set -u

# Runs a command, saves what it prints in the files out and err, and checks its exit code.
expect_exit() {
  expected_code=$1
  shift
  code=0
  "$@" > out 2> err || code=$?
  if [ "$code" != "$expected_code" ]; then
    echo "$*: expected exit code $expected_code, but got $code: $(cat err)"
    exit 1
  fi
}

expect_text() {
  grep -qF -- "$2" "$1" || { echo "expected '$2' in $1, but got: $(cat "$1")"; exit 1; }
}

examples=$(dirname "$0")/../examples

expect_exit 0 "$PROGRAM" panel import "$examples/1998.json" --by Ana
expect_exit 1 "$PROGRAM" panel import "$examples/1998.json" --by Ana
expect_text err 'there is already a survey 1998'

# This is the session in README.md.
expect_exit 0 "$PROGRAM" panel import "$examples/2010.json" --by Ana
expect_exit 0 "$PROGRAM" panel repair 1998/drip --by Ana --note "removed in the cleaning"
expect_exit 0 "$PROGRAM" panel import "$examples/2024.json" --by Ben
expect_text out '2010/crack -> 2024/crack: waits, as the alignment is poor'
expect_exit 0 "$PROGRAM" panel register 2024 "$examples/2024-landmarks.json" --by Ben
expect_text out '2010/crack -> 2024/crack: linked'
expect_exit 0 "$PROGRAM" panel pending
expect_text out '2010/right -> 2024/right: waits, as the outlines only partly overlap'
expect_exit 0 "$PROGRAM" panel accept 2010/right 2024/right --by Ben

expect_exit 0 "$PROGRAM" panel trace 160 70
diff - out <<'END'
spot 160.00, 70.00
1998 (1998-04-02)
  ancestor: 1998/stain (stain): in the first survey; split into 2010/left, 2010/right
2010 (2010-09-14), after surface cleaning
  ancestor: 2010/right (stain): split from 1998/stain; continued as 2024/right
2024 (2024-05-20), after consolidation
  here: 2024/right (stain): continues 2010/right; current
END

expect_exit 0 "$PROGRAM" panel status
expect_text out '1998/drip (stain): in the first survey; marked repaired in #3'
expect_text out 'merged from 1998/flake-1, 1998/flake-2; not seen since, and not marked repaired'

expect_exit 0 "$PROGRAM" panel original 1998/drip
expect_text out '[[400,1200],[500,1200],[500,1400],[400,1400]]'

expect_exit 1 "$PROGRAM" missing log
expect_text err 'no such file or folder'

expect_exit 0 "$PROGRAM" --help
expect_text out usage
