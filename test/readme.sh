#!/bin/sh
# Runs the example in README.md as it's written there, with the built program in place of a new build.
set -e
set -u

project=$(dirname "$0")/..

# Prints the README's code block that's marked with this language.
block() { sed -n "/^\`\`\`$1\$/,/^\`\`\`\$/p" "$project/README.md" | sed '1d;$d'; }

block json | diff - "$project/examples/2010.json"

mkdir tmp
ln -s "$PROGRAM" tmp/main
ln -s "$project/examples" examples
block sh | grep -v '^stet build$' > example.sh
sh -e example.sh > out
block text > expected
sed -n '/^spot /,$p' out | diff expected -
grep -q '^spot ' out
