#!/bin/sh
# Runs the built program, $PROGRAM, on the examples.
set -eu
tests=$(dirname "$0")

"$PROGRAM" "$tests/../example" > first
diff "$tests/example.out" first

"$PROGRAM" "$tests/../example-meals" --budget 35000 > second
diff "$tests/example-meals.out" second

# README.md shows both reports' lists, in that order.
sed -n '/^    No\. /,/^$/s/^    //p' "$tests/../README.md" > shown
sed -n '/^No\. /,/^$/p' first second | grep . | diff - shown

code=0
"$PROGRAM" missing 2> err || code=$?
[ "$code" = 2 ]
grep -qF 'no such file or folder' err

"$PROGRAM" --help | grep -qF FOLDER

# A report that can't be written isn't a success.
if [ -w /dev/full ]; then
  code=0
  "$PROGRAM" "$tests/../example" > /dev/full 2> err || code=$?
  [ "$code" = 3 ]
  grep -qF 'the output is incomplete' err
fi
