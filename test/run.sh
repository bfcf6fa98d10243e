#!/bin/sh
# Runs the built program, $PROGRAM, on the example.
set -eu
tests=$(dirname "$0")

"$PROGRAM" "$tests/../example" > out
diff "$tests/example.out" out

code=0
"$PROGRAM" missing 2> err || code=$?
[ "$code" = 2 ]
grep -qF 'no such file or folder' err

"$PROGRAM" --help | grep -qF FOLDER
