#!/bin/sh
# Runs the built program, $PROGRAM, on the example.
set -eu
example=$(dirname "$0")/../example

"$PROGRAM" "$example/course.json" "$example/scores.csv" > out
diff "$example/statements.txt" out

# A full disk mustn't pass for success.
if [ -w /dev/full ]; then
  code=0
  "$PROGRAM" "$example/course.json" "$example/scores.csv" > /dev/full 2> err || code=$?
  test "$code" = 3
  grep -q 'the output is incomplete' err
fi
