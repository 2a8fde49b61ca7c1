#!/bin/sh
# Runs the built program, $PROGRAM, on the README's example. It starts in an empty folder.
set -eu

examples=$(dirname "$0")/../examples

"$PROGRAM" "$examples/morning.json" --at 2027-01-08T08:30:00+09:00 > out
diff "$examples/morning.txt" out

# A file that was cut short gives no report.
head -n 60 "$examples/morning.json" > cut.json
code=0
"$PROGRAM" cut.json > out 2> err || code=$?
test "$code" = 1
test ! -s out
grep -q 'ends too soon' err
