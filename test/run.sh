#!/bin/sh
# Runs the built program, $PROGRAM, on the README's examples. It starts in an empty folder.
set -eu

examples=$(dirname "$0")/../examples

"$PROGRAM" "$examples/morning.json" --at 2027-01-08T08:30:00+09:00 > out
diff "$examples/morning.txt" out
"$PROGRAM" "$examples/spores.json" --at 2027-01-08T08:30:00+09:00 > out
diff "$examples/spores.txt" out
"$PROGRAM" "$examples/load_strips.json" --at 2027-01-08T08:30:00+09:00 > out
diff "$examples/load_strips.txt" out

# A file that was cut short gives no report.
head -n 60 "$examples/morning.json" > cut.json
code=0
"$PROGRAM" cut.json > out 2> err || code=$?
test "$code" = 1
test ! -s out
grep -q 'ends too soon' err

# A report that can't be written, as on a full disk, exits with 3.
code=0
"$PROGRAM" "$examples/morning.json" --at 2027-01-08T08:30:00+09:00 > /dev/full 2> err || code=$?
test "$code" = 3
grep -qxF 'pack-release: the report is incomplete: "standard output": the disk is full' err
