#!/bin/sh
# Runs the built program, $PROGRAM, on real threads, and compares its whole report.
set -e
here=$(dirname "$0")

# The threads are scheduled differently each time, and the report mustn't change.
for run in 1 2 3 4 5 6 7 8 9 10; do
  "$PROGRAM" | diff "$here/standard.out" -
done
STET_CORES=1 "$PROGRAM" "$here/../yards/standard.txt" | diff "$here/standard.out" -

"$PROGRAM" "$here/../yards/specialists.txt" > report
grep -q '^Tried 120 lineups' report
grep -q '^Recommended: Chandra,Bilal,Esha,Asha,Dawood, ' report

# Beside one long stage, the others get a single column of the chart or none.
sed 's/^stage coloring .*/stage coloring 2600/' "$here/../yards/standard.txt" > long
"$PROGRAM" long --lineup Bilal,Dawood,Asha,Chandra --rows 3 | diff "$here/long_stage.out" -
