#!/bin/sh
# Runs the built program, $PROGRAM, on real threads, and compares its whole report.
set -e
here=$(dirname "$0")

# The threads are scheduled differently each time, and the report mustn't change.
for run in 1 2 3 4 5 6 7 8 9 10; do
  "$PROGRAM" | diff "$here/report/standard.out" -
done
STET_CORES=1 "$PROGRAM" "$here/../yards/standard.txt" | diff "$here/report/standard.out" -

"$PROGRAM" "$here/../yards/specialists.txt" --top 2 --rows 3 | diff "$here/report/specialists.out" -

# A lineup is tried once, however it's spelled.
"$PROGRAM" -l 'Chandra, Asha, Bilal' --lineup Bilal,Asha,Chandra -l Chandra,Asha,Bilal \
  --panels 61 --rows 4 | diff "$here/report/repeated_lineup.out" -

# The last painter does all the work, so most lineups tie, and the ranking shows their sequence.
cat > ties <<END
stage lacquering 6 in steps of 6
painter Asha 10
painter Bilal 20
painter Chandra 10
painter Dawood 30
END
"$PROGRAM" ties --panels 2 --top 24 | diff "$here/report/ties.out" -

# This yard has a byte-order mark and CR LF, and lists its painters before its stages.
{
  printf '\357\273\277painter Asha 30 # any stage\r\npainter Bilal 50 20\r\n\r\n'
  printf 'walk 2\r\nstage priming 6 in steps of 3\r\nstage coloring 9\r\n'
} > windows
"$PROGRAM" windows --panels 8 --rows 1 | diff "$here/report/windows.out" -

# Beside one long stage, the others get a single column of the chart or none.
sed 's/^stage coloring .*/stage coloring 2600/' "$here/../yards/standard.txt" > long
"$PROGRAM" long --lineup Bilal,Dawood,Asha,Chandra --rows 3 | diff "$here/report/long_stage.out" -
