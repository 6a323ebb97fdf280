#!/bin/sh
# Runs the built program, $PROGRAM, on the largest crew, on a long line and on a long order.
set -e

{
  echo "stage priming 200 in steps of 4"
  echo "stage coloring 2000"
  for number in $(seq 256); do echo "painter p$number $((30 + number * 37 % 200))"; done
} > crew
"$PROGRAM" crew --tries 20 --panels 50 > first
"$PROGRAM" crew --tries 20 --panels 50 | diff first -
grep -q '^Tried 20 lineups' first

# Slowest first, each painter's share settles in proportion to their speed.
printf 'stage coloring 600000\npainter a 6\npainter b 3\npainter c 2\n' > line
"$PROGRAM" line --lineup a,b,c --panels 100 > report
grep -Eq '^░  a .* units? (99999|10000[01])( |$)' report
grep -Eq '^▒  b .* units? (299999|30000[01])( |$)' report

"$PROGRAM" --panels 10000 > report
grep -q '^Recommended: Bilal,Dawood,Asha,Chandra, ' report
