#!/bin/sh
# Runs the built program, $PROGRAM, with --absences, and compares its whole report.
set -e
here=$(dirname "$0")
yards=$here/../yards

"$PROGRAM" "$yards/standard.txt" --absences --top 3 --rows 3 | diff "$here/absences/standard.out" -
"$PROGRAM" --absences "$yards/apprentices.txt" --rows 3 | diff "$here/absences/apprentices.out" -
"$PROGRAM" --absences --panels 20 --rows 3 --tries 1 | diff "$here/absences/search.out" -
"$PROGRAM" --absences --panels 20 --rows 3 --lineup Chandra,Asha,Bilal --lineup Bilal,Asha,Chandra |
  diff "$here/absences/lineups.out" -

cat > relay <<END
stage priming 2
stage coloring 4
stage lacquering 2
painter Imran 5 - -
painter Omar - 4 -
painter Lata - - 6
END
"$PROGRAM" relay --absences --panels 3 | diff "$here/absences/relay.out" -

cat > tie <<END
stage priming 2
stage lacquering 6 in steps of 6
painter Imran 10 -
painter Omar 10 -
painter Lata - 10
END
"$PROGRAM" tie --absences --panels 4 | diff "$here/absences/tie.out" -

printf 'stage coloring 6\npainter Asha 10\nwalk 1\n' > alone
"$PROGRAM" alone --absences --panels 2 | diff "$here/absences/alone.out" -

# In these three, a shorter lineup is quicker.
"$PROGRAM" --lineup Dawood,Chandra,Asha,Bilal --absences --rows 3 |
  diff "$here/absences/one_left_out.out" -

grep -E '^(stage|walk)' "$yards/standard.txt" > slow
cat >> slow <<END
painter Asha 54
painter Chandra 36
painter Omar - - - 300
painter Imran 600 - - -
END
"$PROGRAM" slow --absences --panels 20 --top 3 --rows 3 | diff "$here/absences/two_left_out.out" -

printf 'stage priming 1\nstage coloring 1\npainter Asha 40\npainter Bilal 400\n' > pair
"$PROGRAM" pair --tries 1 --panels 10 --rows 3 --absences | diff "$here/absences/short_search.out" -
