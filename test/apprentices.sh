#!/bin/sh
# Runs the built program, $PROGRAM, on crews with apprentices, and compares its whole report.
set -e
here=$(dirname "$0")

cat > pair <<END
stage priming 2
stage coloring 4
painter Imran 5 -
painter Asha 10
walk 1
END
"$PROGRAM" pair --panels 3 | diff "$here/apprentices/pair.out" -

"$PROGRAM" "$here/../yards/apprentices.txt" --rows 6 | diff "$here/apprentices/example.out" -

cat > lineups <<END
stage priming 4 in steps of 2
stage coloring 4
stage lacquering 2 in steps of 2
painter Asha 10
painter Bilal - 20 -
painter Chandra 6
walk 1
END
"$PROGRAM" lineups --panels 4 --lineup Asha,Bilal,Chandra --lineup Asha,Chandra |
  diff "$here/apprentices/lineups.out" -

cat > relay <<END
stage sanding 2
stage filling 2
stage priming 2
stage sketching 2
stage outlining 2
stage coloring 2
stage lettering 2
stage shading 2
stage lacquering 2
painter Asha 10 - - - - - - - -
painter Bilal - 11 - - - - - - -
painter Chandra - - 12 - - - - - -
painter Dawood - - - 13 - - - - -
painter Esha - - - - 14 - - - -
painter Farid - - - - - 15 - - -
painter Gul - - - - - - 16 - -
painter Hina - - - - - - - 17 -
painter Imran - - - - - - - - 18
END
"$PROGRAM" relay --panels 6 --rows 3 | diff "$here/apprentices/relay.out" -

# The same yard has 9! orders, of which one is workable, and the others needn't be gone through.
timeout 20 "$PROGRAM" relay --tries 1000000 > report
grep -q "^Tried 1 lineup. That's every order of the crew that's workable.$" report
