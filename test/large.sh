#!/bin/sh
# Runs the built program, $PROGRAM, on the largest crew, a long line, a long order and a long name.
set -e
here=$(dirname "$0")

{
  echo "stage priming 200 in steps of 4"
  echo "stage coloring 2000"
  for number in $(seq 256); do echo "painter p$number $((30 + number * 37 % 200))"; done
} > crew
"$PROGRAM" crew --tries 20 --panels 50 > first
"$PROGRAM" crew --tries 20 --panels 50 | diff first -
grep -q '^Tried 20 lineups' first

# The largest crew has a row for each absence.
"$PROGRAM" crew --tries 2 --panels 50 --absences > report
test "$(grep -Ec '^p[0-9]+ .*%$' report)" = 256

# A panel that's one step is left to the last painter. So here the line is quicker each time the
# last one is off, until only the first is left, which is the most rounds that absences can take.
{
  echo "stage lacquering 1"
  for number in $(seq 256); do echo "painter p$number $number"; done
} > crew
"$PROGRAM" crew --lineup "$(seq -s , -f p%g 256)" --panels 1 --absences > report
grep -q '^Tried 1 lineup\.' report
grep -q '^The ranking also has 255 shorter lineups.$' report
grep -qxF "It leaves out $(seq -s ', ' -f p%g 2 256)." report
grep -q '^Recommended: p1, ' report

# A search of the largest crew, in which neither slowest first nor its reverse is workable.
{
  printf 'stage priming 8 in steps of 4\nstage coloring 40\nstage lacquering 12 in steps of 4\n'
  for number in $(seq 64); do
    echo "painter primer$number $((25 + number)) - -"
    echo "painter second$number $((25 + number)) 60 -"
    echo "painter whole$number $((45 + number))"
    echo "painter master$number - - $((25 + number))"
  done
} > crew
timeout 60 "$PROGRAM" crew --panels 20 > first
STET_CORES=2 timeout 60 "$PROGRAM" crew --panels 20 | diff first -
grep -q "^Tried 720 lineups. That isn't every order of the crew.$" first
grep -q '^A larger --tries may find a better one.$' first

# Slowest first, each painter's share settles in proportion to their speed.
printf 'stage coloring 600000\npainter a 6\npainter b 3\npainter c 2\n' > line
"$PROGRAM" line --lineup a,b,c --panels 100 > report
grep -Eq '^░  a .* units? (99999|10000[01])( |$)' report
grep -Eq '^▒  b .* units? (299999|30000[01])( |$)' report

"$PROGRAM" --panels 10000 > report
grep -q '^Recommended: Bilal,Dawood,Asha,Chandra, ' report

# A line of more than 2^22 steps is run one lineup at a time. Alone, b takes 5,000,000 s a panel.
# Behind b, a starts the second panel 1 s in and does half of it, so the pair needs 7,500,001 s.
printf 'stage coloring 5000000\npainter a 2\npainter b 1\n' > line
"$PROGRAM" line --panels 2 --lineup a --lineup b --lineup a,b > report
grep -Eq '^1\* +a,b +2083h 20m 01s ' report
grep -Eq '^2 +b +2777h 46m 40s ' report
grep -Eq '^3 +a +5555h 33m 20s ' report

# A stage's name of a million letters is cut to the chart's width, without holding up the report.
printf 'stage %s 5\npainter a 1\n' "$(head -c 1000000 /dev/zero | tr '\0' x)" > name
timeout 20 "$PROGRAM" name > report
grep -Eq '^ +\|x{59}$' report

# The longest line and the largest order that a crew of four may have.
sed 's/^stage coloring .*/stage coloring 2499981/' "$here/../yards/standard.txt" > line
"$PROGRAM" line --lineup Chandra --panels 1 | diff "$here/longest_line.out" -
"$PROGRAM" --lineup Asha --panels 2500000 > report
grep -q '^An order of 2,500,000 panels' report

# A line is refused even if its steps times its painters is more than an Int holds.
printf 'stage coloring 9000000000000000000\npainter a 1\npainter b 1\n' > line
status=0
"$PROGRAM" line --panels 1 > report 2> errors || status=$?
test $status = 1
test ! -s report
grep -q 'has 9,000,000,000,000,000,000 steps, and a crew of 2 may have at most 5,000,000$' errors
