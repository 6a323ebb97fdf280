#!/bin/sh
# Runs the built program, $PROGRAM, on crews that it has to search, and compares its whole report.
set -e
here=$(dirname "$0")

# A search that runs out of tries says so.
{
  grep -E '^(stage|walk)' "$here/../yards/standard.txt"
  for number in $(seq 8); do echo "painter P$number $((25 + 37 * number % 86))"; done
  for number in $(seq 4); do echo "painter A$number - - 30 -"; done
} > twelve
"$PROGRAM" twelve --top 2 --rows 3 | diff "$here/search/twelve.out" -

# One whose last try goes to the last workable order has finished.
"$PROGRAM" "$here/../yards/apprentices.txt" --tries 5 --panels 20 --rows 3 |
  diff "$here/search/last_try.out" -
