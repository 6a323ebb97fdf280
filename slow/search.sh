#!/bin/sh
# Compares the default run with the best of every order, on drawn crews of eight, and fails if some
# kind of crew averages more than 1% below the best. It takes about half an hour.
#
#     stet build && slow/search.sh tmp/main
set -e
program=$1
crews=${2:-20}
work=$(mktemp -d)
trap 'rm -r "$work"' EXIT

# Takes a seed, whether paces differ by stage, and whether there are apprentices. If there are, each
# painter has a chance of 3 in 8 of only being trained from one drawn stage to another.
draw_yard() {
  grep -E '^(stage|walk)' "$(dirname "$0")/../yards/standard.txt"
  awk -v state="$1" -v by_stage="$2" -v apprentices="$3" '
    function below(n) { state = state * 48271 % 2147483647; return state % n }
    BEGIN {
      for (i = 0; i < 5; i++) below(1)
      for (painter = 1; painter <= 8; painter++) {
        a = 0; b = 3; pace = 25 + below(86); line = "painter p" painter
        if (apprentices && below(8) < 3) { a = below(4); b = below(4) }
        for (stage = 0; stage < 4; stage++) {
          if (by_stage) pace = 25 + below(86)
          line = line " " ((stage - a) * (stage - b) <= 0 ? pace : "-")
        }
        print line
      }
    }'
}

# Prints the seconds that the recommended lineup takes.
best_time() {
  "$program" "$work/yard" "$@" > "$work/report"
  awk '$1 ~ /^1\*?$/ { print $3 * 3600 + $4 * 60 + $5; exit }' "$work/report"
}

seed=0
for apprentices in 0 1; do
  for by_stage in 0 1; do
    : > "$work/times"
    while [ "$(wc -l < "$work/times")" -lt "$crews" ]; do
      seed=$((seed + 1))
      draw_yard $seed $by_stage $apprentices > "$work/yard"
      if "$program" "$work/yard" --tries 1 2>&1 | grep -Eq 'nobody is trained|no order of'; then
        continue
      fi

      found=$(best_time)
      best=$(best_time --tries 40320)
      echo "$found $best" >> "$work/times"
    done

    awk -v kind="apprentices $apprentices, paces by stage $by_stage" '
      { gap = 100 * (1 - $2 / $1); total += gap; if (gap > worst) worst = gap; hits += ($1 == $2) }
      END {
        printf "%s: %.2f%% below on average, %.2f%% at worst, the best in %d of %d\n",
          kind, total / NR, worst, hits, NR
        exit total / NR > 1
      }' "$work/times"
  done
done
