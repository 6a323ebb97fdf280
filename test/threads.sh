#!/bin/sh
# Checks that the built program, $PROGRAM, has a thread for each painter, however few cores there are.
set -e
if [ ! -d /proc/self/task ]; then
  echo "threads are counted in /proc" > "$SKIP_FILE"
  exit 0
fi

{
  echo "stage coloring 1000"
  for number in $(seq 40); do echo "painter p$number $number"; done
} > crew
STET_CORES=1 "$PROGRAM" crew --tries 1 --panels 250000 > report &
program=$!
trap 'kill $program' EXIT

for attempt in $(seq 200); do
  if [ "$(ls /proc/$program/task | wc -l)" -ge 40 ]; then exit 0; fi
  sleep 0.1
done

echo "there were never 40 threads" >&2
exit 1
