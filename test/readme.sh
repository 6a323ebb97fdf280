#!/bin/sh
# Runs README.md's example with the built program, $PROGRAM, and compares the output that it shows.
set -e
readme=$(dirname "$0")/../README.md

sed -n '/^    \$ tmp\/main /,/^### How to read it$/{s/^    //;p;}' "$readme" > example
options=$(sed -n '1s/^\$ tmp\/main //p' example)
{
  "$PROGRAM" $options
  printf '\n### How to read it\n'
} > report
sed 1d example | diff - report
