#!/bin/sh
# Runs the built program, $PROGRAM, on real files, with several runs writing at once.
set -eu

"$PROGRAM" catalog.img format --tracks 8 > /dev/null

# The journal holds 22 entries, so some of these commits have to sweep first.
writers=""
for writer in 1 2 3 4; do
  (for i in $(seq 10 29); do "$PROGRAM" catalog.img put "D$writer-$i" "disk $i" > /dev/null; done) &
  writers="$writers $!"
done
for pid in $writers; do wait "$pid"; done

for writer in 1 2 3 4; do
  for i in $(seq 10 29); do echo "D$writer-$i disk $i"; done
done > expected
"$PROGRAM" catalog.img list | diff expected -
