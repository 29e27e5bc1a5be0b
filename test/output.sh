#!/bin/sh
# Checks that what a script prints keeps up with the disk. A simulated machine has no output buffer.
set -eu

seq 1 5000 | sed 's/.*/put D& disk &/' > script

# Once it's killed, at most one commit is missing from the log.
"$PROGRAM" killed.img format > /dev/null
"$PROGRAM" killed.img run script > log &
pid=$!
while [ ! -s log ] && kill -0 "$pid"; do :; done
sleep 0.02
kill -9 "$pid" 2> /dev/null || true
wait "$pid" || true
logged=$(grep -c '^commit' log)
made=$("$PROGRAM" killed.img list | wc -l)
echo "killed: $logged commits logged, and $made made"
[ "$made" -eq "$logged" ] || [ "$made" -eq $((logged + 1)) ]

# It stops at the first commit that it can't report.
"$PROGRAM" unheard.img format > /dev/null
status=0
"$PROGRAM" unheard.img run script > /dev/full 2> errors || status=$?
[ "$status" = 2 ]
grep -q '^floppy: stopped after the step on line 1: ' errors
[ "$("$PROGRAM" unheard.img list)" = "D1 disk 1" ]
