#!/bin/sh
# Fills the largest disk to nine tenths, and runs each command of $PROGRAM on it.
set -eu
. "$(dirname "$0")/helpers.sh"

"$PROGRAM" big.img format --tracks 255 --sectors 64 > /dev/null

seq 100000 239999 | sed 's/.*/D& a fairly ordinary description &/' > expected
awk 'NR % 50 == 1 { print "begin" } { print "put " $0 } NR % 50 == 0 { print "commit" }' expected > script

"$PROGRAM" big.img report script | grep -Eq '^commits +2800 +2800 +2800$'
"$PROGRAM" big.img run script > log
[ "$(grep -c '^commit' log)" = 2800 ]
"$PROGRAM" big.img list | cmp expected -

"$PROGRAM" big.img sweep > /dev/null
"$PROGRAM" big.img inspect > map
grep -q '^pages away: 0, free spares: 764 of 765$' map
"$PROGRAM" big.img remove D100000 > /dev/null
[ "$("$PROGRAM" big.img get D239999)" = "$(tail -n 1 expected)" ]
"$PROGRAM" big.img list > listed
tail -n +2 expected | cmp - listed
"$PROGRAM" big.img put $(head -n 1 expected) > /dev/null
exits_with 0 big.img check
[ "$(cat out errors)" = "found 140,000 disks" ]

# The sweep's checkpoint is the oldest record that recovery needs, and holds no disks.
exits_with 0 big.img scratch "$(sed -n 's/^checkpoint .* at //p' map)"
exits_with 3 big.img salvage rescued.img
[ "$(tail -n 1 out)" = "saved 140,000 disks" ]
"$PROGRAM" rescued.img list | cmp expected -

# A disk with the most spares, where only the checkpoint can be read.
"$PROGRAM" worn.img format --tracks 255 --sectors 64 --spares 63 > /dev/null
dd if=/dev/zero of=worn.img bs=512 seek=2 count=16319 conv=notrunc 2> /dev/null
"$PROGRAM" worn.img sweep > /dev/null 2> errors
grep -q "^floppy: 16064 spares can't be read" errors
"$PROGRAM" worn.img inspect > map 2> errors
[ ! -s errors ]
