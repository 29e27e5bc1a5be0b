#!/bin/sh
# Fills every page of the largest disk to its last byte, and has $PROGRAM rescue it.
set -eu

exits_with() {
  wanted=$1
  shift
  status=0
  "$PROGRAM" "$@" > out 2> errors || status=$?
  [ "$status" = "$wanted" ]
}

# Each of its 16,065 pages holds two of these lines, so many overflow a long way.
"$PROGRAM" full.img format --tracks 255 --sectors 64 --spares 1 > /dev/null
seq 100000 132129 | awk '{ printf "D%s %0230d\n", $1, $1 }' > expected
awk 'NR % 90 == 1 { print "begin" } { print "put " $0 } NR % 90 == 0 { print "commit" }' expected > script
"$PROGRAM" full.img run script > /dev/null
exits_with 1 full.img put A b

exits_with 0 full.img salvage copy.img
[ "$(cat out errors)" = "saved 32,130 disks" ]
"$PROGRAM" copy.img list | cmp expected -

# With just its header left, every sector is bad.
head -c 512 copy.img > short.img
exits_with 3 short.img salvage empty.img
[ "$(grep -c '^bad' out)" = 16320 ]

# The first track has the checkpoint and 63 homes.
exits_with 0 copy.img scratch $(seq -f 0:%g 0 63)
exits_with 3 copy.img salvage rescued.img
[ "$(grep -c 'is lost' out)" = 64 ]
[ "$(tail -n 1 out)" = "saved 32,004 disks" ]
"$PROGRAM" rescued.img list > listed
[ "$(comm -12 expected listed | wc -l)" = 32004 ]
sed 's/ .*//; s/^/get /' listed | "$PROGRAM" rescued.img run - | sed 's/^found //' | cmp listed -

exits_with 0 full.img scratch $(awk 'BEGIN { for (i = 0; i < 16320; i++) print int(i / 64) ":" i % 64 }')
[ "$(cat out)" = "scratched 16,320 sectors" ]
exits_with 3 full.img check
[ "$(grep -c '^bad' out)" = 16320 ]
[ "$(tail -n 1 out)" = "found 0 disks" ]

# With just over half of that disk as spares, one commit can fill all 7,905 pages. Every home then
# goes bad, and the whole catalog comes from old copies.
"$PROGRAM" copies.img format --tracks 255 --sectors 64 --spares 33 > /dev/null
head -n 15810 expected > wanted
{ echo begin; sed 's/^/put /' wanted; echo commit; } | "$PROGRAM" copies.img run - > /dev/null
"$PROGRAM" copies.img sweep > /dev/null
cp copies.img emptied.img
exits_with 0 copies.img scratch $(awk 'BEGIN {
  for (t = 0; t < 255; t++) for (s = 0; s < 64; s++) if ((s - t + 256) * 33 % 64 >= 33) print t ":" s
}')
exits_with 3 copies.img salvage from_copies.img
[ "$(grep -c 'is taken from old commit 1$' out)" = 7905 ]
[ "$(tail -n 1 out)" = "saved 15,810 disks" ]
"$PROGRAM" from_copies.img list | cmp wanted -
sed 's/ .*//; s/^/get /' wanted | "$PROGRAM" from_copies.img run - | sed 's/^found //' | cmp wanted -

# One commit takes every disk off its page, and then loses an entry. They're all kept, apart from
# one whose room a later disk has taken.
{ echo begin; sed 's/ .*//; s/^/remove /' wanted; echo commit; echo put Z z; } > script
"$PROGRAM" emptied.img run script > log
exits_with 0 emptied.img scratch "$(head -n 1 log | cut -d ' ' -f 4)"
exits_with 3 emptied.img salvage refilled.img
[ "$(tail -n 1 out)" = "saved 15,810 disks" ]
"$PROGRAM" refilled.img list > listed
[ "$(comm -13 wanted listed)" = "Z z" ]
