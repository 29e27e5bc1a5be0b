#!/bin/sh
# Salvages the largest disk with every page full, and then again once it has lost a track.
set -eu
. "$(dirname "$0")/helpers.sh"

make_full full.img
exits_with 0 full.img salvage copy.img
[ "$(cat out errors)" = "saved 32,130 disks" ]
"$PROGRAM" copy.img list | cmp expected -

# The first track has the checkpoint and 63 homes.
exits_with 0 copy.img scratch $(seq -f 0:%g 0 63)
exits_with 3 copy.img salvage rescued.img
[ "$(grep -c 'is lost' out)" = 64 ]
[ "$(tail -n 1 out)" = "saved 32,004 disks" ]
"$PROGRAM" rescued.img list > listed
[ "$(comm -12 expected listed | wc -l)" = 32004 ]
can_get_all rescued.img listed
