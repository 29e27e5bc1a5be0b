#!/bin/sh
# Scratches every home of a full disk, so that the whole catalog comes from old copies.
set -eu
. "$(dirname "$0")/helpers.sh"

make_full_in_one_commit worn.img
exits_with 0 worn.img scratch $(homes_of worn.img)
exits_with 3 worn.img salvage rescued.img
[ "$(grep -c 'is taken from old commit 1$' out)" = 7905 ]
[ "$(tail -n 1 out)" = "saved 15,810 disks" ]
"$PROGRAM" rescued.img list | cmp expected -
can_get_all rescued.img expected
