#!/bin/sh
# Has one commit take every disk of a full catalog off its page, and then lose an entry. The disks
# are all kept, apart from one whose room a later disk has taken.
set -eu
. "$(dirname "$0")/helpers.sh"

make_full_in_one_commit worn.img
{ echo begin; sed 's/ .*//; s/^/remove /' expected; echo commit; echo put Z z; } > script
"$PROGRAM" worn.img run script > log

# The log begins "commit 3: wrote PLACE".
exits_with 0 worn.img scratch "$(head -n 1 log | cut -d ' ' -f 4)"
exits_with 3 worn.img salvage rescued.img
[ "$(tail -n 1 out)" = "saved 15,810 disks" ]
"$PROGRAM" rescued.img list > listed
[ "$(comm -13 expected listed)" = "Z z" ]
