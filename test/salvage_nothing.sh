#!/bin/sh
# Loses all 16,320 sectors of the largest disk, by cutting its file short and by scratching them.
set -eu
. "$(dirname "$0")/helpers.sh"

make_full full.img
head -c 512 full.img > short.img
exits_with 3 short.img salvage empty.img
[ "$(grep -c '^bad' out)" = 16320 ]

exits_with 0 full.img scratch $(for track in $(seq 0 254); do seq -f "$track:%g" 0 63; done)
[ "$(cat out)" = "scratched 16,320 sectors" ]
exits_with 3 full.img check
[ "$(grep -c '^bad' out)" = 16320 ]
[ "$(tail -n 1 out)" = "found 0 disks" ]
