#!/bin/sh
# Checks that a warning that can't be written changes nothing else that a command does.
set -eu

"$PROGRAM" torn.img format --tracks 4 > /dev/null
"$PROGRAM" torn.img put A Elite > /dev/null
echo "put B Zork" | "$PROGRAM" torn.img run - --cut-power-after 0 2> /dev/null || [ $? = 4 ]

put() {
  cp torn.img "$1.img"
  "$PROGRAM" "$1.img" put C Myst > "$1.out"
}

put heard 2> errors
[ "$(cat errors)" = "floppy: 1 spare can't be read, so the latest changes may be missing" ]

put full 2> /dev/full
put closed 2>&-

# This leaves 4 as a pipe that nobody reads.
mkfifo pipe
exec 3<> pipe 4> pipe 3<&-
put broken 2>&4

for name in full closed broken; do
  cmp heard.out "$name.out"
  cmp heard.img "$name.img"
done
