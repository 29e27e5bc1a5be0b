# What the scripts on the largest disk share. It has no #!, so it isn't run as a test.

# exits_with CODE ARGUMENTS... runs $PROGRAM, and leaves what it printed in `out` and `errors`.
exits_with() {
  wanted=$1
  shift
  status=0
  "$PROGRAM" "$@" > out 2> errors || status=$?
  [ "$status" = "$wanted" ]
}

# long_lines COUNT prints that many disks. Two of them fill a page to its last byte.
long_lines() {
  seq 100000 $((99999 + $1)) | awk '{ printf "D%s %0230d\n", $1, $1 }'
}

# can_get_all IMAGE FILE checks that `get` finds each disk that's listed in the file.
can_get_all() {
  sed 's/ .*//; s/^/get /' "$2" | "$PROGRAM" "$1" run - | sed 's/^found //' | cmp "$2" -
}

# homes_of IMAGE prints the place of each home. On the map that `inspect` draws, a row is a sector,
# a column is a track, and a home is a dot or a star.
homes_of() {
  "$PROGRAM" "$1" inspect | awk '$1 ~ /^[0-9]+$/ {
    for (track = 0; track < length($2); track++)
      if (substr($2, track + 1, 1) ~ /[.*]/) print track ":" $1
  }'
}

# make_full IMAGE fills all 16,065 pages of the largest disk, and lists its disks in `expected`.
# Many of them are a long way from the page that their label hashes to.
make_full() {
  "$PROGRAM" "$1" format --tracks 255 --sectors 64 --spares 1 > /dev/null
  long_lines 32130 > expected
  awk 'NR % 90 == 1 { print "begin" } { print "put " $0 } NR % 90 == 0 { print "commit" }' expected > script
  "$PROGRAM" "$1" run script > /dev/null
  exits_with 1 "$1" put A b
}

# make_full_in_one_commit IMAGE does the same with just over half of that disk as spares, so that one
# commit can fill all 7,905 pages. After the sweep, each page is in its home and in a spare.
make_full_in_one_commit() {
  "$PROGRAM" "$1" format --tracks 255 --sectors 64 --spares 33 > /dev/null
  long_lines 15810 > expected
  { echo begin; sed 's/^/put /' expected; echo commit; } | "$PROGRAM" "$1" run - > /dev/null
  "$PROGRAM" "$1" sweep > /dev/null
}
