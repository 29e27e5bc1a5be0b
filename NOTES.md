# Notes

## Open questions about the spec
None.

## Rules that must always hold
The terms are those of README.md.

1. A commit that was reported is never lost, wherever the power fails.
2. A commit is there whole or not at all. Only `salvage` may save part of one, and only of one that
   was once whole. A torn commit never comes back, even if the power fails again while its spare is
   being freed or scratched, and one that may have been torn never gives an old copy.
3. Each journal write takes the free spare that the head can reach soonest.
4. A spare is reused only when recovery no longer needs it.
5. A stale sector from an earlier commit is never replayed over a newer page.
6. A damaged sector is never passed off as part of the catalog.
7. Nothing is written until the last record is safely on the floppy, and saving it again changes
   none of its bytes. `scratch` is damage, so it writes at once, even over what recovery needs.
8. A sector is never written over because the computer couldn't read it.
9. No power cut, kill or failed write makes a home look out of date.
10. A `put` that has a label and exits with 0 has stored exactly the words that it was given.
11. No loss is hidden. A commit is never dropped for an unreadable spare without the warning. Unless
    `salvage` exits with 3 or gives the warning, the new image has exactly the catalog that was last
    committed, or that a writer left after it gave the warning. The one exception is a home that
    went back unnoticed.
12. Every description in the new image is one that was committed for that label.
13. `check` and `salvage` never change the image that they read. `format` and `salvage` never
    replace a file, or leave part of one under the new image's name.
14. An old copy only stands in for a page that would otherwise be lost, and that page is still a
    loss. So it never changes an exit code. Every label that would be saved without old copies is
    still saved, and is listed once.

## Other rules
### The catalog and scripts
- A label is one printable word, and case matters. A description is one printable line. Together
  they have at most 476 bytes, so that they fit in a page.
- Putting the description that a disk already has writes no commit.
- A floppy has at most 255 tracks of 64 sectors, and at least 5 spares.
- One commit can change as many pages as there are spares, less two.
- A script with a mistake in it changes nothing. A refused commit stops a script, and the commits
  before it stand. A `get` of a missing label doesn't stop it.
- A script's idle time can add up to 10^15 ms, so that the drive's clock can't overflow.

### Timing
- Every command but `format`, `scratch`, `check` and `salvage` starts by recovering, with the head
  on track 0 at time 0. No simulated time passes between commands.
- Only pages that are away are kept in memory. Reading any other moves the head.
- If two spares are equally soon, the one on the lower track is taken.
- A sweep starts at whichever end of its tracks is nearer the head.
- If idle time ends first, the sweep stops before a write that would run over, and the next one
  carries what's left.
- Each of a report's fixed journals has as many sectors as the scattered one, and also takes
  whichever of them is reachable soonest, so only the placement differs. Each of its floppies starts
  with every page home.

### Unreadable spares
- The warning counts every unreadable spare, even one that held nothing, and its number has no
  comma. `check` and `salvage` give it as soon as they've read the floppy, so it comes even if the
  new image then can't be saved.
- If any spare is unreadable, recovery reads every home too, in a second pass, and so is slower.
- A writer frees the unreadable spares straight after recovery, before any work of its own. It makes
  three passes over them, with a sync after each:
  1. Each spare is read, and written back on the next turn with the byte for its kind cleared.
  2. Each is filled with zeros.
  3. Each is marked unused.

  A pass starts at whichever end of its tracks is nearer the head, or the lower in a tie, and on
  each track takes the spares as they come around. These reads and writes move the head and the
  clock like any others, and the command's own work starts from there. They aren't part of a
  commit's or a sweep's time, and don't count toward `--cut-power-after`. Syncing, and saving the
  last record again, take no time.

### When the computer fails
- A command whose write or sync fails exits with 2, and its commit may still count. Until a writer
  has opened the floppy, that commit may show in `get` or `list` and then be gone. If it goes just
  as a writer is opening the floppy, that command changes nothing, exits with 2 and says to try
  again.
- `run` writes out each step's line before it starts the next, so after a kill at most one commit is
  missing from its output. If it can't write, it stops, names the step and exits with 2. The other
  commands finish their work first, and exit with 101, or with 141 for a closed pipe. If `check` or
  `salvage` found a loss, it exits with 3 in place of 101.
- A warning that can't be written changes nothing else, so a writer still frees the spares.
- The computer's own storage is trusted not to change, in a power cut, bytes that a write left the
  same, and not to put a sector that was synced back to what it held before.
- Within one run, a home that's out of date stays so, even if the spare that showed it is reused. A
  home is also refused if it's older than what that run has swept there.

### Scratching and rescuing
- A place for `scratch` is two numbers in decimal digits, with no sign, so `03:1` is `3:1`.
- `scratch` clears each sector's byte for its kind, syncs, fills each with zeros, and syncs again.
  If it's stopped or a write fails, only some of its sectors may have been damaged.
- To `check` and `salvage`, a sector with a good checksum is still bad if this program couldn't have
  written it there: it's of the wrong kind, has the wrong page or one that isn't part of a catalog,
  or disagrees with another sector about their record. Such a spare gives no old copy.
- `check` and `salvage` try each sector once, and their output doesn't say why one is bad.
- A new floppy's homes name checkpoint 0. So with no readable checkpoint, a record is usually
  reported as lost even if every disk is found.
- An old copy is taken, and its line gives its serial, even if it has no disks.
- Displaced disks are kept after any old copies have been taken. If that would crowd out one that's
  kept without old copies, rule 14 comes first: all those that are kept without them go in, and then
  the rest in order of label.
- In the new image, a lost page with no old copy is empty, and serials start again from 0.
- `salvage` saves as `format` does, by renaming a hidden file beside the new image. A kill or a
  power cut may leave that hidden file. If just the last sync of the folder fails, it exits with 2,
  and the whole image may be there.
