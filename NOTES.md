# Notes

## Open questions about the spec
None.

## Rules that must always hold
1. A commit that was reported is never lost, wherever the power fails.
2. A commit is there whole or not at all, and a torn one never comes back, even if the power fails
   again while its spare is being freed or scratched. Only `salvage` may save part of a commit, and
   only of one that was once whole.
3. Each journal write takes the free spare that the head can reach soonest.
4. A spare is reused only when recovery no longer needs it.
5. A stale sector from an earlier commit is never replayed over a newer page.
6. A damaged sector is never passed off as part of the catalog.
7. Nothing is written until the last record is safely on the disk, and saving it again changes none
   of its bytes. `scratch` is damage, so it writes at once, even over what recovery needs.
8. A `put` that has a label and exits with 0 has stored exactly the words that it was given.
9. A commit that's dropped for an unreadable spare is never dropped without the warning.
10. Salvage never hides a loss. Unless it exits with 3 or gives the warning, the new image has
    exactly the catalog that was last committed, apart from a home that went back unnoticed.
11. Every description in the new image is one that was committed for that label.
12. `check` and `salvage` never change the image that they read.
13. `salvage` never replaces a file, or leaves part of one under the new image's name.
14. An old copy only ever stands in for a page that would otherwise be lost.
15. Every label that `salvage` would save without old copies is still saved, and is listed once.
16. An old copy never changes the exit code of `check` or `salvage`. Its page is still a loss.
17. No power cut, kill or failed write makes a home look out of date, and looking for one changes no
    simulated time on a healthy disk.
18. A sector is never written over because the computer couldn't read it.
19. An old copy is never taken from a commit that may have been torn, even if it really wasn't.

## Other rules
- Every command but `format`, `scratch`, `check` and `salvage` starts by recovering, with the head
  on track 0 at time 0. No simulated time passes between commands, so only `idle`, `sweep` or
  running out of spares carries pages home.
- Only pages that are away are kept in memory. Reading any other moves the head.
- If two spares are equally soon, the one on the lower track is taken.
- A sweep starts at whichever end of its tracks is nearer the head.
- If idle time ends first, the sweep stops before a write that would run over, and the next one
  carries what's left.
- If the spares run out, the commit sweeps first, and that counts as part of its time.
- Checkpoints take serials too, so the numbers of commits have gaps.
- One commit can change as many pages as there are spares, less two.
- A disk has at most 255 tracks of 64 sectors, and at least 5 spares.
- Only the header's first 44 bytes are used and checked, so a change to the rest isn't damage.
- A label is one printable word, and case matters. A description is one printable line. Together
  they have at most 476 bytes, so that they fit in a page.
- Putting the description that a disk already has writes no commit.
- `format` never replaces a file.
- A script with a mistake in it changes nothing. A refused commit stops a script, and the commits
  before it stand. A `get` of a missing label doesn't stop it.
- `run` writes out each step's line before it starts the next, so after a kill at most one commit is
  missing from its output. If it can't write, it stops, names the step and exits with 2. The other
  commands finish their work first, and exit with 101, or with 141 for a closed pipe. If `check` or
  `salvage` found a loss, it exits with 3 in place of 101.
- A script's idle time can add up to 10^15 ms, so that the drive's clock can't overflow.
- A report tries two fixed journals, at the disk's edge and in its middle. Each has as many sectors
  as the scattered one, and also takes whichever of them is reachable soonest, so only the placement
  differs.
- A report starts each of its disks with every page home.
- The warning about unreadable spares comes as soon as recovery accepts the disk. It counts them
  all, even those that held nothing. `check` and `salvage` give it on any disk with a bad spare, as
  soon as they've read it, so it comes even if the new image then can't be saved.
- Once a writer has warned of a bad last commit and dropped it, the loss isn't remembered. Rule 10
  then goes by the catalog as that writer left it.
- A warning that can't be written changes nothing else, so a writer still frees the spares.
- If any spare is unreadable, recovery reads every home too, in a second pass, and so is slower.
- `put`, `remove`, `sweep` and `run` then free the unreadable spares, straight after recovery and
  before any work of their own. They make three passes over them, with a sync after each:
  1. Each spare is read, and written back on the next turn with the byte for its kind cleared.
  2. Each is filled with zeros.
  3. Each is marked unused.

  A pass starts at whichever end of its tracks is nearer the head, or the lower in a tie, and on
  each track takes the spares as they come around. These reads and writes move the head and the
  clock like any others, and the command's own work starts from there. They aren't part of a
  commit's or a sweep's time, and don't count toward `--cut-power-after`. Syncing, and saving the
  last record again, take no time.
- A command whose write or sync fails exits with 2, and its commit may still count. Until a writer
  has opened the disk, that commit may show in `get` or `list` and then be gone. If it goes just as
  a writer is opening the disk, that command changes nothing, exits with 2 and says to try again.
- A place for `scratch` is two numbers in decimal digits, with no sign, so `03:1` is `3:1`.
- `scratch` clears each sector's byte for its kind, syncs, fills each with zeros, and syncs again.
  If it's stopped or a write fails, only some of its sectors may have been damaged.
- To `check` and `salvage`, a sector with a good checksum is still bad if this program couldn't have
  written it there: it's of the wrong kind, has the wrong page or one that isn't part of a catalog,
  or disagrees with another sector about their record.
- A checkpoint is a record, and a new disk's homes name checkpoint 0. So with no readable
  checkpoint, a record is usually reported as lost even if every disk is found.
- `check` and `salvage` try each sector once, and any error in reading it makes it bad. Their output
  doesn't say why a sector is bad.
- A page that would be lost is taken from its old copy with the highest serial, and its line gives
  that serial, even if the copy has no disks. For a label that's on two pages, a copy is as new as
  its serial. A spare that's reported as bad gives no copy.
- Disks that part of a commit took off a page are kept after any old copies have been taken. If that
  would crowd out one that's kept without old copies, rule 15 comes first: all those that are kept
  without them go in, and then the rest in order of label.
- `salvage` leaves each disk on the page where it was found, and a lost page with no old copy is
  empty. The new image's serials start again from 0.
- `salvage` saves as `format` does, by renaming a hidden file beside the new image. A kill or a
  power cut may leave that hidden file. If just the last sync of the folder fails, it exits with 2,
  and the whole image may be there.
- Runs on one image take turns, apart from those that only read it. A script keeps its turn while
  it waits for its output to be read.
- The computer's own disk is trusted not to change, in a power cut, bytes that a write left the
  same, and not to put a sector that was synced back to what it held before. README.md says when
  that's noticed of a home.
- Within one run, a home that's out of date stays so, even if the spare that showed it is reused. A
  home is also refused if it's older than what that run has swept there.
