# Notes

## Open questions about the spec
The spec is a short brief, so these are decisions that the owner may want to change.
- **Should a writer free unreadable spares if its warning couldn't be written?** It does, since a
  command goes on just as it would have. So with standard error full or closed, the only warning of
  a dropped commit is lost. Leaving those spares wiped would have the next command warn again, and
  keep recovery slow until a writer's warning got out.
- **Should a damaged disk be salvaged?** There's no repair command. A hole in the journal stops every
  command, and a bad home stops those that need its page.

## Rules that must always hold
1. A commit that was reported is never lost, wherever the power fails.
2. A commit is there whole or not at all, and a torn one never comes back, even if the power fails
   again while its spare is being freed.
3. Each journal write takes the free spare that the head can reach soonest.
4. A spare is reused only when recovery no longer needs it.
5. A stale sector from an earlier commit is never replayed over a newer page.
6. A damaged sector is never passed off as part of the catalog.
7. Nothing is written until the last record is safely on the disk, and saving it again changes none
   of its bytes.
8. A `put` that has a label and exits with 0 has stored exactly the words that it was given.
9. A commit that's dropped for an unreadable spare is never dropped without the warning.

## Other rules
- Every command starts by recovering, with the head on track 0 at time 0. No simulated time passes
  between commands, so only `idle`, `sweep` or running out of spares carries pages home.
- Only pages that are away are kept in memory. Reading any other moves the head.
- If two spares are equally soon, the one on the lower track is taken.
- A sweep starts at whichever end of its tracks is nearer the head.
- If idle time ends first, the sweep stops before a write that would run over, and the next one
  carries what's left.
- If the spares run out, the commit sweeps first, and that counts as part of its time.
- Checkpoints take serials too, so the numbers of commits have gaps.
- One commit can change as many pages as there are spares, less two.
- A disk has at most 255 tracks of 64 sectors, and at least 5 spares.
- A label is one printable word, and case matters. A description is one printable line. Together
  they have at most 476 bytes, so that they fit in a page.
- Putting the description that a disk already has writes no commit.
- `format` never replaces a file.
- A script with a mistake in it changes nothing. A refused commit stops a script, and the commits
  before it stand. A `get` of a missing label doesn't stop it.
- `run` writes out each step's line before it starts the next, so after a kill at most one commit is
  missing from its output. If it can't write, it stops, names the step and exits with 2. The other
  commands finish their work first, and exit with 101, or with 141 for a closed pipe.
- A script's idle time can add up to 10^15 ms, so that the drive's clock can't overflow.
- A report tries two fixed journals, at the disk's edge and in its middle. Each has as many sectors
  as the scattered one, and also takes whichever of them is reachable soonest, so only the placement
  differs.
- A report starts each of its disks with every page home.
- The warning about unreadable spares comes as soon as recovery accepts the disk. It counts them
  all, even those that held nothing.
- If any spare is unreadable, recovery reads every home too, in a second pass, and so is slower.
- `put`, `remove`, `sweep` and `run` then free the unreadable spares, straight after recovery and
  before any work of their own. They make three passes over them, with a sync after each:
  1. Each spare is read, and written back on the next turn with the byte for its kind cleared.
  2. Each is filled with zeros.
  3. Each is marked unused.

  A pass starts at whichever end of its tracks is nearer the head, or the lower in a tie, and on
  each track takes the spares as they come around. These reads and writes move the head and the
  clock like any others, and the command's own work starts from there. They aren't part of a
  commit's or a sweep's time, and don't count toward `--cut-power-after`. Syncing, and saving the
  last record again, take no time.
- A command whose write or sync fails exits with 2, and its commit may still count. Until a writer
  has opened the disk, that commit may show in `get` or `list` and then be gone. If it goes just as
  a writer is opening the disk, that command changes nothing, exits with 2 and says to try again.
- Runs on one image take turns, apart from those that only read it. A script keeps its turn while
  it waits for its output to be read.
- The computer's own disk is trusted not to change, in a power cut, bytes that a write left the same,
  and not to put a sector that was synced back to what it held before. If it does that to a home,
  the old page is served with no error.
