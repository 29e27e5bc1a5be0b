# floppy

`floppy` keeps a hobbyist's catalog of disks, with a label and a description for each. It stores the
catalog on a simulated floppy, and tries out a quick way to save changes there. Traveling to a
journal track takes longer than the write itself, so it writes each change wherever the drive's head
is, and tidies up later.

In this file, a *disk* is always an item in the catalog. The *floppy* is what the catalog is stored
on, and its *image* is the file that holds it. The program's own messages use "disk" for both, so
"found 17 disks" counts items, and "the disk is damaged" is about the floppy.

## Keeping a catalog
Build the program with `stet build -o floppy`. Then make an image, add two disks, change one, and
read them back:

    $ ./floppy disks.img format
    formatted 1,200 pages and 240 spares
    $ ./floppy disks.img put GAME-01 Elite
    commit 1: wrote 66:6 in 22.2 ms
    $ ./floppy disks.img put BOOT DOS 5.0 boot disk
    commit 2: wrote 71:17 in 33.3 ms
    $ ./floppy disks.img put GAME-01 Elite, with the manual
    commit 3: wrote 77:5 in 44.4 ms
    $ ./floppy disks.img get GAME-01
    GAME-01 Elite, with the manual
    $ ./floppy disks.img list
    BOOT DOS 5.0 boot disk
    GAME-01 Elite, with the manual

Once `put` has printed its line, the change is safely stored. The line says where on the floppy it
went, as `track:sector`, and how long that took. All times are simulated.

**Run `check` now and then,** since the other commands may not notice damage. If it finds any, see
"Rescuing a damaged floppy" before you write any more.

    $ ./floppy disks.img check
    found 2 disks

## How the catalog is stored
- A *page* is a piece of the catalog that fits in one sector, and holds a few disks.
- A *home* is the sector where a page belongs. Each page has its own.
- A *spare* is one of the few sectors on each track that aren't homes. Together, the spares hold the
  *journal* of recent changes.
- A *commit* changes one or more pages, all or nothing. It writes each new page, as an *entry*, to
  the free spare that the head can reach soonest. The page is then *away* from its home.
- A *sweep* copies the pages that are away to their homes. That happens in idle time, when you ask
  for it, or when the spares run out.
- A *checkpoint* ends a sweep. It's a note in a spare that every earlier commit is home, so the
  other spares are free again.
- A *record* is a commit or a checkpoint. Records are numbered in one rising series, so the
  numbers of commits have gaps. A record's number is its *serial*, and each commit links to the
  record before it.
- *Recovery* is how a command finds the journal when it starts. It reads every spare, and follows
  the links from the newest whole record back to a checkpoint. Those records are the *chain*.
- A write that a power cut interrupts is *torn*, and so is its commit, which recovery drops.

## Commands
Each command is written `floppy IMAGE COMMAND`.

| Command | What it does |
|-|-|
| `format` | Makes a new image. `format --help` lists the options for the floppy's size and timing |
| `put LABEL DESCRIPTION...` | Adds a disk, or changes its description |
| `remove LABEL` | Takes a disk out |
| `get LABEL`, `list` | Prints one disk, or all of them |
| `sweep` | Carries every page home, and frees the spares |
| `inspect` | Shows the chain that recovery finds, and a map of the floppy |
| `run SCRIPT` | Carries out a script, or standard input for `-` |
| `report SCRIPT` | Times a script on copies of the catalog, and leaves the image alone |
| `scratch TRACK:SECTOR...` | Fills those sectors with zeros, to rehearse damage |
| `check` | Reads every sector, and says which are bad, what's lost and how many disks are left |
| `salvage NEW` | Does the same, and saves those disks in a new image |

`put`, `remove`, `sweep` and `run` are the *writers*.

Every word after `put`'s label is part of the description, even `--` or `-h`, and they're joined by
single spaces. For a label that looks like an option, write `put -- -A text`.

A script has a line for each `put`, `remove`, `get` or `idle MILLISECONDS`, as examples/evening.txt
shows. Changes between `begin` and `commit` are one commit, and any other change is its own. A line
that starts with `#` is a comment. A line ends at a line feed, a carriage return, or a carriage
return and a line feed together, in any mix. One byte order mark at the very start is skipped.

The exit code is 1 if a label is missing or there's no room, 2 for a bad argument, script or file, 3
for a damaged floppy, and 4 after `--cut-power-after` has cut the power. NOTES.md says what happens
if a write fails or output is lost.

## Comparing with a fixed journal
`report` times a script with the spares scattered, and with a journal in each of two fixed places:

    $ ./floppy timed.img format
    formatted 1,200 pages and 240 spares
    $ ./floppy timed.img report examples/evening.txt
                           scattered  fixed at edge  fixed mid-disk
    commits                       18             18              18
    journal write, mean      35.2 ms       159.9 ms         93.2 ms
    journal write, worst    155.6 ms       211.1 ms        111.1 ms
    whole commit, mean      286.4 ms       444.4 ms        325.9 ms
    whole commit, worst     988.9 ms       833.3 ms        977.8 ms
    forced sweeps                  0              0               0
    all waiting            5899.5 ms      8277.3 ms       6432.9 ms
    sweeping while idle    2555.5 ms      3900.0 ms       3344.4 ms
    recovery              16822.1 ms      3066.6 ms       3211.1 ms

A whole commit includes reading its pages, and any sweep that it was forced to do. Scattering wins
on small commits. It can lose on large ones, which a fixed journal writes to neighboring sectors,
and recovery pays for it by visiting every track.

## Cutting the power
This script makes one commit, and then a second that has two entries. The power fails after two
writes, in the middle of the third:

    $ ./floppy cut.img format --tracks 4 --sectors 6 --spares 2
    formatted 16 pages and 8 spares
    $ printf 'put BOOT DOS 5.0\nbegin\nput MONKEY-1 Disk 1\nput MONKEY-2 Disk 2\ncommit\n' > set.txt
    $ ./floppy cut.img run set.txt --cut-power-after 2
    commit 1: wrote 1:4 in 22.2 ms
    floppy: the drive lost power during a write
    $ ./floppy cut.img inspect
    floppy: 1 spare can't be read, so the latest changes may be missing
    recovery took 600.0 ms
    commit 2 was cut short, and doesn't count
    commit 1 at 1:4 has page 5, and links to 0
    checkpoint 0 at 0:0
    pages away: 1, free spares: 6 of 8

    track 0
        0 C..o
        1 .o..
        2 .*o.
        3 o..o
        4 .#..
        5 ..!.
    . home   * home of a page that's away   o free   # entry   C checkpoint   ! unreadable
    $ ./floppy cut.img list
    floppy: 1 spare can't be read, so the latest changes may be missing
    BOOT DOS 5.0

The commit that was reported is there, and no part of the torn one is. The line about the spare is
*the warning*. Each command but `scratch` that accepts a floppy with unreadable spares gives it on
standard error, before it changes anything. A writer then makes those spares free again, so the
warning isn't repeated.

## Rescuing a damaged floppy
If a command says that the floppy is damaged, or `check` finds a bad sector, do this:

1. **Stop writing to the image, and salvage it first.** A free spare often still has an *old copy*
   of a page, which can stand in for a bad home. Writers carry on after a home goes bad, and they
   use up its old copy as they reuse the spares.
2. Run `salvage NEW`. It says what's lost, and saves the rest in a new, healthy image with the same
   shape and timing. Like `check`, it never changes the damaged one.
3. If it exits with 3 or gives the warning, go through the new image's `list`, and put right what's
   wrong. If it exits with 0 and gives no warning, the new image has exactly the catalog that you
   last committed, apart from the first two cases under "Limits".
4. Use the new image from then on.

`check` and `salvage` only exit with 3 if a page or a record is lost, even a page that's then taken
from an old copy. The new image may then lack disks, or have an older description, a disk that you
had removed, or part of a commit. But every description in it is one that you committed for that
label, and a torn commit never comes back.

### An example
This rehearsal damages one home and one commit. The 27 lines that the script prints are thrown away.

    $ ./floppy worn.img format
    formatted 1,200 pages and 240 spares
    $ ./floppy worn.img run examples/evening.txt > /dev/null
    $ ./floppy worn.img scratch 17:16 69:3
    scratched 2 sectors
    $ ./floppy worn.img list
    floppy: the disk is damaged: the journal's record 22 can't be read
    $ ./floppy worn.img salvage rescued.img
    floppy: 1 spare can't be read, so the latest changes may be missing
    bad home at 17:16, so page 269 is taken from old commit 8
    bad spare at 69:3
    record 22 is lost, so changes up to it may be missing
    saved 17 disks

GAME-05 was on the lost page, and its old copy is still right. But the lost record had changed
GAME-04's description, so that has to be put in again:

    $ ./floppy rescued.img get GAME-05
    GAME-05 SimCity
    $ ./floppy rescued.img get GAME-04
    GAME-04 Prince of Persia
    $ ./floppy rescued.img put GAME-04 Prince of Persia, bad sector in level 8
    commit 1: wrote 69:3 in 33.3 ms
    $ ./floppy rescued.img check
    found 17 disks

### How a rescue decides
- **Bad sectors.** A sector is bad if it's torn or damaged, if your computer can't read it, or if
  it's wholly or partly missing from a file that's cut short. Only `check` and `salvage` carry on in
  the last two cases, where the other commands exit with 2.
- **Homes that are out of date.** A home is *out of date* if a readable spare has a newer version of
  its page, from a whole commit that's older than the newest readable checkpoint. Every command
  treats such a home like a scratched one.
- **Commits that count.** Only records newer than every readable checkpoint matter, or all of them
  if none is readable. Such a commit counts if it's whole, if any readable entry links to it, or if
  a home has its serial. Its readable entries are used even if others are gone.
- **Lost records.** A record that matters is lost if a link or a home names it and it isn't whole.
  Only the newest of those gets a line, and nothing can tell what it held.
- **Pages.** Each page is taken in its newest version, from its home or from a commit that counts. A
  page with neither is lost.
- **Old copies.** A lost page is taken from its old copy with the highest serial, in any readable
  spare, however old. That may not be the latest, and it lacks any disk that came to the page later.
  The copy's commit has to be whole, or have a link or a home that names it. Any other may have been
  torn, so it's passed over, even though a text search of the image finds it.
- **A label on two pages** has its description from the newer. A copy is as new as its serial.
- **Displaced disks.** Each readable entry of a commit that counts but isn't whole is compared with
  its page's previous readable version, from the home or a commit that counts. A disk that's in that
  version and not in the entry is *displaced*. It may have been moving to a page whose entry is
  lost, and nothing can tell that from a removal. So if its label wouldn't otherwise be saved, it's
  kept on that page with that description, as long as there's still room. Labels go in order, and
  each tries its newest description first.

## Limits
- **A last commit that goes bad is dropped, even though it was reported,** because it looks just
  like a torn one. The same goes for any number of commits at the end, if every sector of the later
  ones goes bad too. If one of their pages has already gone home, the floppy is reported as damaged
  instead. Otherwise the only sign is the warning. Once a writer has given it, the commit has left
  no trace, and `salvage` can't warn of it again.
- **A home that's put back to older bytes goes unnoticed,** unless the spares show that it's out of
  date. Its old page is then served and salvaged without a word. It can also make `list` show a
  label twice, if that disk had since moved to another page. Spares are reused, so a home that's
  noticed today may not be after more commits.
- **A rescue needs the header,** which is the image's first 512 bytes. If it's incomplete or
  unreadable, or the 44 bytes that it uses are damaged, every command exits with 2. They also refuse
  a file that's too long.
- **A long `run` can't be piped into commands on its own image.** Commands on one image take turns,
  apart from those that only read it, and a script keeps its turn while it waits for its output to
  be read. So each would wait for the other forever. Send the output to a file first.
- **Readers that overlap can keep a writer waiting** for as long as they go on.

## How the code works
- **The drive** (src/drive.stet) counts whole microseconds. A move takes a step for each track and
  one settling time, and then the head waits for its sector to come around.
- **The pager** (src/pager.stet) reads pages, commits and sweeps. Each entry has a checksum, its
  commit's serial and size, and the link (src/sector.stet). A sweep writes pages home in one pass,
  and then puts its checkpoint in the soonest spare, so nothing at a fixed place says where the
  journal is.
- **Recovery** (src/mount.stet, src/recovery.stet) finds the chain, and any record that isn't on it
  is *stale*. Stale commits still say how new each home has to be (src/swept.stet), which takes no
  extra reads.
- **A writer** then frees each torn spare in three writes (src/pager_opening.stet), so that no other
  torn write can complete it. It clears one byte that every record needs, wipes the rest, and marks
  the spare unused.
- **The catalog** (src/catalog.stet) is a hash table with a bucket in each page.
- **Checking and salvaging** do no recovery. They read every sector (src/survey.stet), judge each
  commit by itself (src/remains.stet), and mend the hash table without moving any disk to another
  page, so that a full catalog always fits (src/rebuild.stet).

`stet prove` checks the proofs, and `stet test --scripts` runs the tests. The tests of whole
commands are in src/commands/, and the scripts in test/ run the built program.

## What's proved
The proofs are about what one run does with the sectors that it reads. They don't say that recovery
or a commit ever succeeds, or what a crash leaves for the next run. That's only tested, and so are
every command's wording and exit code.

These hold for the pager, where a spare is *held* while it's kept for recovery. `scratch`, `check`
and `salvage` don't use the pager, so `scratch` will write over a spare that's held.

- **The soonest spare.** Each journal write takes a free spare that no other free spare could be
  reached before, under the timing model. Each timed read and write ends with the first pass of its
  sector that the head could catch. A sweep ends within its idle time.
- **Reusing a spare.** Nothing writes over a spare that's held. The held spares are those of the
  chain, and those that a commit or a checkpoint has written since. Only a checkpoint frees them,
  when no page is away, with a sync before it and after it. Opening the floppy, and each commit or
  sweep that succeeds, leaves a spare free for the next checkpoint.
- **Going home.** A page stays away until that very version has been written home, or a newer one
  replaces it. A sweep with no time limit carries every page home, and leaves at most one spare
  held.
- **Recovery** reads every spare. If it accepts the floppy, the chain is unbroken, and runs from the
  newest record (or the one before, if that was cut short) to a checkpoint. Each record there is
  whole, and is made of just the sectors with its serial. The pages that start out away are the
  chain's, each in its newest version.
- **The warning.** Recovery logs one line if it accepts a floppy with unreadable spares, and
  otherwise none.
- **Stale pages.** A page that's away is served in its newest version in the journal, and only that
  version is written to its home. Any other page is served from its own home, and only if the sector
  decodes, has the page's number, is no newer than the chain, and isn't out of date by the spares
  that recovery read. If any spare is unreadable, recovery first checks that no readable home is
  newer than the chain. That the pager never takes a home back to an older version, from one run to
  the next, is only tested.
- **A commit** writes one entry for each of its pages, with a serial past all that recovery found,
  and a link to the record before. It only returns after a sync has followed its last write.
- **Failures.** The pager never passes over a write or a sync that failed, even as it opens, and
  nothing hides a failed sync by trying again. Such a failure stops a `put`, `remove`, `sweep` or
  script. A script writes output after each step, before it starts the next. Recovery fails if
  the computer can't read a sector that it asks for, and a change to the catalog that meets such an
  error commits nothing.
- **Opening.** A pager that was opened to read never writes. One that's opened to write first saves
  the last record again, checks that it's still what recovery read, and doesn't open otherwise. It
  then makes the three writes to each unreadable spare, with a sync after each of these steps.
  However one of those writes is torn, the spare is either unchanged or part of no record.

These hold for the image:

- **The file.** Each write and sync that succeeds has reached the file, with or without
  `--cut-power-after`. Saving a sector again writes just the bytes that were read from that place.
  No two pages or spares share a place. Creating and locking the file, and its header, are only
  tested.
- **Sectors.** Every kind decodes to what was encoded, and no bytes can crash that decoder. That the
  checksum notices damage is only tested.

These hold for `scratch`, `check` and `salvage`:

- **Scratching** does no recovery, and writes nothing until all its places have been accepted. It
  writes only to those sectors, fills each with zeros, and syncs. It writes nothing after a read has
  failed. Turning a place into a sector is only tested.
- **Checking and salvaging** never open the image to write. `salvage` writes only by saving a new
  file, and prints nothing on standard output until that has succeeded. Reading the floppy logs one
  line if it finds a bad spare, and otherwise none. An error in reading a sector doesn't stop them.
- **Which pages are left.** Each page is taken in its newest version, from its home or a commit that
  counts. Unless a record is lost, that commit is whole. No home that's out of date is used. The
  lost record is the newest that the rules under "How a rescue decides" give.
- **Old copies.** Only a page that would be lost gets one. It gets the newest from a commit that's
  whole or that a link or a home names, if there is one. Any lost record or page counts as a loss,
  even if the page has a copy, and nothing else does.
- **Mending the catalog.** Of the disks that are found on those pages and copies, each label keeps
  its description from the newest page. It stays on that page, and a search for the label goes that
  far.
- **Displaced disks.** They're only looked for if a record is lost, and only in a home or a commit
  that counts. Keeping them changes none of the disks that were found. Which of them are kept, and
  that they fit, is only tested.

The last four are proved one step at a time, so **that the new image really has those disks is only
tested.** The proofs leave out telling good sectors from bad, reading the disks off a page, handing
them from step to step, and what's written in the new image.

## What's only tested
- **Crashes.** Reported commits are never lost, others are whole or absent, a torn one never comes
  back, and recovery accepts whatever a crash leaves. On many shapes of floppy, the pager runs
  beside a plain list of pages through kills, failed writes and syncs, and power cuts, even as it
  opens. A torn write may keep the front, back, middle or ends of its sector, and what a failed sync
  left in memory may be dropped at any read. The real commands are tried with a kill, a power loss
  and failing file operations, and two at a time.
- **Damage.** One damaged sector is reported or does no harm, unless it's in the last commit. No
  crash makes a home look out of date, and one that is acts just like a scratched one. A sector
  that's missing or gives an I/O error is rescued just like a scratched one.
- **Timing.** The head and the clock are right through a whole run, and so is the way that ties are
  broken. A slow model with its own head and clock follows the pager on many shapes of floppy, with
  each kind of journal.
- **Salvage.** It hides no loss, saves only descriptions that were committed, and brings back no
  torn commit. Old copies cost no label, and one lost entry of an edit costs no earlier disk while
  its page has room. The saved disks fit, are listed once and can be found. On many shapes of
  floppy, catalogs go through crashes and then damage, and what's saved is compared with what was
  committed and with a slow model of the rules, with and without old copies. The real `salvage` is
  tried with a kill, a power loss and failing file operations, beside other commands, and on the
  largest floppy with every page full.
- **The rest.** Only tests show that `put` stores exactly the words that it's given. The same goes
  for the catalog, scripts (even that a refused commit stops one), formatting, the order of a sweep,
  and the report.

## What's checked as it runs
Indexes and sums that aren't proved to fit, such as the drive's clock, stop the program if they
don't. So would a layout with the wrong number of spares.
