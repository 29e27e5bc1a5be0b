# floppy

A catalog of disks, kept on a simulated floppy. Traveling to a journal track takes longer than the
write itself, so this pager has spare sectors on every track, and writes each commit to the ones
that are about to pass under the head. Idle time carries the pages home later, in one sweep.

## Try it
    stet build -o floppy
    ./floppy disks.img format
    ./floppy disks.img report examples/evening.txt

```
                       scattered  fixed at edge  fixed mid-disk
commits                       18             18              18
journal write, mean      35.2 ms       159.9 ms         93.2 ms
journal write, worst    155.6 ms       211.1 ms        111.1 ms
whole commit, mean      286.4 ms       444.4 ms        325.9 ms
whole commit, worst     988.9 ms       833.3 ms        977.8 ms
forced sweeps                  0              0               0
all waiting            5899.5 ms      8277.3 ms       6432.9 ms
sweeping while idle    2555.5 ms      3900.0 ms       3344.4 ms
recovery              16822.1 ms      3066.6 ms       3211.1 ms
```

All times are simulated. A whole commit includes reading its pages, and any sweep that it was forced
to do. Scattering wins on small commits. It can lose on large ones, which a fixed journal writes to
neighboring sectors, and recovery pays for it by visiting every track.

Now run that script for real, cut the power halfway through the boxed set, and see what recovery
finds:

    ./floppy disks.img run examples/evening.txt --cut-power-after 16
    ./floppy disks.img inspect
    ./floppy disks.img put GAME-07 Doom, shareware episode
    ./floppy disks.img list

## Commands
Each is written `floppy IMAGE COMMAND`. A place on the disk is printed as `track:sector`.

| Command | What it does |
|-|-|
| `format` | Makes a new image. `format --help` lists the options for the disk's size and timing |
| `put LABEL DESCRIPTION...` | Adds a disk, or changes its description |
| `remove LABEL` | Takes a disk out |
| `get LABEL`, `list` | Prints one disk, or all of them |
| `sweep` | Carries every page home, and frees the spares |
| `inspect` | Shows the commits that recovery finds, and a map of the disk |
| `run SCRIPT` | Carries out a script, or standard input for `-` |
| `report SCRIPT` | Times a script on copies of the catalog, and leaves the image alone |
| `scratch TRACK:SECTOR...` | Fills those sectors with zeros, to rehearse damage |
| `check` | Reads every sector, and says which are bad, what's lost and how many disks are left |
| `salvage NEW` | Does the same, and saves those disks in a new image |

Every word after `put`'s label is part of the description, even `--` or `-h`, and they're joined by
single spaces. For a label that looks like an option, write `put -- -A text`.

A script has a line for each `put`, `remove`, `get` or `idle MILLISECONDS`. Changes between `begin`
and `commit` are one commit, and any other change is its own. A line that starts with `#` is a
comment. A line ends at a line feed, a carriage return, or a carriage return and a line feed
together, in any mix. One byte order mark at the very start is skipped.

The exit code is 1 if a label is missing or there's no room, 2 for a bad argument, script or file, 3
for a damaged disk, and 4 after `--cut-power-after` has cut the power. `check` and `salvage` only
exit with 3 if a page or a record is lost, or a page is taken from an old copy. NOTES.md says what
happens if a write fails or output is lost.

## If the last commit goes bad
A bad sector in the last commit looks just like a power cut, so recovery drops that commit, even
though it was reported. The same goes for any number of commits at the end, if every sector of the
later ones goes bad too. If one of their pages has already gone home, the disk is reported as
damaged instead. Each command but `scratch` that accepts a disk with unreadable spares says so on
standard error, before it changes anything:

    floppy: 1 spare can't be read, so the latest changes may be missing

`put`, `remove`, `sweep` and `run` then make those spares free again, so the warning isn't repeated.

## If a home goes back to older bytes
A home is *out of date* if a readable spare has a newer version of its page, from a whole commit
that's older than the newest readable checkpoint. Every command treats such a home like a scratched
one. **Otherwise a home that's been put back goes unnoticed,** and its old page is served and
salvaged without a word. Spares are reused, so a home that's noticed today may not be after more
commits. If one is reported, salvage the disk before you write to it again.

## Rescuing a damaged disk
Start with a new catalog, and damage one home and one commit:

    $ ./floppy worn.img format
    $ ./floppy worn.img run examples/evening.txt
    $ ./floppy worn.img scratch 17:16 69:3
    scratched 2 sectors
    $ ./floppy worn.img list
    floppy: the disk is damaged: the journal's record 22 can't be read

`check` says what's lost. `salvage` says the same, and saves the rest in a new image with the same
shape and timing. Neither changes the damaged one, and here both exit with 3.

    $ ./floppy worn.img check
    floppy: 1 spare can't be read, so the latest changes may be missing
    bad home at 17:16, so page 269 is taken from old commit 8
    bad spare at 69:3
    record 22 is lost, so changes up to it may be missing
    found 17 disks
    $ ./floppy worn.img salvage rescued.img
    ...
    saved 17 disks

The new image is an ordinary healthy disk. Go through its `list`, and put right what's wrong. Here
GAME-05 was on the lost page, and its old copy is still right. But the lost record had changed
GAME-04's description:

    $ ./floppy rescued.img get GAME-05
    GAME-05 SimCity
    $ ./floppy rescued.img get GAME-04
    GAME-04 Prince of Persia
    $ ./floppy rescued.img put GAME-04 Prince of Persia, bad sector in level 8
    $ ./floppy rescued.img check
    found 17 disks

**Nothing can tell what a lost record held.** So the new image may then have part of a commit, an
older description, or a disk that you had removed.

**A disk that part of a commit took off its page is kept,** with the description that it had before.
It may have been moving to a page whose entry is lost, and nothing can tell that from a removal. So
a disk that you removed may come back this way, and one that its page has no room for is left out.

**An old copy may not be the latest,** so the exit code is still 3. It too may give the new image an
older description, a disk that you had removed or part of a commit, and it lacks any disk that came
to its page later.

Either way, every description in the new image is one that you committed for that label, and a
commit that a power cut tore never comes back.

If `salvage` exits with 0 and gives no warning, the new image has exactly the catalog that you last
committed, with two exceptions (both above). A home may have gone back unnoticed. And once a writer
has warned you and dropped a last commit, that commit has left no trace, and `salvage` can't warn of
it again.

To `check` and `salvage`, a sector is like a scratched one if your computer can't read it, or if
it's wholly or partly missing from a file that's cut short. The other commands exit with 2 for such
an error or file. **A rescue needs the header,** which is the file's first 512 bytes. If that's
damaged, incomplete or unreadable, or the file is too long, every command exits with 2.

What's left is worked out like this:
- Only records newer than every readable checkpoint matter, or all of them if none is readable.
- Such a commit counts if it's whole, if any readable entry links to it, or if a home has its
  serial. Its readable entries are used even if others are gone.
- Each page is taken in its newest version, from its home or from a commit that counts. A page with
  neither is lost.
- A lost page is taken from its old copy with the highest serial, in any readable spare, however
  old. But the copy's commit has to be whole, or have a link or a home that names it. Any other may
  have been torn, so it's passed over, even though a text search of the image finds it.
- A label that's then on two pages has its description from the newer. A copy is as new as its
  serial.
- Each readable entry of a commit that counts but isn't whole is compared with its page's previous
  readable version, from the home or a commit that counts. A label that's in that version, isn't in
  the entry and wouldn't otherwise be saved is kept on that page with that description, if there's
  still room. Labels go in order, and each tries its newest description first.
- A record that matters is lost if a link or a home names it and it isn't whole. Only the newest of
  those gets a line.

## How it works
- **The drive** (src/drive.stet) counts whole microseconds. A move takes a step for each track and
  one settling time, and then the head waits for its sector to come around.
- **A commit** (src/pager.stet) writes one spare for each page. Each of those entries has a
  checksum, the commit's serial and size, and the serial of the commit before (src/sector.stet).
- **A sweep** writes pages home in one pass, and then puts a checkpoint in the soonest spare. Only
  then are the other spares free. Nothing at a fixed place says where the journal is.
- **Recovery** (src/mount.stet, src/recovery.stet) reads every spare, and follows the links from the
  newest whole commit back to a checkpoint. Whatever isn't on that chain is stale.
  A command that may write then frees any torn spare in three writes, so that no other torn write
  can complete it. It clears one byte that every record needs, wipes the rest, and marks it
  unused. Stale commits also say how new each home has to be (src/swept.stet), which takes no extra
  reads.
- **The catalog** (src/catalog.stet) is a hash table with a bucket in each page.
- **Checking and salvaging** do no recovery. They read every sector (src/survey.stet), judge each
  commit by itself (src/remains.stet), and mend the hash table without moving any disk to another
  page, so that a full catalog always fits (src/rebuild.stet).

## What's proved
The proofs are about what one run does with the sectors that it reads. They don't say that recovery
or a commit ever succeeds, or what a crash leaves for the next run. That's only tested, and so are
every command's wording and exit code.

A *record* is a commit or a checkpoint, and the *chain* is the records that recovery follows. A page
is *away* while the journal has a version of it that still has to go home. A spare is *held* while
it's kept for recovery.

These hold for the pager. `scratch`, `check` and `salvage` don't use it, so `scratch` will write
over a spare that's held.

- **The soonest spare.** Each journal write takes a free spare that no other free spare could be
  reached before, under the timing model. Each timed read and write ends with the first pass of its
  sector that the head could catch. A sweep ends within its idle time.
- **Reusing a spare.** Nothing writes over a spare that's held. The held spares are those of the
  chain, and those that a commit or a checkpoint has written since. Only a checkpoint frees them,
  when no page is away, with a sync before it and after it. Opening the disk, and each commit or
  sweep that succeeds, leaves a spare free for the next checkpoint.
- **Going home.** A page stays away until that very version has been written home, or a newer one
  replaces it. A sweep with no time limit carries every page home, and leaves at most one spare
  held.
- **Recovery** reads every spare. If it accepts the disk, the chain is unbroken, and runs from the
  newest record (or the one before, if that was cut short) to a checkpoint. Each record there is
  whole, and is made of just the sectors with its serial. The pages that start out away are the
  chain's, each in its newest version.
- **The warning.** Recovery logs one line if it accepts a disk with unreadable spares, and otherwise
  none.
- **Stale pages.** A page that's away is served in its newest version in the journal, and only that
  version is written to its home. Any other page is served from its own home, and only if the sector
  decodes, has the page's number, is no newer than the chain, and isn't out of date by the spares
  that recovery read. If any spare is unreadable, recovery first checks that no readable home is
  newer than the chain. That the pager never takes a home back to an older version, from one run to
  the next, is only tested.
- **A commit** writes one entry for each of its pages, with a serial past all that recovery found,
  and a link to the record before. It only returns after a sync has followed its last write.
- **Failures.** The pager never passes over a write or a sync that failed, even as it opens, and
  nothing hides a failed sync by trying again. Such a failure stops a `put`, `remove`, `sweep` or
  script. A script writes output after each step, before it starts the next. Recovery fails if
  the computer can't read a sector that it asks for, and a change to the catalog that meets such an
  error commits nothing.
- **Opening.** A pager that was opened to read never writes. One that's opened to write first saves
  the last record again, checks that it's still what recovery read, and doesn't open otherwise. It
  then makes the three writes to each unreadable spare, with a sync after each of these steps.
  However one of those writes is torn, the spare is either unchanged or part of no record.

These hold for the image:

- **The file.** Each write and sync that succeeds has reached the file, with or without
  `--cut-power-after`. Saving a sector again writes just the bytes that were read from that place.
  No two pages or spares share a place. Creating and locking the file, and its header, are only
  tested.
- **Sectors.** Every kind decodes to what was encoded, and no bytes can crash that decoder. That the
  checksum notices damage is only tested.

These hold for `scratch`, `check` and `salvage`:

- **Scratching** does no recovery, and writes nothing until all its places have been accepted. It
  writes only to those sectors, fills each with zeros, and syncs. It writes nothing after a read has
  failed. Turning a place into a sector is only tested.
- **Checking and salvaging** never open the image to write. `salvage` writes only by saving a new
  file, and prints nothing on standard output until that has succeeded. Reading the disk logs one
  line if it finds a bad spare, and otherwise none. An error in reading a sector doesn't stop them.
- **Which pages are left.** Each page is taken in its newest version, from its home or a commit that
  counts. Unless a record is lost, that commit is whole. No home that's out of date is used. The
  lost record is the newest that the rules under "Rescuing a damaged disk" give.
- **Old copies.** Only a page that would be lost gets one. It gets the newest from a commit that's
  whole or that a link or a home names, if there is one. Any lost record or page counts as a loss,
  even if the page has a copy, and nothing else does.
- **Mending the catalog.** Of the disks that are found on those pages and copies, each label keeps
  its description from the newest page. It stays on that page, and a search for the label goes that
  far.
- **Disks that part of a commit took off a page.** They're only looked for if a record is lost, and
  only in a home or a commit that counts. Keeping them changes none of the disks that were found.
  Which of them are kept, and that they fit, is only tested.

The last four are proved one step at a time, so **that the new image really has those disks is only
tested.** The proofs leave out telling good sectors from bad, reading the disks off a page, handing
them from step to step, and what's written in the new image.

## What's only tested
- That reported commits are never lost, that others are whole or absent, that a torn one never comes
  back, and that recovery accepts whatever a crash leaves. On many shapes of disk, the pager runs
  beside a plain list of pages through kills, failed writes and syncs, and power cuts, even as it
  opens. A torn write may keep the front, back, middle or ends of its sector, and what a failed sync
  left in memory may be dropped at any read. The real commands are tried with a kill, a power loss
  and a failing disk at their file operations, and two at a time.
- That one damaged sector is reported or does no harm, unless it's in the last commit (above).
- That no crash makes a home look out of date, and that one that is acts just like a scratched one.
- That the head and the clock are right through a whole run, and how ties are broken. A slow model
  with its own head and clock follows the pager on many shapes of disk, with each kind of journal.
- That salvage hides no loss, saves only descriptions that were committed, and brings back no torn
  commit, that old copies cost no label, that one lost entry of an edit costs no earlier disk while
  its page has room, and that its disks fit, are listed once and can be found. On many shapes of
  disk, catalogs go through crashes and then damage, and what's saved is compared with what was
  committed and with a slow model of the rules, with and without old copies. The real `salvage` is
  tried with a kill, a power loss and a failing disk, beside other commands, and on the largest disk
  with every page full.
- That a sector that's missing or gives an I/O error is rescued just like a scratched one.
- That `put` stores exactly the words that it's given.
- The catalog, scripts (even that a refused commit stops one), formatting a disk, the order of a
  sweep, and the report.

## What's checked as it runs
Indexes and sums that aren't proved to fit, such as the drive's clock, stop the program if they
don't. So would a layout with the wrong number of spares.
