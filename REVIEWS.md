# Reviews
The owner has answered questions 1 to 10 below. The short file in 2, the old home in 5, and 7, 8
and 9 were fixed, as README.md now describes. The rest are settled as the program stands.

## 2027-01-09, at 2c09621
**No bug found.** All of this was tried on the built program:
- README.md's examples. Labels and descriptions that look like options, aren't UTF-8, or are at the
  size limit. Odd scripts and places. The smallest disk, and full catalogs on the standard and
  largest disks. Nothing took more than about 5 s.
- About 65,000 small disks, checked against a list of what was committed. Each had random commits,
  idle time and power cuts, and then zeroed sectors, flipped bits or misplaced sectors. About 7,300
  of them used an old copy. `list` never showed part of a commit, or lost one without the warning.
  `salvage` never hid a loss, saved an uncommitted description, or disagreed with `check`.
- Six writers at once, with sweeps and salvages among them. An image reached through links, renamed
  over while a `put` waited, and cut short during a `run` (those two exit with 2). Closed and full
  outputs, `list` piped into `run`, and `salvage` onto names that are taken.

### For the owner to decide
Each of these could hurt a user, though none breaks a rule as it's written in README.md or NOTES.md.
The examples start from `format` with no options.

1. **One bad home can lose a disk whose right description is still in a spare.** This is the open
   question in NOTES.md, and it needs no power cut. Commit `put R first` and `put C second` as one
   group, then `sweep`, `put R other`, `sweep` and `scratch 56:12`. `salvage` says that page 850 is
   lost, and leaves out C, though a text search finds "C second". The ticket asks for that copy. In
   three catalogs of 100 to 1,000 disks, with boxed sets and edits, the newest copy was passed over
   for 8 of the 311 pages that had one. Should a line at least say that a doubtful copy is there?
2. **A damaged header, or a file cut short, can't be salvaged at all.** Change byte 3 of an image,
   or cut off its last 512 bytes. `check` and `salvage` say "the file isn't a whole floppy image"
   and exit with 2, though every disk may still be there. A test expects this of a short file, but
   README.md's rescue doesn't give the limit.
3. **Writers carry on after a home goes bad, and use up its old copy.** After `put A one`, `sweep`
   and `scratch 0:15`, `check` can still take A from its old copy. Putting other labels and sweeping
   succeeds with no warning, and after 99 of those (`put D1 x` and so on) the page is lost. Should
   README.md say to run `check` now and then, and to salvage before writing any more?
4. **`salvage` exits with 0 when the last commit has gone bad.** After `put A one`, `sweep`,
   `put A two` and `scratch 0:0`, it saves "A one". The only signs are the warning and "bad spare at
   0:0", which a spare that held nothing gives too. So `salvage new.img && mv new.img old.img` goes
   ahead.
5. **A home that's put back to its older bytes goes unnoticed,** as NOTES.md says. Run `put A one`,
   `sweep`, `put A two` and `sweep`, and restore sector 0:15 from after the first sweep. `get`
   prints "A one", and `salvage` saves it with exit code 0 and no warning, though "A two" is whole
   in spare 0:0. Likewise, if `cp` writes a backup over the image during a `run`, the run goes on
   and exits with 0, without its earlier commits.
6. **A long `run` can't be piped into commands on the same image.** With 5,000 puts in the script,
   `floppy d.img run script | while read line; do floppy d.img get D1; done` hangs, because the
   script keeps its turn while it waits for its output to be read (NOTES.md).

## 2027-01-09, at 3ec1987
**No bug found.** This looked where the review above didn't, all on the built program:
- The times and places that are printed. A separate model, written for this review, predicted every
  line of `run`, `sweep` and `list`, every number of `report`, and `inspect`'s map. They matched on
  about 3,700 disks and 277,000 steps, with ties, free seeks, full pages and forced sweeps.
- About 900 runs of one script on a disk with a torn commit, each with a signal or an error at one
  read, write, sync or lock. None lost a reported commit or showed part of one.
- Long scripts and journals: a chain of 16,063 commits, 60,000 disks in one commit, 20,000 changes
  to a full catalog, and 10,000 short idles with thousands of pages away. The slowest took 11 s.
- An image that's renamed over or deleted during a `run` (it exits with 2), a wait of 70 s for a
  turn, folders and devices as images, and the image as its own script.

### For the owner to decide
These follow on from the six above, and none breaks a rule as it's written. The examples start from
`format` with no options.

7. **One bad spare can make `salvage` drop a disk that's still whole in its home.** A longer
   description can move a disk to another page, and if just the new page's entry goes bad, only the
   removal is used. With LONG as 300 zeros, run `put P LONG`, `put DV short`, `sweep`,
   `put DV LONG`, `put Z z` and `scratch 73:1`. `salvage` says that record 4 is lost and exits with
   3, and the new image has no DV at all, though home 75:12 is healthy and has "DV short". README.md
   warns of "part of a commit" and "an older description", but a reader wouldn't expect one edit to
   cost a disk that was saved long before. In a catalog of 2,000 disks, 5 of 100 edits to 200 bytes
   moved their disk. Should the older description be kept, or README.md give this limit?
8. **One sector that the computer can't read stops a rescue,** as NOTES.md says. With an I/O error
   at just one of its 1,440 sectors, `salvage` says "the system reported an error", exits with 2 and
   saves nothing. That's how a real bad sector under the image would show. Should it count as a bad
   sector, like one full of zeros?
9. **A script whose lines end in a lone carriage return can do nothing, and succeed.** After
   `tr '\n' '\r' < examples/evening.txt > mac.txt`, `run mac.txt` prints nothing, stores nothing
   and exits with 0, because the whole file is taken for its first comment. Without a comment at the
   top, such a script is refused.
10. **Readers that overlap can keep a writer waiting for as long as they go on.** With six loops of
    `check` on a disk of 255 tracks and 64 sectors, a `put` waited 14 s, until the loops were about
    to end. Its message says to end the run that has the lock, and speaks of WASI and `.saving~`
    files, though it only has to wait.
