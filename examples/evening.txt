# An evening spent cataloging a shoebox of disks.

# The games have clear labels, so they go quickly.
put GAME-01 Elite
idle 3000
put GAME-02 Zork I: The Great Underground Empire
idle 3000
put GAME-03 Lemmings, with the level codes penciled on the sleeve
idle 3000
put GAME-04 Prince of Persia
put GAME-05 SimCity
put GAME-06 Commander Keen, shareware episode
idle 400

# A boxed set goes in whole or not at all.
begin
put MONKEY-1 The Secret of Monkey Island, disk 1 of 4
put MONKEY-2 The Secret of Monkey Island, disk 2 of 4
put MONKEY-3 The Secret of Monkey Island, disk 3 of 4
put MONKEY-4 The Secret of Monkey Island, disk 4 of 4
commit
idle 10000

get GAME-03
get TAXES-92
put TAXES-92 Spreadsheets, and a letter that was never sent
put BOOT DOS 5.0 boot disk with the mouse driver
put TOOLS Disk editor, archiver and a virus scanner
put MODS Tracker music from the bulletin board
put THESIS Chapters 1 to 3
put THESIS-FINAL Chapters 1 to 5
put THESIS-FINAL-2 Chapters 1 to 5, with the figures
put BLUE Unlabeled blue disk
idle 20000

# The blue one turns out to be worth a name.
begin
remove BLUE
put PHOTOS Six scans from the lake, in 16 colors
commit
put GAME-04 Prince of Persia, bad sector in level 8
remove THESIS
get PHOTOS
