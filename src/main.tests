// These tests run the real main on a simulated machine.
import shlex
import server/scenarios {
  CommandResult, check_all_or_nothing, check_concurrent, run_command, write_file,
}
import ./commands/scenes {
  Concurrent, boxed_set, damage, expect_loss, failure, output_of, warned_output_of, warning,
  with_machine, with_small_disk, with_standard_disk,
}

test "a catalog on a standard disk" with scenarios {
  with_standard_disk([], () => {
    expect output_of("d list") == ""
    expect output_of("d put G2 Zork II") == "commit 1: wrote 3:3 in 33.3 ms\n"
    expect output_of("d put G1 'Elite, disk 1'") == "commit 2: wrote 6:0 in 33.3 ms\n"
    expect output_of("d put G2 Zork II") == "nothing to change\n"
    expect output_of("d list") == "G1 Elite, disk 1\nG2 Zork II\n"
    expect output_of("d sweep") == "swept 2 pages home in 633.3 ms, checkpoint at 4:4\n"
    expect output_of("d remove G1") == "commit 4: wrote 6:0 in 33.3 ms\n"
    expect output_of("d get G2") == "G2 Zork II\n"
    expect output_of("d list") == "G2 Zork II\n"
  })
}

test "each kind of failure has its message and exit code" with scenarios {
  with_small_disk(() => {
    expect run_command("d get C") == failure(1, "\"C\" isn't in the catalog")
    expect run_command("d remove C") == failure(1, "\"C\" isn't in the catalog")
    expect run_command("d put 'C 1' x") == failure(2, "a label has to be one printable word")
    expect run_command("d format") == failure(2, "\"d\": it already exists")
    expect run_command("e put A x") == failure(2, "\"e\": no such file or folder")
    expect run_command("e format --spares 18").exit_code == 2
    expect run_command("e format --tracks 1").exit_code == 2
    write_file("e", "notes")
    expect run_command("e put A x") == failure(2, "the file isn't a whole floppy image")

    damage("A Elite")
    expect run_command("d list")
      == failure(3, "the disk is damaged: the journal's record 1 can't be read")
  })
}

test "put keeps words that look like options" with scenarios {
  description = each("Doom -- shareware", "Type setup -h", "Use pkunzip -d", "--help", "--")
  with_small_disk(() => {
    expect output_of("d put C {description}").starts_with("commit 3:")
    expect output_of("d get C") == "C {description}\n"
  })
}

type Word = end_of_options | short_help | long_help | short(Text) | long(Text) | plain(Text)

fn Word.typed(self) -> Text {
  match self {
    :end_of_options => "--"
    :short_help => "-h"
    :long_help => "--help"
    :short(name) => "-{name}"
    :long(name) => "--{name}"
    :plain(text) => text
  }
}

test "put stores exactly the words after its label, if a description can hold them" (
  words: List<Word>,
) with scenarios {
  // No command line can hold a NUL.
  typed = words.map(word => word.typed().replace("\0", ""))
  description = typed.join(" ")
  is_valid = not description.is_blank()
    and description.chars.all(c => not c.is_unsafe_to_print())
    and description.size <= 475

  with_small_disk(() => {
    exit_code = run_command("d put {each("C", "-- C")} {shlex.join(typed)}").exit_code
    expect exit_code == if is_valid { 0 } else { 2 }
    expect output_of("d list")
      == "A Elite\nB Zork\n{if is_valid { "C {description}\n" } else { "" }}"
  })
}

test "up to its label, put is read like any other command" with scenarios {
  with_small_disk(() => {
    for arguments in ["d put --help", "d put -h C Myst"] {
      expect output_of(arguments).starts_with("usage: floppy IMAGE put LABEL DESCRIPTION...\n")
    }

    expect run_command("d put -A text") == failure(2, "unknown option -A (see --help)")
    expect run_command("d put C")
      == failure(2, "too few arguments for LABEL DESCRIPTION...: expected at least 2 (see --help)")
    _ = output_of("d put -- -A text")
    _ = output_of("d put -3 text")
    expect output_of("d list") == "-3 text\n-A text\nA Elite\nB Zork\n"
  })
}

test "two commands at once act as if one ran after the other" (
  first: Concurrent,
  second: Concurrent,
) with scenarios {
  with_small_disk(() => check_concurrent(first.arguments, second.arguments, reads: ["d list"]))
}

test "whatever fails, a command happens whole or not at all" with scenarios {
  command = each("d put A Frontier", "d remove B", "d sweep", "e format --tracks 2")
  with_small_disk(() => check_all_or_nothing(command, reads: ["d list", "e list"]))
}

test "whatever fails, a commit that has to sweep first happens whole or not at all" with scenarios {
  with_small_disk(() => {
    for label in ["C", "D", "E"] { _ = output_of("d put {label} Myst") }
    check_all_or_nothing("d put A Frontier", reads: ["d list"])
  })
}

test "a session with odd words, a marked script, a power cut and forced sweeps" with scenarios {
  with_machine(() => {
    doom = "DOOM Doom -- type setup -h for help"
    expect output_of("d format --tracks 4 --sectors 6 --spares 2")
      == "formatted 16 pages and 8 spares\n"
    expect output_of("d put {doom}") == "commit 1: wrote 1:1 in 11.1 ms\n"

    write_file("s", "\u{feff}get DOOM\r\nput ELITE Elite\r\n")
    expect run_command("d run s --cut-power-after 0") == CommandResult {
      ..failure(4, "the drive lost power during a write"),
      stdout: "found {doom}\n",
    }

    expect warned_output_of("d list") == "{doom}\n"
    expect warned_output_of("d put {doom}") == "nothing to change\n"
    expect output_of("d inspect") == """
      recovery took 277.8 ms
      commit 1 at 1:1 has page 4, and links to 0
      checkpoint 0 at 0:0
      pages away: 1, free spares: 6 of 8

      track 0
          0 C*.o
          1 .#..
          2 ..o.
          3 o..o
          4 .o..
          5 ..o.
      . home   * home of a page that's away   o free   # entry   C checkpoint   ! unreadable

      """

    expect output_of("d put -- -A --help") == "commit 2: wrote 2:5 in 11.1 ms\n"
    puts = List.filled_by(13, i => "put A {i + 1}\n").join("")
    expect output_of("d report -", input: "put -A --help\n{puts}") == """
                            scattered  fixed at edge  fixed mid-disk
      commits                      13             13              13
      journal write, mean     36.8 ms        20.5 ms         23.9 ms
      journal write, worst    44.4 ms        44.4 ms         44.4 ms
      whole commit, mean      53.0 ms        43.6 ms         45.3 ms
      whole commit, worst    177.8 ms       177.8 ms        177.8 ms
      forced sweeps                 2              2               2
      all waiting            733.3 ms       633.3 ms        655.5 ms
      sweeping while idle      0.0 ms         0.0 ms          0.0 ms
      recovery               277.8 ms       155.6 ms        155.6 ms

      """
  })
}

test "a rescue after a power cut, with a lost page and a lost record" with scenarios {
  (lotus, wp51) = ("LOTUS {boxed_set("Lotus", 17)}", "WP51 {boxed_set("WordPerfect", 17)}")
  (pkzip, dune) = ("PKZIP {boxed_set("Archives", 17)}", "DUNE {boxed_set("Dune", 17)}")
  script = "begin\nput {lotus}\nput {wp51}\nput {pkzip}\n"
    + "put DUNE Dune\nput DOOM Doom\nput TETRIS Tetris\ncommit\nidle 5000\n"
    + "begin\nput {dune}\nput TETRIS Tetris, lent out\ncommit\nput KEEN Commander Keen\n"
    + "begin\nput ZORK Zork\nremove DOOM\ncommit\n"

  with_machine(() => {
    expect output_of("d format --tracks 4 --sectors 6 --spares 2")
      == "formatted 16 pages and 8 spares\n"
    cut = run_command("d run - --cut-power-after 16", input: script)
    expect cut.exit_code == 4
    expect cut.stdout == """
      commit 1: wrote 2:2 2:5 0:3 1:1 1:4 in 177.8 ms
      idle: swept 5 pages home in 322.2 ms, checkpoint at 3:3
      commit 3: wrote 2:2 2:5 0:3 in 100.0 ms
      commit 4: wrote 0:0 in 22.2 ms

      """
    expect warned_output_of("d check") == "bad spare at 1:1\nfound 7 disks\n"
    expect output_of("d scratch 3:1 2:2 0:3 0:4 3:1") == "scratched 4 sectors\n"

    rescue = run_command("d salvage e")
    expect rescue.exit_code == 3 and rescue.stderr == warning.replace("1 spare", "3 spares")
    expect rescue.stdout == """
      bad spare at 0:3
      bad home at 0:4, but page 2 is in the journal
      bad spare at 1:1
      bad spare at 2:2
      bad home at 3:1, so page 12 is lost
      record 3 is lost, so changes up to it may be missing
      saved 6 disks

      """
    again = run_command("d salvage e")
    expect again.exit_code == 2 and again.stdout == ""
    expect output_of("e list")
      == "DOOM Doom\n{dune}\nKEEN Commander Keen\n{pkzip}\nTETRIS Tetris\n{wp51}\n"
    expect output_of("e run -", input: "get WP51\nget DUNE\nget LOTUS\n")
      == "found {wp51}\nfound {dune}\nno disk LOTUS\n"
  })
}

test "lost pages are taken from old copies, and then from older ones" with scenarios {
  (pkzip, dune) = ("PKZIP {boxed_set("Archives", 27)}", "DUNE {boxed_set("Dune", 5)}")
  script = "put DOOM Doom\nput ELITE Elite\nput DOOM Doom, lent out\n"
    + "put DUNE Dune\nput {pkzip}\nput {dune}\n"
    + "begin\nput ZORK Zork\nput KEEN Commander Keen\ncommit\n"
    + "put TETRIS Tetris\nput LOOM Loom\nremove LOOM\n"
    + "idle 5000\nput TETRIS Tetris, with the manual\n"

  with_machine(() => {
    expect output_of("d format --tracks 6 --sectors 7 --spares 3")
      == "formatted 24 pages and 18 spares\n"
    expect output_of("d run -", input: script) == """
      commit 1: wrote 1:1 in 11.1 ms
      commit 2: wrote 1:4 in 33.3 ms
      commit 3: wrote 1:6 in 22.2 ms
      commit 4: wrote 4:0 in 11.1 ms
      commit 5: wrote 4:2 in 22.2 ms
      commit 6: wrote 5:1 5:3 in 33.3 ms
      commit 7: wrote 3:1 3:3 in 55.6 ms
      commit 8: wrote 2:2 in 11.1 ms
      commit 9: wrote 4:4 in 44.4 ms
      commit 10: wrote 2:0 in 33.3 ms
      idle: swept 7 pages home in 444.4 ms, checkpoint at 0:5
      commit 12: wrote 2:2 in 11.1 ms

      """
    expect output_of("d scratch 1:0 2:1 5:2") == "scratched 3 sectors\n"

    checked = run_command("d check")
    expect checked.exit_code == 3 and checked.stderr == ""
    expect checked.stdout == """
      bad home at 1:0, so page 4 is taken from old commit 3
      bad home at 2:1, but page 8 is in the journal
      bad home at 5:2, so page 21 is taken from old commit 7
      found 7 disks

      """
    expect output_of("d scratch 0:1 3:0 4:6 1:6 5:1 2:0") == "scratched 6 sectors\n"

    rescue = run_command("d salvage e")
    expect rescue.exit_code == 3 and rescue.stderr == warning.replace("1 spare", "3 spares")
    expect rescue.stdout == """
      bad home at 0:1, so page 0 is lost
      bad home at 1:0, so page 4 is taken from old commit 2
      bad spare at 1:6
      bad spare at 2:0
      bad home at 2:1, but page 8 is in the journal
      bad home at 3:0, so page 12 is taken from old commit 9
      bad home at 4:6, so page 19 is taken from old commit 5
      bad spare at 5:1
      bad home at 5:2, so page 21 is taken from old commit 7
      saved 8 disks

      """

    // DOOM has an older description and LOOM is back. DUNE had moved, and its newer page wins.
    expect output_of("e list")
      == "DOOM Doom\n{dune}\nELITE Elite\nKEEN Commander Keen\nLOOM Loom\n{pkzip}\n"
        + "TETRIS Tetris, with the manual\nZORK Zork\n"
    expect output_of("e run -", input: "get DUNE\nget LOOM\nget DOOM\n")
      == "found {dune}\nfound LOOM Loom\nfound DOOM Doom\n"

    _ = output_of("e run -", input: "put DOOM Doom, lent out\nremove LOOM\nremove DUNE\n")
    expect output_of("e list")
      == "DOOM Doom, lent out\nELITE Elite\nKEEN Commander Keen\n{pkzip}\n"
        + "TETRIS Tetris, with the manual\nZORK Zork\n"
  })
}

test "the rescue that README.md shows" with scenarios {
  with_standard_disk(["run s"], () => {
    whole = output_of("d list")
    expect output_of("d scratch 17:16 69:3") == "scratched 2 sectors\n"
    expect run_command("d list")
      == failure(3, "the disk is damaged: the journal's record 22 can't be read")

    lines = "bad home at 17:16, so page 269 is taken from old commit 8\nbad spare at 69:3\n"
      + "record 22 is lost, so changes up to it may be missing\n"
    expect_loss(lines, disks: 17, stderr: warning)
    expect output_of("e get GAME-04") == "GAME-04 Prince of Persia\n"
    expect output_of("e get GAME-05") == "GAME-05 SimCity\n"
    _ = output_of("e put GAME-04 Prince of Persia, bad sector in level 8")
    expect output_of("e check") == "found 17 disks\n" and output_of("e list") == whole
  })
}

test "a Mac script, and a rescue that brings back the removed disk that has room" with scenarios {
  (pkzip, qbasic) = ("PKZIP {boxed_set("Archives", 27)}", "QBASIC {boxed_set("Manuals", 30)}")
  script = "# A Sunday at the catalog\rbegin\rput {pkzip}\rput DUNE Dune\rput DOOM Doom\r"
    + "put ELITE Elite\rput KEEN Commander Keen, shareware episode\rput LOOM Loom\rcommit\r"
    + "idle 5000\rput DUNE {boxed_set("Dune", 5)}\rremove LOOM\r"
    + "begin\rremove ELITE\rremove KEEN\rput ZORK Zork\rcommit\rput {qbasic}\r"

  with_machine(files: [("mac.txt", script)], () => {
    expect output_of("d format --tracks 6 --sectors 7 --spares 3")
      == "formatted 24 pages and 18 spares\n"
    expect output_of("d run mac.txt") == """
      commit 1: wrote 3:1 3:3 1:6 1:1 in 88.9 ms
      idle: swept 4 pages home in 222.2 ms, checkpoint at 4:0
      commit 3: wrote 5:1 5:3 in 33.3 ms
      commit 4: wrote 3:1 in 11.1 ms
      commit 5: wrote 5:5 2:2 0:5 in 111.1 ms
      commit 6: wrote 0:0 in 22.2 ms

      """
    expect run_command("d run -", input: "put MYST Myst\r\n\r# lent out\rputt XCOM X-COM\n")
      == failure(2, "line 4: expected put, remove, get, idle, begin or commit")
    expect output_of("d scratch 5:3 0:5") == "scratched 2 sectors\n"

    lines = "bad spare at 0:5\nbad spare at 5:3\n"
      + "record 5 is lost, so changes up to it may be missing\n"
    expect_loss(lines, disks: 5, stderr: warning.replace("1 spare", "2 spares"))
    expect output_of("e list") == "DOOM Doom\nDUNE Dune\nELITE Elite\n{pkzip}\n{qbasic}\n"
    lookups = "get DUNE\n# and the three that I removed\rget ELITE\r\nget LOOM\rget KEEN\r"
    expect output_of("e run -", input: lookups)
      == "found DUNE Dune\nfound ELITE Elite\nno disk LOOM\nno disk KEEN\n"
  })
}

// A disk's line, which takes most of a page.
fn in_volumes(title: Str) -> Text { "{title.upper_ascii()} {boxed_set(title, 18, "volume")}" }

test "a small disk with its own timing runs out of spares, and then out of room" with scenarios {
  elite = in_volumes("Elite")
  puts = ["Keen", "Dune", "Tetris", "Zork", "Doom"].map(title => "put {in_volumes(title)}\n")
  script = "{puts[..3].join("")}idle 45\n{puts[3..].join("")}"
    + "put {elite}\nget ELITE\nput {in_volumes("Myst")}\nput LOOM Loom\n"

  with_machine(() => {
    timing = "--sector-us 10000 --step-us 2500 --settle-us 7000"
    expect output_of("d format --tracks 3 --sectors 4 --spares 2 {timing}")
      == "formatted 6 pages and 6 spares\n"

    filling = run_command("d run -", input: script)
    expect filling.exit_code == 1
    expect filling.stderr == "floppy: line 9: no page has room for MYST\n"
    expect filling.stdout == """
      commit 1: wrote 0:2 in 10.0 ms
      commit 2: wrote 1:1 in 20.0 ms
      commit 3: wrote 2:2 in 20.0 ms
      idle: swept 1 page home in 20.0 ms, 2 still away
      commit 4: wrote 1:3 in 10.0 ms
      out of spares, so swept 3 pages home in 150.0 ms, checkpoint at 2:0
      commit 6: wrote 2:2 in 20.0 ms
      commit 7: wrote 1:1 1:3 in 40.0 ms
      found {elite}

      """

    removals = "remove KEEN\nremove DUNE\nremove TETRIS\nremove ZORK\nremove DOOM\n"
    expect run_command("d run -", input: "begin\n{removals}commit\n")
      == failure(1, "line 1: the commit changes 5 pages, and the journal holds 4")

    expect output_of("d remove DOOM") == "commit 8: wrote 0:0 in 40.0 ms\n"
    expect output_of("d sweep") == "swept 2 pages home in 60.0 ms, checkpoint at 0:2\n"
    expect output_of("d get ELITE") == "{elite}\n"
    expect run_command("d get DOOM") == failure(1, "\"DOOM\" isn't in the catalog")
  })
}

test "the help lists every command" with scenarios {
  with_small_disk(() => {
    expect output_of("d --help") == """
      usage: floppy IMAGE COMMAND
      Keeps a catalog of disks on a simulated floppy, which commits wherever its head is.
        format                    make a new image, with an empty catalog
        put LABEL DESCRIPTION...  add a disk, or change its description
        remove LABEL              take a disk out of the catalog
        get LABEL                 print one disk
        list                      print every disk, in order of label
        sweep                     carry the journal's pages home, and free its spares
        inspect                   show the commits that recovery finds, and a map of the disk
        run SCRIPT                carry out a script, and print where each commit went
        report SCRIPT             time a script against fixed journals, changing nothing
        scratch PLACE...          fill the sector at each TRACK:SECTOR with zeros, as damage
        check                     read every sector, and say what's damaged and how many disks are left
        salvage NEW               check the disk, and save what's left in a new image
        -h, --help

      """
  })
}
