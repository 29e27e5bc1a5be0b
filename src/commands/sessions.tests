// Long sessions at the catalog, in which many rules meet.
import server/scenarios { CommandResult, run_command, write_file }
import ./scenes {
  boxed_set, expect_loss, failure, output_of, warned_output_of, warning, with_machine,
}

test "a session with odd words, a marked script, a power cut and forced sweeps" with scenarios {
  with_machine(() => {
    doom = "DOOM Doom -- type setup -h for help"
    expect output_of("d format --tracks 4 --sectors 6 --spares 2")
      == "formatted 16 pages and 8 spares\n"
    expect output_of("d put {doom}") == "commit 1: wrote 1:1 in 11.1 ms\n"

    write_file("s", "\u{feff}get DOOM\r\nput ELITE Elite\r\n")
    expect run_command("d run s --cut-power-after 0") == CommandResult {
      ..failure(4, "the drive lost power during a write"),
      stdout: "found {doom}\n",
    }

    expect warned_output_of("d list") == "{doom}\n"
    expect warned_output_of("d put {doom}") == "nothing to change\n"
    expect output_of("d inspect") == """
      recovery took 277.8 ms
      commit 1 at 1:1 has page 4, and links to 0
      checkpoint 0 at 0:0
      pages away: 1, free spares: 6 of 8

      track 0
          0 C*.o
          1 .#..
          2 ..o.
          3 o..o
          4 .o..
          5 ..o.
      . home   * home of a page that's away   o free   # entry   C checkpoint   ! unreadable

      """

    expect output_of("d put -- -A --help") == "commit 2: wrote 2:5 in 11.1 ms\n"
    puts = List.filled_by(13, i => "put A {i + 1}\n").join("")
    expect output_of("d report -", input: "put -A --help\n{puts}") == """
                            scattered  fixed at edge  fixed mid-disk
      commits                      13             13              13
      journal write, mean     36.8 ms        20.5 ms         23.9 ms
      journal write, worst    44.4 ms        44.4 ms         44.4 ms
      whole commit, mean      53.0 ms        43.6 ms         45.3 ms
      whole commit, worst    177.8 ms       177.8 ms        177.8 ms
      forced sweeps                 2              2               2
      all waiting            733.3 ms       633.3 ms        655.5 ms
      sweeping while idle      0.0 ms         0.0 ms          0.0 ms
      recovery               277.8 ms       155.6 ms        155.6 ms

      """
  })
}

// A disk's line, which takes most of a page.
fn in_volumes(title: Str) -> Text { "{title.upper_ascii()} {boxed_set(title, 18, "volume")}" }

test "a small disk with its own timing runs out of spares, and then out of room" with scenarios {
  elite = in_volumes("Elite")
  puts = ["Keen", "Dune", "Tetris", "Zork", "Doom"].map(title => "put {in_volumes(title)}\n")
  script = "{puts[..3].join("")}idle 45\n{puts[3..].join("")}"
    + "put {elite}\nget ELITE\nput {in_volumes("Myst")}\nput LOOM Loom\n"

  with_machine(() => {
    timing = "--sector-us 10000 --step-us 2500 --settle-us 7000"
    expect output_of("d format --tracks 3 --sectors 4 --spares 2 {timing}")
      == "formatted 6 pages and 6 spares\n"

    filling = run_command("d run -", input: script)
    expect filling.exit_code == 1
    expect filling.stderr == "floppy: line 9: no page has room for MYST\n"
    expect filling.stdout == """
      commit 1: wrote 0:2 in 10.0 ms
      commit 2: wrote 1:1 in 20.0 ms
      commit 3: wrote 2:2 in 20.0 ms
      idle: swept 1 page home in 20.0 ms, 2 still away
      commit 4: wrote 1:3 in 10.0 ms
      out of spares, so swept 3 pages home in 150.0 ms, checkpoint at 2:0
      commit 6: wrote 2:2 in 20.0 ms
      commit 7: wrote 1:1 1:3 in 40.0 ms
      found {elite}

      """

    removals = "remove KEEN\nremove DUNE\nremove TETRIS\nremove ZORK\nremove DOOM\n"
    expect run_command("d run -", input: "begin\n{removals}commit\n")
      == failure(1, "line 1: the commit changes 5 pages, and the journal holds 4")

    expect output_of("d remove DOOM") == "commit 8: wrote 0:0 in 40.0 ms\n"
    expect output_of("d sweep") == "swept 2 pages home in 60.0 ms, checkpoint at 0:2\n"
    expect output_of("d get ELITE") == "{elite}\n"
    expect run_command("d get DOOM") == failure(1, "\"DOOM\" isn't in the catalog")
  })
}

test "a rescue after a power cut, with a lost page and a lost record" with scenarios {
  (lotus, wp51) = ("LOTUS {boxed_set("Lotus", 17)}", "WP51 {boxed_set("WordPerfect", 17)}")
  (pkzip, dune) = ("PKZIP {boxed_set("Archives", 17)}", "DUNE {boxed_set("Dune", 17)}")
  script = "begin\nput {lotus}\nput {wp51}\nput {pkzip}\n"
    + "put DUNE Dune\nput DOOM Doom\nput TETRIS Tetris\ncommit\nidle 5000\n"
    + "begin\nput {dune}\nput TETRIS Tetris, lent out\ncommit\nput KEEN Commander Keen\n"
    + "begin\nput ZORK Zork\nremove DOOM\ncommit\n"

  with_machine(() => {
    expect output_of("d format --tracks 4 --sectors 6 --spares 2")
      == "formatted 16 pages and 8 spares\n"
    cut = run_command("d run - --cut-power-after 16", input: script)
    expect cut.exit_code == 4
    expect cut.stdout == """
      commit 1: wrote 2:2 2:5 0:3 1:1 1:4 in 177.8 ms
      idle: swept 5 pages home in 322.2 ms, checkpoint at 3:3
      commit 3: wrote 2:2 2:5 0:3 in 100.0 ms
      commit 4: wrote 0:0 in 22.2 ms

      """
    expect warned_output_of("d check") == "bad spare at 1:1\nfound 7 disks\n"
    expect output_of("d scratch 3:1 2:2 0:3 0:4 3:1") == "scratched 4 sectors\n"

    rescue = run_command("d salvage e")
    expect rescue.exit_code == 3 and rescue.stderr == warning.replace("1 spare", "3 spares")
    expect rescue.stdout == """
      bad spare at 0:3
      bad home at 0:4, but page 2 is in the journal
      bad spare at 1:1
      bad spare at 2:2
      bad home at 3:1, so page 12 is lost
      record 3 is lost, so changes up to it may be missing
      saved 6 disks

      """
    again = run_command("d salvage e")
    expect again.exit_code == 2 and again.stdout == ""
    expect output_of("e list")
      == "DOOM Doom\n{dune}\nKEEN Commander Keen\n{pkzip}\nTETRIS Tetris\n{wp51}\n"
    expect output_of("e run -", input: "get WP51\nget DUNE\nget LOTUS\n")
      == "found {wp51}\nfound {dune}\nno disk LOTUS\n"
  })
}

test "lost pages are taken from old copies, and then from older ones" with scenarios {
  (pkzip, dune) = ("PKZIP {boxed_set("Archives", 27)}", "DUNE {boxed_set("Dune", 5)}")
  script = "put DOOM Doom\nput ELITE Elite\nput DOOM Doom, lent out\n"
    + "put DUNE Dune\nput {pkzip}\nput {dune}\n"
    + "begin\nput ZORK Zork\nput KEEN Commander Keen\ncommit\n"
    + "put TETRIS Tetris\nput LOOM Loom\nremove LOOM\n"
    + "idle 5000\nput TETRIS Tetris, with the manual\n"

  with_machine(() => {
    expect output_of("d format --tracks 6 --sectors 7 --spares 3")
      == "formatted 24 pages and 18 spares\n"
    expect output_of("d run -", input: script) == """
      commit 1: wrote 1:1 in 11.1 ms
      commit 2: wrote 1:4 in 33.3 ms
      commit 3: wrote 1:6 in 22.2 ms
      commit 4: wrote 4:0 in 11.1 ms
      commit 5: wrote 4:2 in 22.2 ms
      commit 6: wrote 5:1 5:3 in 33.3 ms
      commit 7: wrote 3:1 3:3 in 55.6 ms
      commit 8: wrote 2:2 in 11.1 ms
      commit 9: wrote 4:4 in 44.4 ms
      commit 10: wrote 2:0 in 33.3 ms
      idle: swept 7 pages home in 444.4 ms, checkpoint at 0:5
      commit 12: wrote 2:2 in 11.1 ms

      """
    expect output_of("d scratch 1:0 2:1 5:2") == "scratched 3 sectors\n"

    checked = run_command("d check")
    expect checked.exit_code == 3 and checked.stderr == ""
    expect checked.stdout == """
      bad home at 1:0, so page 4 is taken from old commit 3
      bad home at 2:1, but page 8 is in the journal
      bad home at 5:2, so page 21 is taken from old commit 7
      found 7 disks

      """
    expect output_of("d scratch 0:1 3:0 4:6 1:6 5:1 2:0") == "scratched 6 sectors\n"

    rescue = run_command("d salvage e")
    expect rescue.exit_code == 3 and rescue.stderr == warning.replace("1 spare", "3 spares")
    expect rescue.stdout == """
      bad home at 0:1, so page 0 is lost
      bad home at 1:0, so page 4 is taken from old commit 2
      bad spare at 1:6
      bad spare at 2:0
      bad home at 2:1, but page 8 is in the journal
      bad home at 3:0, so page 12 is taken from old commit 9
      bad home at 4:6, so page 19 is taken from old commit 5
      bad spare at 5:1
      bad home at 5:2, so page 21 is taken from old commit 7
      saved 8 disks

      """

    // DOOM has an older description and LOOM is back. DUNE had moved, and its newer page wins.
    expect output_of("e list")
      == "DOOM Doom\n{dune}\nELITE Elite\nKEEN Commander Keen\nLOOM Loom\n{pkzip}\n"
        + "TETRIS Tetris, with the manual\nZORK Zork\n"
    expect output_of("e run -", input: "get DUNE\nget LOOM\nget DOOM\n")
      == "found {dune}\nfound LOOM Loom\nfound DOOM Doom\n"

    _ = output_of("e run -", input: "put DOOM Doom, lent out\nremove LOOM\nremove DUNE\n")
    expect output_of("e list")
      == "DOOM Doom, lent out\nELITE Elite\nKEEN Commander Keen\n{pkzip}\n"
        + "TETRIS Tetris, with the manual\nZORK Zork\n"
  })
}

test "a Mac script, and a rescue that brings back the removed disk that has room" with scenarios {
  (pkzip, qbasic) = ("PKZIP {boxed_set("Archives", 27)}", "QBASIC {boxed_set("Manuals", 30)}")
  script = "# A Sunday at the catalog\rbegin\rput {pkzip}\rput DUNE Dune\rput DOOM Doom\r"
    + "put ELITE Elite\rput KEEN Commander Keen, shareware episode\rput LOOM Loom\rcommit\r"
    + "idle 5000\rput DUNE {boxed_set("Dune", 5)}\rremove LOOM\r"
    + "begin\rremove ELITE\rremove KEEN\rput ZORK Zork\rcommit\rput {qbasic}\r"

  with_machine(files: [("mac.txt", script)], () => {
    expect output_of("d format --tracks 6 --sectors 7 --spares 3")
      == "formatted 24 pages and 18 spares\n"
    expect output_of("d run mac.txt") == """
      commit 1: wrote 3:1 3:3 1:6 1:1 in 88.9 ms
      idle: swept 4 pages home in 222.2 ms, checkpoint at 4:0
      commit 3: wrote 5:1 5:3 in 33.3 ms
      commit 4: wrote 3:1 in 11.1 ms
      commit 5: wrote 5:5 2:2 0:5 in 111.1 ms
      commit 6: wrote 0:0 in 22.2 ms

      """
    expect run_command("d run -", input: "put MYST Myst\r\n\r# lent out\rputt XCOM X-COM\n")
      == failure(2, "line 4: expected put, remove, get, idle, begin or commit")
    expect output_of("d scratch 5:3 0:5") == "scratched 2 sectors\n"

    lines = "bad spare at 0:5\nbad spare at 5:3\n"
      + "record 5 is lost, so changes up to it may be missing\n"
    expect_loss(lines, disks: 5, stderr: warning.replace("1 spare", "2 spares"))
    expect output_of("e list") == "DOOM Doom\nDUNE Dune\nELITE Elite\n{pkzip}\n{qbasic}\n"
    lookups = "get DUNE\n# and the three that I removed\rget ELITE\r\nget LOOM\rget KEEN\r"
    expect output_of("e run -", input: lookups)
      == "found DUNE Dune\nfound ELITE Elite\nno disk LOOM\nno disk KEEN\n"
  })
}
