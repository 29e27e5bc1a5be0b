// The examples that README.md shows. Its report is tested in scripts.tests.
import server/scenarios { CommandResult, run_command }
import ./scenes {
  expect_loss, failure, output_of, warned_output_of, warning, with_machine, with_standard_disk,
}

test "the catalog that README.md starts with" with scenarios {
  with_standard_disk([], () => {
    expect output_of("d put GAME-01 Elite") == "commit 1: wrote 66:6 in 22.2 ms\n"
    expect output_of("d put BOOT DOS 5.0 boot disk") == "commit 2: wrote 71:17 in 33.3 ms\n"
    expect output_of("d put GAME-01 Elite, with the manual") == "commit 3: wrote 77:5 in 44.4 ms\n"
    expect output_of("d get GAME-01") == "GAME-01 Elite, with the manual\n"
    expect output_of("d list") == "BOOT DOS 5.0 boot disk\nGAME-01 Elite, with the manual\n"
    expect output_of("d check") == "found 2 disks\n"
  })
}

test "the power cut that README.md shows" with scenarios {
  script = "put BOOT DOS 5.0\nbegin\nput MONKEY-1 Disk 1\nput MONKEY-2 Disk 2\ncommit\n"
  with_machine(files: [("s", script)], () => {
    _ = output_of("d format --tracks 4 --sectors 6 --spares 2")
    expect run_command("d run s --cut-power-after 2") == CommandResult {
      ..failure(4, "the drive lost power during a write"),
      stdout: "commit 1: wrote 1:4 in 22.2 ms\n",
    }

    expect warned_output_of("d inspect") == """
      recovery took 600.0 ms
      commit 2 was cut short, and doesn't count
      commit 1 at 1:4 has page 5, and links to 0
      checkpoint 0 at 0:0
      pages away: 1, free spares: 6 of 8

      track 0
          0 C..o
          1 .o..
          2 .*o.
          3 o..o
          4 .#..
          5 ..!.
      . home   * home of a page that's away   o free   # entry   C checkpoint   ! unreadable

      """
    expect warned_output_of("d list") == "BOOT DOS 5.0\n"
  })
}

test "the rescue that README.md shows" with scenarios {
  with_standard_disk(["run s"], () => {
    whole = output_of("d list")
    expect output_of("d scratch 17:16 69:3") == "scratched 2 sectors\n"
    expect run_command("d list")
      == failure(3, "the disk is damaged: the journal's record 22 can't be read")

    lines = "bad home at 17:16, so page 269 is taken from old commit 8\nbad spare at 69:3\n"
      + "record 22 is lost, so changes up to it may be missing\n"
    expect_loss(lines, disks: 17, stderr: warning)
    expect output_of("e get GAME-04") == "GAME-04 Prince of Persia\n"
    expect output_of("e get GAME-05") == "GAME-05 SimCity\n"
    expect output_of("e put GAME-04 Prince of Persia, bad sector in level 8")
      == "commit 1: wrote 69:3 in 33.3 ms\n"
    expect output_of("e check") == "found 17 disks\n" and output_of("e list") == whole
  })
}
