// The examples that README.md shows.
import server/scenarios { run_command }
import ./scenes { expect_loss, failure, output_of, warning, with_standard_disk }

test "the rescue that README.md shows" with scenarios {
  with_standard_disk(["run s"], () => {
    whole = output_of("d list")
    expect output_of("d scratch 17:16 69:3") == "scratched 2 sectors\n"
    expect run_command("d list")
      == failure(3, "the disk is damaged: the journal's record 22 can't be read")

    lines = "bad home at 17:16, so page 269 is taken from old commit 8\nbad spare at 69:3\n"
      + "record 22 is lost, so changes up to it may be missing\n"
    expect_loss(lines, disks: 17, stderr: warning)
    expect output_of("e get GAME-04") == "GAME-04 Prince of Persia\n"
    expect output_of("e get GAME-05") == "GAME-05 SimCity\n"
    _ = output_of("e put GAME-04 Prince of Persia, bad sector in level 8")
    expect output_of("e check") == "found 17 disks\n" and output_of("e list") == whole
  })
}
