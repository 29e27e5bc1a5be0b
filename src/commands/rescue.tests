// What `check` and `salvage` report and save.
import server/scenarios {
  CommandResult, check_all_or_nothing, check_concurrent, read_file_bytes, run_command,
  set_disk_fault, write_file,
}
import ./scenes {
  expect_loss, failure, image_bytes, output_of, prepare, warned_output_of, warning, with_small_disk,
  with_standard_disk,
}

test "check counts the disks of a healthy image" with scenarios {
  with_small_disk(() => {
    expect output_of("d check") == "found 2 disks\n"
    _ = output_of("d remove A")
    expect output_of("d check") == "found 1 disk\n"
    _ = output_of("d remove B")
    expect output_of("d check") == "found 0 disks\n"
  })
}

// Places to scratch on the small disk, and what `check` then says.
table Rehearsal | places: Str | exit_code: Int | bad_spares: Int | lines: Str {
  away_home     | "0:1"       | 0              | 0               | "bad home at 0:1, but page 0 is in the journal\nfound 2 disks"
  only_home     | "0:2"       | 3              | 0               | "bad home at 0:2, so page 1 is lost\nfound 2 disks"
  last_commit   | "1:1"       | 0              | 1               | "bad spare at 1:1\nfound 1 disk"
  both_copies   | "1:1 0:1"   | 3              | 1
    | "bad home at 0:1, so page 0 is lost\nbad spare at 1:1\nfound 1 disk"
  hole          | "2:2"       | 3              | 1
    | "bad spare at 2:2\nrecord 1 is lost, so changes up to it may be missing\nfound 1 disk"
  checkpoint    | "0:0"       | 3              | 1
    | "bad spare at 0:0\nrecord 0 is lost, so changes up to it may be missing\nfound 2 disks"
}

fn Rehearsal.outcome(self) -> CommandResult {
  stderr = warning.repeat(@bad_spares)
  CommandResult { exit_code: @exit_code, stdout: "{@lines}\n", stderr }
}

test "check reports each kind of damage, and changes nothing" with scenarios {
  rehearsal = each(Rehearsal.all)
  with_small_disk(() => {
    _ = output_of("d scratch {rehearsal.places}")
    before = image_bytes()
    expect run_command("d check") == rehearsal.outcome()
    expect image_bytes() == before
  })
}

test "salvage reports what check does, and saves a healthy disk of the same shape" with scenarios {
  rehearsal = each(Rehearsal.all)
  with_small_disk(() => {
    _ = output_of("d scratch {rehearsal.places}")
    before = image_bytes()
    checked = rehearsal.outcome()
    expect run_command("d salvage e")
      == CommandResult { ..checked, stdout: checked.stdout.replace("found", "saved") }
    expect image_bytes() == before
    expect read_file_bytes("e") is some(saved) and saved[..512] == before[..512]
    expect output_of("e check") == "{rehearsal.lines.cut_last('\n').1 else ""}\n"
    expect output_of("e inspect").contains("pages away: 0, free spares: 6 of 7")
  })
}

test "salvage replaces no file, and prints nothing if it can't save" with scenarios {
  with_small_disk(() => {
    _ = output_of("d scratch 0:2")
    write_file("e", "notes")
    before = image_bytes()
    expect run_command("d salvage e") == failure(2, "\"e\": it already exists")
    expect run_command("d salvage d") == failure(2, "\"d\": it already exists")
    expect run_command("d salvage no/e") == failure(2, "\"no/e\": no such file or folder")
    expect image_bytes() == before and read_file_bytes("e") == "notes".bytes

    set_disk_fault(each(:error, :full))
    outcome = run_command("d salvage f")
    expect outcome.exit_code == 2 and outcome.stdout == "" and read_file_bytes("f") is none
  })
}

test "whatever fails, a salvage happens whole or not at all" with scenarios {
  with_small_disk(() => {
    // Each disk is then in its home and in a spare, so one failed read can't change what's saved.
    prepare(["sweep", "scratch 0:0"])
    check_all_or_nothing("d salvage e", reads: ["d list", "e list"])
  })
}

// Here a failed read rightly changes what's saved, and another test says exactly how.
test "through a kill or a power loss, a salvage that drops a commit is all or nothing"
    with scenarios {
  with_small_disk(() => {
    _ = output_of("d scratch 1:1")
    check_all_or_nothing("d salvage e", reads: ["d list", "e list"], except: [:error])
  })
}

test "a salvage acts as if it ran before or after any other command" with scenarios {
  other = each("d put C Myst", "d sweep", "d scratch 1:1 0:1", "d salvage e", "e format --tracks 2")
  (first, second) = each(("d salvage e", other), (other, "d salvage e"))
  with_small_disk(() => check_concurrent(first, second, reads: ["d check", "e list"]))
}

test "a commit that a power cut tore is passed over for an older copy" with scenarios {
  with_small_disk(() => {
    script = "begin\nput A Torn\nput B Torn\nput C Torn\ncommit"
    expect run_command("d run - --cut-power-after 2", input: script).exit_code == 4
    _ = warned_output_of("d sweep")
    _ = output_of("d scratch 0:1")

    // The torn commit is 3, and its entry for page 0 can still be read.
    expect image_bytes().contains("B Torn")
    expect run_command("d salvage e") == CommandResult {
      exit_code: 3,
      stdout: "bad home at 0:1, so page 0 is taken from old commit 2\nsaved 2 disks\n",
    }

    expect output_of("e list") == "A Elite\nB Zork\n"

    _ = output_of("d scratch 1:1")
    expect run_command("d check") == CommandResult {
      exit_code: 3,
      stdout: "bad home at 0:1, so page 0 is lost\nbad spare at 1:1\nfound 1 disk\n",
      stderr: warning,
    }
  })
}

test "an old copy is taken even if it has no disks" with scenarios {
  with_small_disk(() => {
    prepare(["remove B", "sweep", "scratch 0:1"])
    expect run_command("d check") == CommandResult {
      exit_code: 3,
      stdout: "bad home at 0:1, so page 0 is taken from old commit 3\nfound 1 disk\n",
    }
  })
}

test "a disk that a damaged commit was moving keeps its older description" with scenarios {
  long = "0".repeat(300)
  commands = ["put P {long}", "put DV short", "sweep", "put DV {long}", "put Z z", "scratch 73:1"]
  with_standard_disk(commands, () => {
    lines = "bad spare at 73:1\nrecord 4 is lost, so changes up to it may be missing\n"
    expect_loss(lines, disks: 3, stderr: warning)
    expect output_of("e list") == "DV short\nP {long}\nZ z\n"
  })
}
