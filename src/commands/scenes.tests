// What the tests of commands share. They run the real main on a simulated machine, where the image
// is the file d.
import server/scenarios { CommandResult, main_host, read_file_bytes, run_command, write_file }
import ../main

// Runs a scene on a machine that has these files, and no image yet.
pub fn with_machine(files: [(Str, [u8])] = [], scene: fn()) {
  scenarios.run(main.main, autostart: false, files: files, scene)
}

// Runs a scene with 7 tracks of 4 sectors. The checkpoint is at 0:0. A is on page 6 and in commit 1
// at 2:2, and B is on page 0 and in commit 2 at 1:1. The spares on the last four tracks are free.
pub fn with_small_disk(scene: fn()) {
  with_machine(() => {
    prepare(["format --tracks 7 --sectors 4 --spares 1", "put A Elite", "put B Zork"])
    scene()
  })
}

// The position of the small disk's one spare on this track.
pub fn small_spare(track: Int) -> Int { track * 4 + track % 4 }

pub const evening: [u8] = embed "../../examples/evening.txt"

// Runs a scene with a standard disk that these commands have been run on. The file s is `evening`.
pub fn with_standard_disk(commands: [Text], scene: fn()) {
  with_machine(files: [("s", evening)], () => {
    expect output_of("d format") == "formatted 1,200 pages and 240 spares\n"
    prepare(commands)
    scene()
  })
}

// Commands to run two at a time on the small disk.
pub table Concurrent | arguments: Str {
  add                | "d put C Myst"
  replace            | "d put A Frontier"
  remove             | "d remove A"
  sweep              | "d sweep"
  list               | "d list"
  check              | "d check"
}

// Each command that starts by recovering, and how it exits on the small disk.
pub table Opening | arguments: Str  | exit_code: Int = 0 {
  put             | "d put C Myst"  | _
  put_same        | "d put A Elite" | _
  remove          | "d remove A"    | _
  remove_none     | "d remove Z"    | 1
  get             | "d get A"       | _
  get_none        | "d get Z"       | 1
  list            | "d list"        | _
  sweep           | "d sweep"       | _
  inspect         | "d inspect"     | _
  run             | "d run -"       | _
  report          | "d report -"    | _
}

// Runs these commands on the image. Each has to work.
pub fn prepare(commands: [Text]) {
  for command in commands { _ = output_of("d {command}") }
}

// Runs a command that has to work, and returns what it printed.
pub fn output_of(arguments: Str, input: Str = "") -> Text {
  outcome = run_command(arguments, input: input)
  expect outcome == CommandResult { stdout: outcome.stdout }
  outcome.stdout
}

// The same, for a disk with one unreadable spare.
pub fn warned_output_of(arguments: Str) -> Text {
  outcome = run_command(arguments)
  expect outcome == CommandResult { stdout: outcome.stdout, stderr: warning }
  outcome.stdout
}

pub fn failure(exit_code: Int, message: Str) -> CommandResult {
  CommandResult { exit_code, stderr: "floppy: {message}\n" }
}

pub const warning = "floppy: 1 spare can't be read, so the latest changes may be missing\n"

// Runs a command that meets an I/O error after this many calls to the disk. It takes one to open
// the image, one to read its header, and then one for each sector.
pub fn run_with_error(arguments: Str, calls: Int) -> CommandResult {
  main_host().edit_disk(disk => { disk.failing_calls = [calls] })
  run_command(arguments)
}

// Expects `check` and then `salvage e` to print these lines, count this many disks and exit with 3.
// If `error_after` is given, each meets an I/O error after that many calls.
pub fn expect_loss(lines: Str, disks: Int, stderr: Str = "", error_after: Int? = none) {
  for (command, verb) in [("d check", "found"), ("d salvage e", "saved")] {
    outcome = match error_after {
      some(calls) => run_with_error(command, calls)
      none => run_command(command)
    }

    expect outcome
      == CommandResult { exit_code: 3, stdout: "{lines}{verb} {disks} disks\n", stderr }
  }
}

pub fn image_bytes() -> List<u8> { read_file_bytes("d") else panic("no image") }

// Where a sector starts in the image. The header comes first, and is as long as a sector.
pub fn offset_of(position: Int) -> Int { (1 + position) * 512 }

// Damages the sector that has this text.
pub fn damage(text: Str) {
  var bytes = image_bytes()
  bytes[bytes.find_bytes(text) else panic("no such sector")] ^= 1
  write_file("d", bytes)
}

// A long description. With 17 pieces or more, two of them don't fit in a page.
pub fn boxed_set(title: Str, count: Size, piece: Str = "disk") -> Text {
  "{title}: {List.filled_by(count, i => "{piece} {i + 1} of {count}").join(", ")}"
}
