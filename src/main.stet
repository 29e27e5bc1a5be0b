// floppy IMAGE COMMAND
//
// Reads the command line, opens the image, and turns each failure into a message and an exit code.
import cli
import io
import system
import ./bucket { BadItem, Bucket, Item }
import ./catalog { Change, Refusal }
import ./drive { Drive, SectorCount, SectorTime, SeekTime, Timing }
import ./head
import ./image { Image, NotAnImage }
import ./inspect
import ./layout { Layout, Shape, SparesPerTrack, TrackCount }
import ./medium { Medium, PowerLost }
import ./mount
import ./new_disk
import ./pager { Pager, TooLarge, Vanished }
import ./power_cut { PowerCut }
import ./recovery { Damage }
import ./report
import ./scratch { BadPlace }
import ./script { BadLine, Step }
import ./session { Stopped }
import ./spares { Spares }
import ./survey { Survey }
import ./wording

// These make the pager's claims cover every sector that's changed, and every spare that's held or
// freed. A refresh also writes a sector, but Image.refresh claims that it's with the bytes that
// were there. The one other writer is the command whose job is damage.
claim never uses files except [
  files.read,
  image.create,
  io.open_to_write,
  io.File.lock,
  io.File.write_at,
  Disk.sync,
]

claim never uses io.File.write_at except [image.create, Image.write]
claim never uses Medium.write except [Pager.write, Medium.refresh, scratch.wipe]
claim never uses scratch.wipe except [scratch_places]
claim never uses Medium.refresh except [pager.save_again]
claim never uses Spares.new except [mount.recover]
claim never uses Spares.hold except [Pager.write_spare]
claim never uses Spares.release_all_but except [Pager.write_checkpoint]

// The head and the clock move for each read and write, and otherwise only time passes, while idle.
// A plan moves its own copy of the drive. Scratching and surveying have no drive.
claim never uses Medium.read except [head.read_bytes, Medium.refresh, scratch.wipe, Survey.new]
claim never uses Survey.new except [examine]
claim never uses Drive.new except [mount.recover]
claim never uses Drive.pass_over except [head.read_bytes, Pager.write, Drive.plan_pass]
claim never uses Drive.rest_until except [Pager.idle]

// Every command but `check` and `salvage` needs a whole file.
claim never uses image.open_to_rescue except [examine]

// Keeps a catalog of disks on a simulated floppy, which commits wherever its head is.
data Usage { image: Text, command: CommandOf<Text, Words, Text, Text> }

// The same command line, with its files, and with the words after put's label as they were typed.
// `read_options` says why there are two.
data Options { image: cli.File, command: Command }
type Command = CommandOf<cli.AnyText, cli.Rest, cli.FileOrDash, cli.File>

type CommandOf<Label, Description, Script, New> =
  | format(Format)  // make a new image, with an empty catalog
  | put(label: Label, description: Description)  // add a disk, or change its description
  | remove(label: Text)  // take a disk out of the catalog
  | get(label: Text)  // print one disk
  | list  // print every disk, in order of label
  | sweep  // carry the journal's pages home, and free its spares
  | inspect  // show the commits that recovery finds, and a map of the disk
  | run(script: Script, Run)  // carry out a script, and print where each commit went
  | report(script: Script)  // time a script against fixed journals, changing nothing
  | scratch(place: Words)  // fill the sector at each TRACK:SECTOR with zeros, as damage
  | check  // read every sector, and say what's damaged and how many disks are left
  | salvage(new: New)  // check the disk, and save what's left in a new image

type Words = List<Text> where it.size > 0

// The defaults are those of a 3.5-inch disk that holds 1.44 MB and turns 300 times a minute.
data Format {
  tracks: TrackCount = 80,         // tracks on the disk
  sectors: SectorCount = 18,       // sectors on each track
  spares: SparesPerTrack = 3,      // how many of those are spares
  sector_us: SectorTime = 11_111,  // microseconds for a sector to pass the head
  step_us: SeekTime = 3000,        // microseconds to cross one track
  settle_us: SeekTime = 15_000,    // microseconds to settle after a move
}
  where layout.is_usable(tracks, sectors, spares),
    "--spares has to be less than --sectors, and the whole disk needs at least 5 spares"

data Run {
  cut_power_after: Size?,  // write N sectors, and lose power in the middle of the next
}

Usage is cli.Cli { image as "IMAGE", command as "COMMAND" }
Options is cli.Cli { image as "IMAGE", command as "COMMAND" }

// The script's step on this line was done, and no later one.
data OutputLost { line: Int, error: io.Error }

// A page or a record is lost, as the output has already said.
data Loss {}

const exit_refused: u8 = 1
const exit_unusable: u8 = 2
const exit_damaged: u8 = 3
const exit_power_lost: u8 = 4

fn main() -> u8 {
  options = read_options() catch e { return cli.report(e) }
  run(options.image.path(), options.command) catch e {
    return match e {
      Refusal(refusal) => io.report(exit_refused, "floppy: {refusal}")
      TooLarge(refusal) => io.report(exit_refused, "floppy: {refusal}")
      Stopped(stop) => io.report(exit_refused, "floppy: line {stop.line}: {stop.message}")
      BadLine(bad) => io.report(exit_unusable, "floppy: line {bad.line}: {bad.message}")
      OutputLost(lost) =>
        io.report(exit_unusable, "floppy: stopped after the step on line {lost.line}: {lost.error}")
      BadPlace(problem) => io.report(exit_unusable, "floppy: {problem}")
      BadItem(problem) => io.report(exit_unusable, "floppy: {problem.message}")
      io.Error(error) => io.report(exit_unusable, "floppy: {error}")
      NotAnImage(_) => io.report(exit_unusable, "floppy: the file isn't a whole floppy image")
      Vanished(_) => io.report(exit_unusable, "floppy: an earlier write wasn't saved, so try again")
      Damage(damage) => io.report(exit_damaged, "floppy: the disk is damaged: {damage}")
      Loss(_) => exit_damaged
      PowerLost(_) => io.report(exit_power_lost, "floppy: the drive lost power during a write")
    }
  }

  0
}

// Parses the command line as a Usage for the help and the errors, and then as Options for the
// values. With only one shape, `put` would go wrong:
//
// - A plain list of words, as in Usage, takes the -h in `put C Type setup -h` as a call for help,
//   and drops the -- from `put C Doom -- demo`. Only a `cli.Rest` keeps them.
// - A Rest, as in Options, may be empty. So the help would call the description optional, and
//   `put C` wouldn't be told that it has too few arguments.
// - No type of label is right before a Rest. A Text refuses `put -3 text`, and an AnyText lets
//   `put -A text` store a disk, where it should report an unknown option.
fn read_options() -> Options {
  var args = Env.args().map(arg => "{arg}")

  // A -- after put's label keeps Usage from looking for options in the description. If that word is
  // really an option, it ends the parse first.
  if args is [_, "put", first, ..] and first != "--" { args.insert(3, "--") }
  _ = cli.parse<Usage>("floppy", args)
  cli.read<Options>("floppy")
}

fn run(path: Path, command: Command) {
  match command {
    :format(options) => format(path, options)
    :put(label, words) => change(path, :put(Item(label.text(), words.texts().join(" "))))
    :remove(label) => change(path, :remove(label))
    :get(label) => get(path, label)
    :list => list(path)
    :sweep => sweep(path)
    :inspect => show_journal(path)
    :run(file, options) => run_script(path, read_script(file), options)
    :report(file) => print_report(path, read_script(file))
    :scratch(places) => scratch_places(path, places)
    :check => check(path)
    :salvage(file) => salvage(path, file.path())
  }
}

fn format(path: Path, options: Format) {
  Format { tracks, sectors, spares, sector_us, step_us, settle_us } = options
  timing = Timing { sectors, sector_us, step_us, settle_us }
  shape = Shape { tracks, spares_per_track: spares, timing }
  disk_layout = Layout(shape, :scattered)
  pages = List.filled(disk_layout.homes.size, bucket.encode(Bucket {}))
  image.create(path, shape, new_disk.sectors_of(disk_layout, pages))
  Console.print(
    "formatted {pages.size.with_noun("page", "pages")} and {shape.spare_count()} spares"
  )
}

fn change(path: Path, wanted: Change) {
  claim if succeeds { catalog.apply returned _ and catalog.apply never failed }

  disk = image.open(path, :read_write)
  var pager = disk.open_pager()
  with Medium = disk {
    Console.print(wording.commit(catalog.apply(edit pager, [wanted])))
  }
}

fn get(path: Path, label: Str) {
  disk = image.open(path, :read_only)
  var pager = disk.open_pager()
  item = with Medium = disk {
    catalog.get(edit pager, label) else fail Refusal.not_found(label)
  }

  Console.print(item.line())
}

fn list(path: Path) {
  disk = image.open(path, :read_only)
  var pager = disk.open_pager()

  // The image is closed before printing, so that a slow reader doesn't keep writers waiting.
  items = with Medium = take disk { catalog.list(edit pager) }
  for item in items { Console.print(item.line()) }
}

fn sweep(path: Path) {
  claim if succeeds { Pager.sweep returned _ and Pager.sweep never failed }

  disk = image.open(path, :read_write)
  var pager = disk.open_pager()
  with Medium = disk { Console.print(wording.sweep(pager.sweep())) }
}

fn show_journal(path: Path) {
  disk = image.open(path, :read_only)
  disk_layout = disk.layout()
  found = with Medium = take disk { mount.recover(disk_layout) }
  Console.print(inspect.describe(disk_layout, found))
}

fn read_script(file: cli.FileOrDash) -> List<Step> {
  script.parse(io.reader_or_stdin(file.path()).read_all())
}

fn run_script(path: Path, steps: [Step], options: Run) {
  // After a failure, the pager may not know what's on the disk.
  claim before session.perform(_, _) { session.perform never failed }
  claim if succeeds { session.perform never failed }

  // No step starts until what the last one did has left the program, so the output shows how far a
  // script got.
  claim before session.perform(_, _) {
    after session.perform returned _ { io.write_stdout returned _ }
  }

  disk = image.open(path, :read_write)
  var pager = disk.open_pager()
  with Medium = disk, Medium = PowerCut { writes_left: options.cut_power_after } {
    for step in steps {
      outcome = session.perform(edit pager, step)
      io.write_stdout("{wording.outcome(outcome)}\n") catch e {
        fail OutputLost { line: step.line, error: e }
      }
    }
  }
}

fn print_report(path: Path, steps: [Step]) {
  disk = image.open(path, :read_only)
  var pager = disk.open_pager()
  pages = with Medium = take disk {
    List.filled_by(pager.page_count(), number => pager.read(u16(number)))
  }

  Console.print(report.compare(pager.layout.shape, pages, steps))
}

fn scratch_places(path: Path, places: [Text]) {
  claim never uses mount.recover
  claim before scratch.wipe(wiped) { scratch.positions_of(places, _) returned wiped }
  claim if succeeds { scratch.wipe returned _ }

  disk = image.open(path, :read_write)
  positions = scratch.positions_of(places, disk.layout().shape)
  with Medium = disk { scratch.wipe(positions) }
  Console.print("scratched {positions.size.with_noun("sector", "sectors")}")
}

fn check(path: Path) {
  claim never uses files except [examine]

  (_, found) = examine(path)
  print_survey(found, "found")
}

fn salvage(path: Path, new_path: Path) {
  // All that it writes is one new file, and it prints nothing until that has been saved.
  claim never uses files except [examine, io.save_new]
  claim before Console.print(_) { io.save_new returned _ }
  claim never uses Stdout except [Console.print]

  (disk_layout, found) = examine(path)
  pages = found.buckets.map(page => bucket.encode(page))
  image.create(new_path, disk_layout.shape, new_disk.sectors_of(disk_layout, pages))
  print_survey(found, "saved")
}

// The image is closed by the time that this returns, so that writers aren't kept waiting.
fn examine(path: Path) -> (Layout, Survey) {
  claim io.open_to_write never called and io.File.write_at never called

  disk = image.open_to_rescue(path)
  disk_layout = disk.layout()
  with Medium = take disk { (disk_layout, Survey(disk_layout)) }
}

fn print_survey(found: Survey, verb: Str) {
  claim fails == found.has_loss()

  for line in wording.damage(found) { Console.print(line) }
  Console.print("{verb} {found.disk_count().with_noun("disk", "disks")}")
  if found.has_loss() { fail Loss {} }
}
