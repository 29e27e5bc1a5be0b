// How main reads its command line, and reports a failure. The tests of what each command does are
// in commands/.
import shlex
import server/scenarios { run_command, write_file }
import ./commands/scenes { damage, failure, output_of, with_small_disk }

test "the help lists every command" with scenarios {
  with_small_disk(() => {
    expect output_of("d --help") == """
      usage: floppy IMAGE COMMAND
      Keeps a catalog of disks on a simulated floppy, which commits wherever its head is.
        format                    make a new image, with an empty catalog
        put LABEL DESCRIPTION...  add a disk, or change its description
        remove LABEL              take a disk out of the catalog
        get LABEL                 print one disk
        list                      print every disk, in order of label
        sweep                     carry the journal's pages home, and free its spares
        inspect                   show the commits that recovery finds, and a map of the disk
        run SCRIPT                carry out a script, and print where each commit went
        report SCRIPT             time a script against fixed journals, changing nothing
        scratch PLACE...          fill the sector at each TRACK:SECTOR with zeros, as damage
        check                     read every sector, and say what's damaged and how many disks are left
        salvage NEW               check the disk, and save what's left in a new image
        -h, --help

      """
  })
}

test "each kind of failure has its message and exit code" with scenarios {
  with_small_disk(() => {
    expect run_command("d get C") == failure(1, "\"C\" isn't in the catalog")
    expect run_command("d remove C") == failure(1, "\"C\" isn't in the catalog")
    expect run_command("d put 'C 1' x") == failure(2, "a label has to be one printable word")
    expect run_command("d format") == failure(2, "\"d\": it already exists")
    expect run_command("e put A x") == failure(2, "\"e\": no such file or folder")
    expect run_command("e format --spares 18").exit_code == 2
    expect run_command("e format --tracks 1").exit_code == 2
    write_file("e", "notes")
    expect run_command("e put A x") == failure(2, "the file isn't a whole floppy image")

    damage("A Elite")
    expect run_command("d list")
      == failure(3, "the disk is damaged: the journal's record 1 can't be read")
  })
}

test "put keeps words that look like options" with scenarios {
  description = each("Doom -- shareware", "Type setup -h", "Use pkunzip -d", "--help", "--")
  with_small_disk(() => {
    expect output_of("d put C {description}").starts_with("commit 3:")
    expect output_of("d get C") == "C {description}\n"
  })
}

type Word = end_of_options | short_help | long_help | short(Text) | long(Text) | plain(Text)

fn Word.typed(self) -> Text {
  match self {
    :end_of_options => "--"
    :short_help => "-h"
    :long_help => "--help"
    :short(name) => "-{name}"
    :long(name) => "--{name}"
    :plain(text) => text
  }
}

test "put stores exactly the words after its label, if a description can hold them" (
  words: List<Word>,
) with scenarios {
  // No command line can hold a NUL.
  typed = words.map(word => word.typed().replace("\0", ""))
  description = typed.join(" ")
  is_valid = not description.is_blank()
    and description.chars.all(c => not c.is_unsafe_to_print())
    and description.size <= 475

  with_small_disk(() => {
    exit_code = run_command("d put {each("C", "-- C")} {shlex.join(typed)}").exit_code
    expect exit_code == if is_valid { 0 } else { 2 }
    expect output_of("d list")
      == "A Elite\nB Zork\n{if is_valid { "C {description}\n" } else { "" }}"
  })
}

test "up to its label, put is read like any other command" with scenarios {
  with_small_disk(() => {
    for arguments in ["d put --help", "d put -h C Myst"] {
      expect output_of(arguments).starts_with("usage: floppy IMAGE put LABEL DESCRIPTION...\n")
    }

    expect run_command("d put -A text") == failure(2, "unknown option -A (see --help)")
    expect run_command("d put C")
      == failure(2, "too few arguments for LABEL DESCRIPTION...: expected at least 2 (see --help)")
    _ = output_of("d put -- -A text")
    _ = output_of("d put -3 text")
    expect output_of("d list") == "-3 text\n-A text\nA Elite\nB Zork\n"
  })
}
