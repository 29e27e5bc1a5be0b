// Each way that an image goes bad: `scratch`, a home that's put back, a file that's cut short, an
// I/O error and a bad header.
import server/scenarios {
  CommandResult, check_concurrent, read_file_bytes, run_command, write_file,
}
import ./scenes {
  Concurrent, Opening, damage, expect_loss, failure, image_bytes, offset_of, output_of, prepare,
  run_with_error, small_spare, with_small_disk, with_standard_disk,
}

test "scratch zeros just its sectors, even on a disk that recovery refuses" with scenarios {
  with_small_disk(() => {
    damage(each("A Elite", "B Zork"))
    var expected = image_bytes()
    for position in [0, 9, 27] {
      expected[offset_of(position)..offset_of(position + 1)].fill(0)
    }

    expect output_of("d scratch 6:3 0:0 2:1 6:3") == "scratched 3 sectors\n"
    expect output_of("d scratch 0:0") == "scratched 1 sector\n"
    expect image_bytes() == expected
  })
}

test "scratch changes nothing if any place is wrong" with scenarios {
  with_small_disk(() => {
    before = image_bytes()
    expect run_command("d scratch 0:0 7:0") == failure(2, "\"7:0\" isn't on the disk")
    expect run_command("d scratch 0:0 1,1")
      == failure(2, "\"1,1\" isn't a place, which is written TRACK:SECTOR")
    for places in ["", "0:0 -1:0", "0:0 99999999999999999999:0"] {
      expect run_command("d scratch {places}").exit_code == 2
    }

    expect image_bytes() == before
  })
}

test "scratch takes its turn as a writer" with scenarios {
  other = each(Concurrent.all).arguments
  (first, second) = each(("d scratch 1:1 3:3", other), (other, "d scratch 1:1 3:3"))
  with_small_disk(() => check_concurrent(first, second))
}

// Puts a sector back to the bytes that it had in an earlier image.
fn restore(position: Size, earlier: [u8]) {
  var bytes = image_bytes()
  (start, end) = (offset_of(position), offset_of(position + 1))
  bytes[start..end].copy_from(earlier[start..end])
  write_file("d", bytes)
}

test "a home that's put back to its older bytes isn't served, or saved" with scenarios {
  with_standard_disk(["put A one", "sweep"], () => {
    earlier = image_bytes()
    prepare(["put A two", "sweep"])
    restore(15, earlier)

    expect run_command("d get A") == failure(3, "the disk is damaged: page 12 can't be read")
    expect run_command("d salvage e") == CommandResult {
      exit_code: 3,
      stdout: "bad home at 0:15, so page 12 is taken from old commit 3\nsaved 1 disk\n",
    }

    expect output_of("e list") == "A two\n"
  })
}

test "every command treats a home that's out of date like a scratched one" with scenarios {
  command = each(Opening.all.map(it => copy it.arguments) + ["d check", "d salvage e"])
  with_small_disk(() => {
    earlier = image_bytes()
    _ = output_of("d sweep")
    restore(8, earlier)  // This is the home of the page that has A.
    restored = image_bytes()
    outcome = run_command(command, input: "get B\nput A Frontier")
    saved = read_file_bytes("e")

    write_file("d", restored)
    _ = output_of("d scratch 2:0")
    expect run_command(command.replace(" e", " f"), input: "get B\nput A Frontier") == outcome
    expect read_file_bytes("f") == saved
  })
}

// How `check` and `salvage` end, and the image that's saved.
data Rescue { checked: CommandResult, salvaged: CommandResult, saved: List<u8>? }

fn rescue_into(name: Str) -> Rescue {
  before = image_bytes()
  checked = run_command("d check")
  salvaged = run_command("d salvage {name}")
  expect image_bytes() == before
  Rescue { checked, salvaged, saved: read_file_bytes(name) }
}

// Scratches these sectors of the small disk.
fn scratch_positions(positions: [Int]) {
  _ = output_of("d scratch {positions.map(at => "{at / 4}:{at % 4}").join(" ")}")
}

test "an image that lacks its last sector is rescued" with scenarios {
  with_standard_disk(["run s"], () => {
    whole = output_of("d list")
    write_file("d", image_bytes()[..offset_of(1439)])
    expect_loss("bad home at 79:17, so page 1199 is lost\n", disks: 17)
    expect output_of("e list") == whole
  })
}

test "wherever a file is cut after its header, the rest is as if scratched" with scenarios {
  // A sector that lacks just some of its trailing zeros is missing too.
  (whole_sectors, part) = (each(0..28), each(0, 100, 511))
  with_small_disk(() => {
    whole = image_bytes()
    write_file("d", whole[..offset_of(whole_sectors) + part])
    rescue = rescue_into("e")

    write_file("d", whole)
    scratch_positions(List.filled_by(28 - whole_sectors, at => whole_sectors + at))
    expect rescue == rescue_into("f")
  })
}

test "the other commands refuse a file that's cut short, and leave it alone" with scenarios {
  command = each(Opening.all.map(it => copy it.arguments) + ["d scratch 0:0"])
  with_small_disk(() => {
    cut_short = copy image_bytes()[..each(offset_of(0), offset_of(27), offset_of(28) - 1)]
    write_file("d", cut_short)
    expect run_command(command) == failure(2, "the file isn't a whole floppy image")
    expect image_bytes() == cut_short
  })
}

test "one sector that the computer can't read doesn't stop a rescue" with scenarios {
  with_standard_disk(["run s"], () => {
    expect_loss("bad home at 79:17, so page 1199 is lost\n", disks: 17, error_after: 2 + 1439)
    expect output_of("e list") == output_of("d list")
  })
}

test "an I/O error at any sector gives the rescue that scratching it does" with scenarios {
  read = each(0..28)
  with_small_disk(() => {
    checked = run_with_error("d check", 2 + read)
    salvaged = run_with_error("d salvage e", 2 + read)

    // The spares are read first.
    all = List.filled_by(28, position => position)
    scratch_positions([all.sorted_by(position => position != small_spare(position / 4))[read]])
    expect Rescue { checked, salvaged, saved: read_file_bytes("e") } == rescue_into("f")
  })
}

test "an I/O error at the header stops any command, and at a spare, all but a rescue"
    with scenarios {
  with_small_disk(() => {
    before = image_bytes()
    refused = failure(2, "\"d\": the system reported an error")
    for command in ["d check", "d salvage e"] { expect run_with_error(command, 1) == refused }
    for calls in 1..=2 { expect run_with_error("d scratch 1:1", calls) == refused }
    for command in Opening.all {
      for calls in 1..=8 { expect run_with_error(command.arguments, calls) == refused }
    }

    expect image_bytes() == before and read_file_bytes("e") is none
  })
}

test "no command takes a bad or incomplete header, or a file that's too long" with scenarios {
  command = each("d list", "d put C Myst", "d scratch 0:0", "d check", "d salvage e")
  with_small_disk(() => {
    whole = image_bytes()
    var bad_header = copy whole
    bad_header[each(3, 16)] ^= 1
    bytes: List<u8> = each([], copy whole[..511], bad_header, whole + [0])
    write_file("d", bytes)
    expect run_command(command) == failure(2, "the file isn't a whole floppy image")
    expect image_bytes() == bytes and read_file_bytes("e") is none
  })
}
