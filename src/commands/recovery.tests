// What commands make of a power cut or an unreadable spare, and what `inspect` shows.
import server/scenarios {
  CommandResult, check_all_or_nothing, run_command, set_disk_fault, write_file,
}
import ./scenes {
  Opening, damage, failure, image_bytes, offset_of, output_of, small_spare, warned_output_of,
  warning, with_small_disk, with_standard_disk,
}

test "a power cut at any write keeps exactly the commits that were reported" with scenarios {
  writes = each(0..16)
  with_small_disk(() => {
    script = "begin\nput A 1\nput B 1\ncommit\nidle 2000\n"
      + "begin\nput A 2\nput B 2\ncommit\nbegin\nput A 3\nput B 3\ncommit\nbegin\nput A 4\nput B 4\ncommit"
    outcome = run_command("d run - --cut-power-after {writes}", input: script)

    // The four commits write two sectors each, and the two sweeps write three each.
    expect outcome.exit_code == if writes < 14 { 4 } else { 0 }
    reported = outcome.stdout.count("wrote")
    expected = if reported == 0 { "A Elite\nB Zork\n" } else { "A {reported}\nB {reported}\n" }

    // Writes 2, 3, 9 and 10 are to homes, and the rest are to spares.
    stderr = if writes is 2 | 3 | 9 | 10 | 14 | 15 { "" } else { warning }
    expect run_command("d list") == CommandResult { stdout: expected, stderr }
    put = run_command("d put C Myst")
    expect put == CommandResult { stdout: put.stdout, stderr }
    _ = output_of("d sweep")
    expect output_of("d list") == "{expected}C Myst\n"
  })
}

// The position of the sector that has this text.
fn position_of(text: Str) -> Int {
  (image_bytes().find_bytes(text) else panic("no such sector")) / 512 - 1
}

test "a torn entry can't come back, and undo the commit that took its serial" with scenarios {
  with_small_disk(() => {
    expect run_command("d run - --cut-power-after 0", input: "put A Frontier").exit_code == 4
    torn = position_of("A Frontier")
    expect warned_output_of("d put B Myst").starts_with("commit 3:")
    expect position_of("B Myst") != torn

    // A later write to the torn spare is torn too, and leaves only the zeros at its end.
    var bytes = image_bytes()
    bytes[offset_of(torn) + 256..offset_of(torn + 1)].fill(0)
    write_file("d", bytes)
    expect output_of("d list") == "A Elite\nB Myst\n"
  })
}

test "inspect shows the chain, and what a power cut left" with scenarios {
  with_small_disk(() => {
    script = "begin\nput A 1\nput B 1\ncommit"
    expect run_command("d run - --cut-power-after 1", input: script).exit_code == 4
    expect warned_output_of("d inspect") == """
      recovery took 755.5 ms
      commit 3 was cut short, and doesn't count
      commit 2 at 1:1 has page 0, and links to 1
      commit 1 at 2:2 has page 6, and links to 0
      checkpoint 0 at 0:0
      pages away: 2, free spares: 4 of 7

      track 0
          0 C.*.!..
          1 *#...o.
          2 ..#...o
          3 ...o...
      . home   * home of a page that's away   o free   # entry   C checkpoint   ! unreadable

      """
  })
}

test "a power cut only slows recovery until a writer has opened the disk" with scenarios {
  with_standard_disk([], () => {
    expect run_command("d run - --cut-power-after 0", input: "put A Elite").exit_code == 4
    expect warned_output_of("d inspect").starts_with("recovery took 34566.3 ms\n")
    expect warned_output_of("d sweep") == "swept 0 pages home in 0.0 ms\n"
    expect output_of("d inspect").starts_with("recovery took 16822.1 ms\n")
  })
}

test "a last commit that goes bad is dropped with a warning" with scenarios {
  with_small_disk(() => {
    damage("B Zork")
    expect warned_output_of("d list") == "A Elite\n"
  })
}

// Damages this many of the small disk's free spares, which are on its last four tracks.
fn damage_free_spares(count: Int) {
  var bytes = image_bytes()
  for track in 3..3 + count { bytes[offset_of(small_spare(track)) + 100] ^= 1 }
  write_file("d", bytes)
}

test "every command warns once of the spares that it can't read" with scenarios {
  command = each(Opening.all)
  (count, spares) = each((1, "1 spare"), (2, "2 spares"), (4, "4 spares"))
  with_small_disk(() => {
    damage_free_spares(count)
    outcome = run_command(command.arguments)
    expect outcome.exit_code == command.exit_code
    expect outcome.stderr
      == "floppy: {spares} can't be read, so the latest changes may be missing\n"
        + if command.exit_code == 1 { "floppy: \"Z\" isn't in the catalog\n" } else { "" }
  })
}

test "the warning comes before a command's first write" with scenarios {
  with_small_disk(() => {
    damage("B Zork")
    set_disk_fault(:error)
    outcome = run_command("d put C Myst")
    expect outcome.exit_code == 2 and outcome.stderr.starts_with(warning)
  })
}

test "a disk that recovery refuses gets no warning, and is left untouched" with scenarios {
  command = each(Opening.all)
  with_small_disk(() => {
    damage("A Elite")
    before = image_bytes()
    expect run_command(command.arguments)
      == failure(3, "the disk is damaged: the journal's record 1 can't be read")
    expect image_bytes() == before
  })
}

test "a writer frees every unreadable spare, and a reader changes nothing" with scenarios {
  command = each(Opening.all)
  with_small_disk(() => {
    damage_free_spares(3)
    before = image_bytes()
    expect run_command(command.arguments).exit_code == command.exit_code
    if command is :get | :get_none | :list | :inspect | :report {
      expect image_bytes() == before
    } else {
      expect output_of("d inspect").count("!") == 1  // That one's in the legend.
    }
  })
}

test "freeing a spare doesn't count toward a power cut" with scenarios {
  with_small_disk(() => {
    damage("B Zork")
    write_file("s", "put C Myst")
    expect warned_output_of("d run s --cut-power-after 1").starts_with("commit 2:")
    expect output_of("d list") == "A Elite\nC Myst\n"
  })
}

test "whatever fails as a torn spare is freed, a put happens whole or not at all" with scenarios {
  with_small_disk(() => {
    expect run_command("d run - --cut-power-after 0", input: "put A Frontier").exit_code == 4
    check_all_or_nothing("d put C Myst", reads: ["d list"])
  })
}
