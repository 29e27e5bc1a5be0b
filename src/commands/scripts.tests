// `run` and `report`, which carry out a script.
import server/scenarios {
  check_all_or_nothing, read_file_bytes, run_command, start_command, write_file,
}
import ./scenes { evening, failure, image_bytes, output_of, with_small_disk, with_standard_disk }

test "a script commits, looks up and idles" with scenarios {
  with_small_disk(() => {
    write_file("s", "begin\nremove A\nput C Myst\ncommit\nget A\nget C\nidle 120\nidle 2000\n")
    expect output_of("d run s") == """
      commit 3: wrote 5:1 4:0 in 66.7 ms
      no disk A
      found C Myst
      idle: swept 1 page home in 66.7 ms, 2 still away
      idle: swept 2 pages home in 168.9 ms, checkpoint at 6:2

      """
    expect output_of("d list") == "B Zork\nC Myst\n"
  })
}

test "a script may start with a byte order mark" with scenarios {
  (command, source) = (each("run", "report"), each("s", "-"))
  with_small_disk(() => {
    script = "\u{feff}put C Myst\r\n"
    write_file("s", script)
    expect output_of("d {command} {source}", input: script).contains("commit")
  })
}

test "a script from an old Mac does what the same script with line feeds does" with scenarios {
  command = each("run", "report")
  with_standard_disk([], () => {
    write_file("mac", evening.replace("\n", "\r"))
    _ = output_of("e format")
    expect output_of("d {command} mac") == output_of("e {command} s")
    expect read_file_bytes("e") == image_bytes()
  })
}

test "a script with a mistake changes nothing, and a refused commit stops one" with scenarios {
  with_small_disk(() => {
    expect run_command("d run -", input: "remove A\nidle soon")
      == failure(2, "line 2: idle takes a whole number of milliseconds")

    stopped = run_command("d run -", input: "remove A\nbegin\nremove B\nremove C\ncommit\nput D x")
    expect stopped.exit_code == 1
    expect stopped.stderr == "floppy: line 2: \"C\" isn't in the catalog\n"

    many = List.filled_by(6, i => "put L{i} {"x".repeat(470)}\n").join("")
    expect run_command("d run -", input: "begin\n{many}commit").stderr
      .contains("the journal holds 5")
    expect output_of("d list") == "B Zork\n"
  })
}

test "a script whose reader has gone says where it stopped" with scenarios {
  with_small_disk(() => {
    command = start_command("d run -")
    command.close_output()
    command.type_text("# Two more.\nput C Myst\nput D Doom\n")
    command.close_input()
    expect command.wait_for_exit(10s) == 2
    expect command.stderr().starts_with("floppy: stopped after the step on line 2: ")
    expect output_of("d list") == "A Elite\nB Zork\nC Myst\n"
  })
}

test "whatever fails, a group of changes and the sweep after it are all or nothing" with scenarios {
  with_small_disk(() => {
    script = "begin\nput A Frontier\nput B Zork II\nput C Myst\ncommit\nidle 2000"
    check_all_or_nothing("d run -", input: script, reads: ["d list"])
  })
}

test "a report times the same commits as a run, and leaves the image alone" with scenarios {
  with_standard_disk([], () => {
    before = read_file_bytes("d")
    expect output_of("d report s") == """
                             scattered  fixed at edge  fixed mid-disk
      commits                       18             18              18
      journal write, mean      35.2 ms       159.9 ms         93.2 ms
      journal write, worst    155.6 ms       211.1 ms        111.1 ms
      whole commit, mean      286.4 ms       444.4 ms        325.9 ms
      whole commit, worst     988.9 ms       833.3 ms        977.8 ms
      forced sweeps                  0              0               0
      all waiting            5899.5 ms      8277.3 ms       6432.9 ms
      sweeping while idle    2555.5 ms      3900.0 ms       3344.4 ms
      recovery              16822.1 ms      3066.6 ms       3211.1 ms

      """
    expect read_file_bytes("d") == before

    real_run = output_of("d run s")
    expect real_run.count("wrote") == 18 and real_run.contains("in 155.6 ms")
    expect output_of("d inspect").starts_with("recovery took 16822.1 ms\n")
  })
}

test "a report starts from the image's catalog" with scenarios {
  with_small_disk(() => {
    expect output_of("d report -", input: "remove A").contains("commits")
    expect run_command("d report -", input: "remove C").exit_code == 1
  })
}
