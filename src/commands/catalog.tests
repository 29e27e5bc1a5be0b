// Keeping a catalog: `format`, `put`, `remove`, `get`, `list` and `sweep`.
import server/scenarios { check_all_or_nothing, check_concurrent }
import ./scenes { Concurrent, output_of, with_small_disk, with_standard_disk }

test "a catalog on a standard disk" with scenarios {
  with_standard_disk([], () => {
    expect output_of("d list") == ""
    expect output_of("d put G2 Zork II") == "commit 1: wrote 3:3 in 33.3 ms\n"
    expect output_of("d put G1 'Elite, disk 1'") == "commit 2: wrote 6:0 in 33.3 ms\n"
    expect output_of("d put G2 Zork II") == "nothing to change\n"
    expect output_of("d list") == "G1 Elite, disk 1\nG2 Zork II\n"
    expect output_of("d sweep") == "swept 2 pages home in 633.3 ms, checkpoint at 4:4\n"
    expect output_of("d remove G1") == "commit 4: wrote 6:0 in 33.3 ms\n"
    expect output_of("d get G2") == "G2 Zork II\n"
    expect output_of("d list") == "G2 Zork II\n"
  })
}

test "two commands at once act as if one ran after the other" (
  first: Concurrent,
  second: Concurrent,
) with scenarios {
  with_small_disk(() => check_concurrent(first.arguments, second.arguments, reads: ["d list"]))
}

test "whatever fails, a command happens whole or not at all" with scenarios {
  command = each("d put A Frontier", "d remove B", "d sweep", "e format --tracks 2")
  with_small_disk(() => check_all_or_nothing(command, reads: ["d list", "e list"]))
}

test "whatever fails, a commit that has to sweep first happens whole or not at all" with scenarios {
  with_small_disk(() => {
    for label in ["C", "D", "E"] { _ = output_of("d put {label} Myst") }
    check_all_or_nothing("d put A Frontier", reads: ["d list"])
  })
}
