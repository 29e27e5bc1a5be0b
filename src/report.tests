import ./disks { page_of, small_shape }

fn timings_of(placement: Placement, lines: Str) -> Timings {
  measure(Layout(small_shape, placement), List.filled(16, page_of(0)), script.parse(lines))
}

// A hashes to page 12. In both layouts, its home is on track 3.
test "one commit's timing, worked by hand" {
  // The home is sector 1. The spare at 2:2 comes too soon, and the one at 3:3 is next.
  scattered = timings_of(:scattered, "put A x")
  expect scattered.journal_writes == [200]

  // The home is sector 2. Track 0 is 140 away, in time for sector 5.
  expect timings_of(:edge, "put A x").journal_writes == [300]
  expect scattered.commits == [scattered.waiting] and scattered.waiting > 200
}

test "a sweep counts as waiting only if a commit was forced to do it" {
  puts = List.filled_by(7, i => "put A {i}\n")
  hurried = timings_of(:scattered, puts.join(""))
  expect hurried.forced_sweeps == 1 and hurried.idle_sweeping == 0
  expect hurried.commits[6] > hurried.journal_writes[6]

  rested = timings_of(:scattered, puts.join("idle 1000\n"))
  expect rested.forced_sweeps == 0 and rested.idle_sweeping > 0
  expect rested.waiting == rested.commits.sum()
}

// The journal has room for six commits of one page between sweeps.
test "every forced sweep is counted" {
  (commits, sweeps) = each((6, 0), (7, 1), (12, 1), (13, 2), (19, 3))
  puts = List.filled_by(commits, i => "put A {i}\n")
  expect timings_of(each(Placement.all), puts.join("")).forced_sweeps == sweeps
}

test "a put that changes nothing waits for its reads, as a get does" {
  placement = each(Placement.all)
  at_home = "put A x\nidle 1000\n"
  unchanged = timings_of(placement, "{at_home}put A x")
  expect unchanged.waiting > timings_of(placement, at_home).waiting
  expect unchanged == timings_of(placement, "{at_home}get A")
}

test "a script with no commits has no averages" {
  expect compare(small_shape, List.filled(16, page_of(0)), []).count(" -") == 12
}
