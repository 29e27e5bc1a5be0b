const round_timing = Timing { sectors: 10, sector_us: 100, step_us: 30, settle_us: 150 }

fn at(track: Track, sector: Int) -> Address { Address { track, sector } }

fn drive_at(track: Track, now: Micros) -> Drive { Drive { timing: round_timing, track, now } }

test "a sector that has just started to pass costs a whole turn" {
  expect drive_at(5, 300).start_of(at(5, 3)) == 300
  expect drive_at(5, 301).start_of(at(5, 3)) == 1300
}

test "a move takes a step for each track, and settles once" {
  expect drive_at(5, 0).start_of(at(10, 3)) == 300  // It settles at exactly 5 * 30 + 150.
  expect drive_at(5, 0).start_of(at(0, 3)) == 300
  expect drive_at(5, 0).start_of(at(11, 3)) == 1300
}

test "neighboring sectors follow each other with no wait" {
  var drive = drive_at(2, 0)
  for sector in [8, 9, 0] { drive.pass_over(at(2, sector)) }
  expect drive.now == 1100
}

test "a sector on another track can be sooner than one on this track" {
  expect drive_at(5, 0).soonest([at(5, 7), at(6, 1), at(7, 3)]) == 2
  expect drive_at(5, 0).soonest([at(6, 3), at(5, 3)]) == 0  // A tie goes to the first.
}

test "a pass starts at the nearer end, and takes a track's sectors as they come" {
  addresses = [at(9, 0), at(1, 1), at(4, 2), at(4, 7)]
  expect drive_at(0, 0).plan_pass(addresses) == [at(1, 1), at(4, 7), at(4, 2), at(9, 0)]
  expect drive_at(8, 0).plan_pass(addresses) == [at(9, 0), at(4, 7), at(4, 2), at(1, 1)]
}

test "a pass visits each address once, and never turns back" (
  start: Track,
  addresses: List<Address>,
) {
  plan = drive_at(start, 0).plan_pass(addresses)
  expect plan.sorted_by(a => (a.track, a.sector)) == addresses.sorted_by(a => (a.track, a.sector))
  tracks = plan.map(address => address.track)
  expect tracks.is_sorted() or tracks.reversed().is_sorted()
}
