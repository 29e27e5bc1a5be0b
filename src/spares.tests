import ./drive { Timing }

const drive_at_rest = Drive(Timing { sectors: 10, sector_us: 100, step_us: 30, settle_us: 150 })
const first = Address { track: 0, sector: 1 }
const second = Address { track: 1, sector: 3 }
const third = Address { track: 0, sector: 8 }

test "a held spare is passed over until a checkpoint frees it" {
  var spares = Spares([first, third, second], [first])
  expect spares.soonest(drive_at_rest) == second
  spares.hold(second)
  expect spares.soonest(drive_at_rest) == third
  spares.hold(third)
  expect spares.free.is_empty()

  spares.release_all_but(third)
  expect spares.free == [first, second]
  expect spares.soonest(drive_at_rest) == first
}
