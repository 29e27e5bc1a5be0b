// Recovers a disk: reads its spares, and finds the journal among them.
import ./drive { Address, Drive }
import ./head
import ./layout { Layout }
import ./medium { Medium }
import ./recovery { Damage, Record, Records, Scan, are_pages_of, is_chain, serial_in }
import ./sector { Contents, PageNumber, Serial, Version }
import ./spares { Spares }
import ./swept { Swept, is_out_of_date }
import ./warning

// What recovery found.
pub type Mount {
  pub readonly drive: Drive,  // as the scan left it
  pub readonly chain: List<Record>,  // the records that count, newest first
  pub readonly newest: Record,  // the first of those, or else a commit that was cut short
  pub readonly unreadable: List<Address>,  // spares that are torn or damaged
  pub readonly spares: Spares,
  pub readonly away: Map<PageNumber, Version>,
  pub readonly swept: Swept,
  pub readonly scan: Scan,
}
  // No readable spare has a serial past the newest record's.
  claim @newest.matches(@scan) and every _, contents in @scan {
    if serial_in(contents) is some(serial) { serial <= @newest.serial }
  }

  // The chain runs from there to a checkpoint, and each of its records is all on the disk.
  claim is_chain(@chain, @newest)
  claim every record in @chain { record.matches(@scan) }

  // The spares that it's in start out held, and no others. None of them is taken for unreadable.
  claim every record in @chain {
    every address in record.addresses { @spares.held.has(address) }
  }
  claim every address in @spares.held {
    any record in @chain { record.addresses.has(address) }
  }
  claim every address in @unreadable { @spares.free.has(address) }
  claim @spares.free.size > 0

  // The pages that are away are the chain's, each in its newest version.
  claim are_pages_of(@away, @chain)
  claim every _, version in @away { version.serial <= @chain[0].serial }

// Reads every spare in one pass, since nothing at a fixed place says where the journal is. It
// writes nothing to the disk, so a power cut during recovery does no harm.
pub fn recover(layout: Layout) -> Mount {
  claim Medium.write never called
  claim if succeeds { is_scan_of(layout, result.scan) }
  claim if succeeds {
    result.spares.all == layout.spares and result.drive.timing == layout.shape.timing
  }

  claim if succeeds {
    every number, _ in result.away { number < layout.homes.size }
  }

  claim if succeeds {
    every spare in layout.spares { result.scan.has(spare) != result.unreadable.has(spare) }
  }

  // A spare that the computer couldn't read may hold a commit, so it isn't taken for a torn one.
  claim if succeeds { Medium.read never failed }

  claim if succeeds and not result.unreadable.is_empty() {
    has_checked_homes(layout, result.chain[0].serial)
  }

  // It knows every home that the spares show to be out of date, and suspects no other.
  claim if succeeds {
    any Records.new(scan) returned records {
      scan == result.scan and every home: Version {
        result.swept.is_newer_than(home) == is_out_of_date(home, records)
      }
    }
  }

  // An unreadable spare may have held the last commit, so no caller gets to go on without it until
  // the user has been warned. A disk that's refused gets no warning.
  claim if succeeds { Log.line.calls.size == min(result.unreadable.size, 1) }
  claim if fails { Log.line never called }

  var drive = Drive(layout.shape.timing)
  scan = scan_spares(edit drive, layout)
  unreadable = layout.spares.filter(address => not scan.has(address))
  records = Records(scan)
  chain = records.chain()
  tip = chain[0].serial
  prove every record in chain { record.matches(scan) }
  prove every record in chain {
    every address in record.addresses { scan.has(address) }
  }

  prove every record in chain {
    every version in record.versions { version.serial <= tip }
  }

  if not unreadable.is_empty() { check_homes(edit drive, layout, tip) }
  spares = Spares(layout.spares, recovery.addresses_in(chain))
  prove every address in spares.held { scan.has(address) }
  away = recovery.pages_in(chain)
  if spares.free.is_empty() or away.any((number, _) => number >= layout.homes.size) {
    fail Damage.bad_record(tip)
  }

  swept = Swept(records)
  found = Mount { drive, chain, newest: records.newest(), unreadable, spares, away, swept, scan }
  if not found.unreadable.is_empty() { warning.unreadable_spares(found.unreadable.size) }
  found
}

// Leaves out the spares that are torn or damaged.
fn scan_spares(edit drive: Drive, layout: Layout) -> Scan {
  claim drive.timing == old drive.timing
  claim if succeeds { is_scan_of(layout, result) }
  claim if succeeds { Medium.read never failed }

  var scan = Map<Address, Contents>()
  scan.reserve(layout.spares.size)
  plan = drive.plan_pass(layout.spares)
  for at, address in plan {
    invariant every spare, _ in scan { plan[..at].has(spare) }
    invariant every spare in plan[..at] { was_scanned(scan, spare) }

    if head.read(edit drive, layout, address) is some(contents) and contents is not :home(_) {
      scan[address] = contents
    }
  }

  scan
}

// Whether every spare has been read, and the scan has what each readable one held, and no more.
spec fn is_scan_of(layout: Layout, scan: Scan) -> Bool {
  every address, _ in scan { layout.spares.has(address) }
    and every spare in layout.spares { was_scanned(scan, spare) }
}

spec fn was_scanned(scan: Scan, spare: Address) -> Bool {
  any head.read(_, _, address) returned contents {
    address == spare and scan.get(spare) == if contents is some(:home(_)) { none } else { contents }
  }
}

// An unreadable spare is usually a torn write, but it could be the last commit, gone bad after some
// of its pages went home. Replaying the commits before it would put stale pages over those.
fn check_homes(edit drive: Drive, layout: Layout, tip: Serial) {
  claim drive.timing == old drive.timing
  claim if succeeds { has_checked_homes(layout, tip) }
  claim if succeeds { Medium.read never failed }

  plan = drive.plan_pass(layout.homes)
  for address in plan {
    invariant Medium.read never failed

    if head.read(edit drive, layout, address) is some(:home(version)) and version.serial > tip {
      fail Damage.lost_record(version.serial)
    }
  }
}

spec fn has_checked_homes(layout: Layout, tip: Serial) -> Bool {
  every home in layout.homes { was_not_past(home, tip) }
}

spec fn was_not_past(home: Address, tip: Serial) -> Bool {
  any head.read(_, _, address) returned contents {
    address == home and if contents is some(:home(version)) { version.serial <= tip }
  }
}
