// Makes a new disk, and finds the journal on a used one.
import ./drive { Address, Drive, has_passed_over }
import ./layout { Layout }
import ./medium { Medium }
import ./recovery { Damage, Record, Records }
import ./sector { Contents, Page, PageNumber, Sector, Serial, Version }
import ./spares { Spares }

// Returns the sectors of a disk whose pages are all home, and whose journal is just a checkpoint.
// Even an unused spare has a checksum, so that one that's been wiped can be told from it.
pub fn format(layout: Layout, pages: [Page]) -> List<Sector> {
  require pages.size == layout.homes.size

  var sectors = layout.shape.addresses().map(address => sector.encode(:unused, address))
  first = layout.spares[0]
  sectors[layout.shape.position(first)] = sector.encode(:checkpoint(0), first)
  for number, home in layout.homes {
    version = Version { number: u16(number), serial: 0, page: pages[number] }
    sectors[layout.shape.position(home)] = sector.encode(:home(version), home)
  }

  sectors
}

// What recovery found.
pub data Mount {
  drive: Drive,               // as the scan left it
  chain: List<Record>,        // the records that count, newest first
  newest: Record,             // the first of those, or else a commit that was cut short
  unreadable: List<Address>,  // spares that are torn or damaged
  spares: Spares,
  away: Map<PageNumber, Version>,  // the newest version of each page that's in the chain
}

// Reads every spare in one pass, since nothing at a fixed place says where the journal is. It
// writes nothing, so a power cut during recovery does no harm.
pub fn recover(layout: Layout) -> Mount {
  claim Medium.write never called

  // Every spare that the chain is in starts out held.
  claim if succeeds { result.spares.all == layout.spares }
  claim if succeeds {
    every record in result.chain {
      every address in record.addresses { result.spares.held.has(address) }
    }
  }

  var drive = Drive(layout.shape.timing), records = Records(), unreadable = List<Address>()
  for address in drive.plan_pass(layout.spares) {
    match read(edit drive, layout, address) {
      none | some(:home(_)) => unreadable.push(address)
      some(contents) => records.add(address, contents)
    }
  }

  chain = records.chain()
  tip = chain[0].serial
  if not unreadable.is_empty() { check_homes(edit drive, layout, tip) }
  spares = Spares(layout.spares, chain.flat_map(record => record.addresses))
  away = recovery.replay(chain.flat_map(record => record.versions))
  if spares.free.is_empty() or away.any((number, _) => number >= layout.homes.size) {
    fail Damage.bad_record(tip)
  }

  Mount { drive, chain, newest: records.newest(), unreadable, spares, away }
}

// An unreadable spare is usually a torn write, but it could be the last commit, gone bad after some
// of its pages went home. Replaying the commits before it would put stale pages over those.
fn check_homes(edit drive: Drive, layout: Layout, tip: Serial) {
  for address in drive.plan_pass(layout.homes) {
    if read(edit drive, layout, address) is some(:home(version)) and version.serial > tip {
      fail Damage.lost_record(version.serial)
    }
  }
}

// Moves the head to a sector and reads it. Returns none if it's torn or damaged.
pub fn read(edit drive: Drive, layout: Layout, address: Address) -> Contents? {
  claim has_passed_over(old drive, drive, address)
  claim Medium.read.calls.size <= 1
  claim if succeeds {
    any Medium.read(position) returned bytes {
      position == layout.shape.position(address) and result == sector.decode(bytes, address)
    }
  }

  drive.pass_over(address)
  sector.decode(Medium.read(layout.shape.position(address)), address)
}
