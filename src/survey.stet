// Reads every sector of a disk, however damaged, and finds what's bad and what's left.
import io
import ./bucket { Bucket }
import ./drive { Address }
import ./layout { Layout }
import ./medium { Medium }
import ./rebuild
import ./recovery { Damage, Records, Scan }
import ./remains { Remains }
import ./sector { Contents, PageNumber, Serial, Version }
import ./swept { Swept, is_out_of_date }
import ./warning

pub type Survey {
  pub readonly bad_spares: List<Address>,
  pub readonly bad_homes: List<BadHome>,
  pub readonly lost_record: Serial?,   // the newest, if there are several
  pub readonly buckets: List<Bucket>,  // a sound catalog of what's left, page by page
}

pub data BadHome { address: Address, number: PageNumber, fate: Fate }

// What becomes of a page whose home is bad.
pub type Fate = in_journal | old_copy(Serial) | lost

// It can't fail with an io.Error, so a sector that the computer can't read never stops a rescue.
pub fn Survey.new(layout: Layout) -> Survey fails Damage {
  claim never uses Medium except [Medium.read]
  claim if succeeds { Log.line.calls.size == min(result.bad_spares.size, 1) }

  // A home that's out of date is never used.
  claim before Remains.new(records, homes) {
    every home in homes { not is_out_of_date(home, records) }
  }

  // The lost record is passed on. There's a loss just if a record or a page is lost, even a page
  // that has an old copy.
  claim if succeeds {
    any Remains.new(_, _) returned remains {
      result.lost_record == remains.lost_record
        and result.has_loss()
          == (remains.lost_record is not none or any number: PageNumber {
            number < layout.homes.size and not remains.pages.has(number)
          })
    }
  }

  // The catalog is made of all that's left, and nothing else.
  claim if succeeds {
    any Remains.new(_, _) returned remains {
      any rebuild.buckets(given, _) returned rebuilt {
        identical(given, remains) and result.buckets == rebuilt
      }
    }
  }

  scan = read_spares(layout)
  records = Records(scan)
  homes = read_homes(layout, Swept(records))
  remains = Remains(records, homes.values())
  bad_homes = find_bad_homes(layout, homes, remains)
  bad_spares = layout.spares.filter(address => not scan.has(address))
  if not bad_spares.is_empty() { warning.unreadable_spares(bad_spares.size) }
  buckets = rebuild.buckets(remains, layout.homes.size)
  Survey { bad_spares, bad_homes, lost_record: remains.lost_record, buckets }
}

// An old copy may not be the latest, so its page is still a loss.
pub fn Survey.has_loss(self) -> Bool {
  @lost_record is not none or @bad_homes.any(home => home.fate is not :in_journal)
}

pub fn Survey.disk_count(self) -> Int { @buckets.sum(page => page.items.size) }

// Leaves out the spares that are torn or damaged, or hold what no pager would have put there.
fn read_spares(layout: Layout) -> Scan {
  var scan = Map<Address, Contents>()
  for address in layout.spares {
    contents = read(layout, address) else continue
    if contents is :home(_) { continue }
    if contents is :entry(entry) and not is_catalog_page(layout, entry.version) { continue }
    scan[address] = contents
  }

  without_disputes(scan)
}

// If two sectors disagree about their record, nothing says which is right, so its sectors all go.
fn without_disputes(take scan: Scan) -> Scan {
  var first = Map<Serial, (Serial?, Int)>(), disputed = Set<Serial>()
  for _, contents in scan {
    record = recovery.record_of(contents) else continue
    header = (record.parent, record.size)
    if first.get_or_insert(record.serial, header) != header { _ = disputed.add(record.serial) }
  }

  scan.retain((_, contents) => {
    not (recovery.record_of(contents) is some(record) and disputed.has(record.serial))
  })

  scan
}

// Leaves out the homes that are torn, damaged or out of date.
fn read_homes(layout: Layout, swept: Swept) -> Map<PageNumber, Version> {
  claim if succeeds {
    every number, version in result {
      version.number == number and not swept.is_newer_than(version)
    }
  }

  var homes = Map<PageNumber, Version>()
  for number, address in layout.homes {
    some(:home(version)) = read(layout, address) else continue
    if swept.is_newer_than(version) { continue }
    if version.number == number and is_catalog_page(layout, version) {
      homes[version.number] = version
    }
  }

  homes
}

fn find_bad_homes(
  layout: Layout,
  homes: Map<PageNumber, Version>,
  remains: Remains,
) -> List<BadHome> {
  claim every number: PageNumber {
    if number < layout.homes.size {
      homes.has(number)
        or remains.pages.has(number)
        or any home in result { home.fate is not :in_journal }
    }
  }

  claim every home in result {
    home.number < layout.homes.size and (home.fate is :in_journal) == remains.pages.has(home.number)
  }

  var bad = List<BadHome>()
  for at, address in layout.homes {
    number = u16(at)
    if homes.has(number) { continue }
    bad.push(BadHome { address, number, fate: fate_of(number, remains) })
  }

  bad
}

fn fate_of(number: PageNumber, remains: Remains) -> Fate {
  if remains.pages.has(number) { return :in_journal }
  version = remains.old_copies.get(number) else return :lost
  :old_copy(version.serial)
}

fn is_catalog_page(layout: Layout, version: Version) -> Bool {
  version.number < layout.homes.size and bucket.decode(version.page) is not none
}

// A survey isn't timed, so it has no drive. It never writes, so it can safely take a sector for bad
// if the computer can't read it, or the file ends too soon.
fn read(layout: Layout, address: Address) -> Contents? {
  bytes = Medium.read(layout.shape.position(address)) catch io.Error(_) { return none }
  sector.decode(bytes, address)
}
