// Works out, from what the spares hold, which commits count and what their pages are.
//
// Most spares hold leftovers: commits that went home long ago, or that a power cut interrupted. The
// ones that count are found by following links back from the newest, as far as a checkpoint.
import ./drive { Address }
import ./sector { Contents, PageNumber, Serial, Version }

// What no power cut could have done to a disk.
pub type Damage = no_journal | lost_record(Serial) | bad_record(Serial) | bad_page(PageNumber)

pub Damage is Shown {
  fn text(self) -> LogLine {
    match self {
      :no_journal => "no spare holds a commit or a checkpoint"
      :lost_record(serial) => "the journal's record {serial} can't be read"
      :bad_record(serial) => "the journal's record {serial} is impossible"
      :bad_page(number) => "page {number} can't be read"
    }
  }
}

// As much of one commit or checkpoint as was found. A checkpoint has no parent and no versions.
pub data Record {
  serial: Serial,
  parent: Serial?,
  size: Int,  // how many sectors it has when it's whole
  addresses: List<Address> = [],
  versions: List<Version> = [],
}

pub fn Record.is_whole(self) -> Bool { @addresses.size == @size }

// What each readable spare holds.
pub type Scan = Map<Address, Contents>

// Whether this sector is one of the record's, and the record has its page if it's an entry.
spec fn Record.has_sector(self, address: Address, contents: Contents) -> Bool {
  @addresses.has(address) and match contents {
    :checkpoint(serial) => @serial == serial and @parent is none and @size == 1
    :entry(entry) => @serial == entry.version.serial
      and @parent == entry.parent
      and @size == entry.commit_size
      and @versions.has(entry.version)
    :unused | :home(_) => false
  }
}

pub spec fn serial_in(contents: Contents) -> Serial? {
  match contents {
    :checkpoint(serial) => serial
    :entry(entry) => entry.version.serial
    :unused | :home(_) => none
  }
}

// Whether the record is made of the scan's sectors that have its serial: all of them, once each,
// and nothing else.
pub spec fn Record.matches(self, scan: Scan) -> Bool {
  every address in @addresses {
    @addresses.count_of(address) == 1
      and scan.get(address) is some(contents)
      and @has_sector(address, contents)
  }
    and every address, contents in scan {
      if serial_in(contents) == @serial { @addresses.has(address) }
    }
    and every version in @versions {
      version.serial == @serial and any address in @addresses {
        scan.get(address) is some(:entry(entry)) and entry.version == version
      }
    }
}

pub type Records { pub readonly by_serial: Map<Serial, Record> }
  claim every serial, record in @by_serial { record.serial == serial }

// Gathers the sectors of each commit and checkpoint.
pub fn Records.new(scan: Scan) -> Records {
  claim if succeeds {
    every _, record in result.by_serial { record.matches(scan) }
  }

  claim if succeeds {
    every _, contents in scan {
      if serial_in(contents) is some(serial) { result.by_serial.has(serial) }
    }
  }

  var by_serial = Map<Serial, Record>()
  for address, contents in scan {
    invariant every serial, record in by_serial { record.serial == serial }
    invariant every _, record in by_serial {
      every place in record.addresses {
        not _rest.has(place)
          and record.addresses.count_of(place) == 1
          and scan.get(place) is some(held)
          and record.has_sector(place, held)
      }
    }

    invariant every place, held in scan {
      if not _rest.has(place) and serial_in(held) is some(serial) {
        by_serial.get(serial) is some(record) and record.addresses.has(place)
      }
    }

    invariant every _, record in by_serial {
      every version in record.versions {
        version.serial == record.serial and any place in record.addresses {
          scan.get(place) is some(:entry(entry)) and entry.version == version
        }
      }
    }

    found = record_of(contents) else continue
    edit record = by_serial.get_or_insert(found.serial, found)
    if record.parent != found.parent or record.size != found.size {
      fail Damage.bad_record(found.serial)
    }

    record.addresses.push(address)
    if contents is :entry(entry) { record.versions.push(entry.version) }
  }

  Records { by_serial }
}

// The record that a sector says it's part of, with none of its sectors yet.
pub fn record_of(contents: Contents) -> Record? {
  match contents {
    :checkpoint(serial) => Record { serial, parent: none, size: 1 }
    :entry(entry) => Record {
      serial: entry.version.serial,
      parent: entry.parent,
      size: entry.commit_size,
    }
    :unused | :home(_) => none
  }
}

// The record with the highest serial, whole or not.
pub fn Records.newest(self) -> read Record {
  claim fails == @by_serial.is_empty()
  claim if succeeds { @by_serial.get(result.serial) == result }
  claim if succeeds {
    every serial, _ in @by_serial { serial <= result.serial }
  }

  serial = @by_serial.keys().max() else fail Damage.no_journal
  @by_serial[serial]
}

pub fn Records.newest_checkpoint(self) -> Serial? {
  claim if result is some(serial) {
    @by_serial.get(serial) is some(record) and record.parent is none
  }

  claim every serial, record in @by_serial {
    if record.parent is none { result is some(newest) and serial <= newest }
  }

  @by_serial.filter_map((serial, record) => if record.parent is none { serial } else { none }).max()
}

// Whether these records are whole, and link back in order to a checkpoint. They start at the newest
// record, or at that one's parent if it was cut short.
pub spec fn is_chain(chain: [Record], newest: Record) -> Bool {
  chain.size > 0
    and chain[chain.size - 1].parent is none
    and chain[0].serial
      == (if newest.addresses.size == newest.size { newest.serial } else { newest.parent })
    and every record in chain {
      record.addresses.size == record.size and record.serial <= chain[0].serial <= newest.serial
    }
    and every i in 1..chain.size {
      chain[i - 1].parent == chain[i].serial and chain[i].serial < chain[i - 1].serial
    }
}

// Returns the records that count, newest first, ending with a checkpoint.
//
// Only the newest record can have been cut short, because each is synced before the next begins. If
// any other is missing, that's damage, and falling back to an older one would lose reported
// commits.
pub fn Records.chain(self) -> List<Record> {
  claim if succeeds { is_chain(result, @newest()) }
  claim if succeeds {
    every record in result { @by_serial.get(record.serial) == record }
  }

  newest = @newest()
  tip = if newest.is_whole() { newest } else { @parent_of(newest) }
  var chain: List<Record> = [tip]
  while chain[chain.size - 1].parent is not none { chain.push(@parent_of(chain[chain.size - 1])) }

  chain
}

fn Records.parent_of(self, child: Record) -> read Record {
  some(serial) = child.parent else fail Damage.bad_record(child.serial)
  if serial >= child.serial { fail Damage.bad_record(child.serial) }
  parent = @by_serial.get(serial) else fail Damage.lost_record(serial)
  if not parent.is_whole() { fail Damage.lost_record(serial) }
  parent
}

pub fn addresses_in(records: [Record]) -> List<Address> {
  claim every record in records {
    every address in record.addresses { result.has(address) }
  }

  claim every address in result {
    any record in records { record.addresses.has(address) }
  }

  records.flat_map(record => record.addresses)
}

// The newest version of each page that these records have.
pub fn pages_in(records: [Record]) -> Map<PageNumber, Version> {
  claim are_pages_of(result, records)

  replay(records.flat_map(record => record.versions))
}

// Whether the pages come from these records and nowhere else, and no page of theirs is left out or
// has a newer version there.
pub spec fn are_pages_of(pages: Map<PageNumber, Version>, records: [Record]) -> Bool {
  every number, version in pages {
    version.number == number and any record in records { record.versions.has(version) }
  }
    and every record in records {
      every version in record.versions {
        pages.get(version.number) is some(kept) and kept.serial >= version.serial
      }
    }
}

// Returns the newest version of each page, in whatever order the versions come.
pub fn replay(versions: [Version]) -> Map<PageNumber, Version> {
  claim every version in versions {
    result.get(version.number) is some(kept) and kept.serial >= version.serial
  }

  claim every number, kept in result { kept.number == number and versions.has(kept) }

  var pages = Map<PageNumber, Version>()
  for version in versions {
    if pages.get(version.number) is some(kept) and kept.serial >= version.serial { continue }
    pages[version.number] = version
  }

  pages
}
