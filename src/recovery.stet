// Works out, from what the spares hold, which commits count and what their pages are.
//
// Most spares hold leftovers: commits that went home long ago, or that a power cut interrupted. The
// ones that count are found by following links back from the newest, as far as a checkpoint.
import ./drive { Address }
import ./sector { Contents, PageNumber, Serial, Version }

// What no power cut could have done to a disk.
pub type Damage = no_journal | lost_record(Serial) | bad_record(Serial) | bad_page(PageNumber)

pub Damage is Shown {
  fn text(self) -> LogLine {
    match self {
      :no_journal => "no spare holds a commit or a checkpoint"
      :lost_record(serial) => "the journal's record {serial} can't be read"
      :bad_record(serial) => "the journal's record {serial} is impossible"
      :bad_page(number) => "page {number} can't be read"
    }
  }
}

// As much of one commit or checkpoint as was found. A checkpoint has no parent and no versions.
pub data Record {
  serial: Serial,
  parent: Serial?,
  size: Int,  // how many sectors it has when it's whole
  addresses: List<Address> = [],
  versions: List<Version> = [],
}

pub fn Record.is_whole(self) -> Bool { @addresses.size == @size }

pub type Records { pub readonly by_serial: Map<Serial, Record> = Map() }
  claim every serial, record in @by_serial { record.serial == serial }

pub fn Records.new() -> Records { Records {} }

// Notes what one spare holds.
pub fn Records.add(edit self, address: Address, contents: Contents) {
  found = match contents {
    :checkpoint(serial) => Record { serial, parent: none, size: 1 }
    :entry(entry) => Record {
      serial: entry.version.serial,
      parent: entry.parent,
      size: entry.commit_size,
    }
    :unused | :home(_) => return
  }

  edit record = @by_serial.get_or_insert(found.serial, found)
  if record.parent != found.parent or record.size != found.size {
    fail Damage.bad_record(found.serial)
  }

  record.addresses.push(address)
  if contents is :entry(entry) { record.versions.push(entry.version) }
}

// The record with the highest serial, whole or not.
pub fn Records.newest(self) -> read Record {
  claim fails == @by_serial.is_empty()
  claim if succeeds { @by_serial.get(result.serial) == result }
  claim if succeeds {
    every serial, _ in @by_serial { serial <= result.serial }
  }

  serial = @by_serial.keys().max() else fail Damage.no_journal
  @by_serial[serial]
}

// Returns the records that count, newest first, ending with a checkpoint.
//
// Only the newest record can have been cut short, because each is synced before the next begins. If
// any other is missing, that's damage, and falling back to an older one would lose reported
// commits.
pub fn Records.chain(self) -> List<Record> {
  claim if succeeds { result.size > 0 and result[result.size - 1].parent is none }
  claim if succeeds {
    every record in result {
      record.is_whole() and @by_serial.get(record.serial) == record
    }
  }

  claim if succeeds {
    every i in 1..result.size {
      result[i - 1].parent == result[i].serial and result[i].serial < result[i - 1].serial
    }
  }

  // It starts at the newest record, or at that one's parent if it was cut short.
  claim if succeeds {
    newest = @newest()
    result[0].serial == if newest.is_whole() { newest.serial } else { newest.parent }
  }

  newest = @newest()
  tip = if newest.is_whole() { newest } else { @parent_of(newest) }
  var chain: List<Record> = [tip]
  while chain[chain.size - 1].parent is not none { chain.push(@parent_of(chain[chain.size - 1])) }

  chain
}

fn Records.parent_of(self, child: Record) -> read Record {
  some(serial) = child.parent else fail Damage.bad_record(child.serial)
  if serial >= child.serial { fail Damage.bad_record(child.serial) }
  parent = @by_serial.get(serial) else fail Damage.lost_record(serial)
  if not parent.is_whole() { fail Damage.lost_record(serial) }
  parent
}

// Returns the newest version of each page, in whatever order the versions come.
pub fn replay(versions: [Version]) -> Map<PageNumber, Version> {
  claim every version in versions {
    result.get(version.number) is some(kept) and kept.serial >= version.serial
  }

  claim every number, kept in result { kept.number == number and versions.has(kept) }

  var pages = Map<PageNumber, Version>()
  for version in versions {
    if pages.get(version.number) is some(kept) and kept.serial >= version.serial { continue }
    pages[version.number] = version
  }

  pages
}
