// Works out what's left of a damaged disk, from the records and homes that can be read.
//
// Recovery follows the chain, and stops at a hole. Here each commit is judged by itself. One that
// isn't whole was either torn, or was damaged after it had been saved. Only a saved record is ever
// linked to or carried home, so a link or a home that names it tells the two apart.
import ./recovery { Record, Records }
import ./sector { PageNumber, Serial, Version }

pub data Remains {
  pages: Map<PageNumber, Version>,       // those that aren't lost
  old_copies: Map<PageNumber, Version>,  // of those that are, where a spare still has one
  displacements: List<Displacement>,     // in no particular order
  lost_record: Serial?,                  // the newest, if there are several
}

// An entry of a commit that counts but isn't whole, and its page's previous readable version. A
// disk is displaced if that version has it and the entry doesn't. It was either removed, or moved
// to a page whose entry may be lost, and nothing can tell which.
pub data Displacement { entry: Version, previous: Version }

pub fn Remains.new(records: Records, homes: [Version]) -> Remains {
  // Each page is in its newest version, from its home or from a commit that counts.
  claim every number, version in result.pages {
    version.number == number and is_usable(version, records, homes)
  }

  claim every version in homes { has_at_least(result.pages, version) }
  claim every _, record in records.by_serial {
    if counts(record, records, homes) {
      every version in record.versions { has_at_least(result.pages, version) }
    }
  }

  claim if result.lost_record is some(serial) { is_lost(serial, records, homes) }
  claim every serial: Serial {
    if is_lost(serial, records, homes) { result.lost_record is some(newest) and serial <= newest }
  }

  // None of those pages is from part of a commit, unless a record is reported as lost.
  claim result.lost_record is not none or every _, version in result.pages {
    homes.has(version) or any _, record in records.by_serial {
      record.addresses.size == record.size and record.versions.has(version)
    }
  }

  // An old copy only stands in for a page that's lost, and is never from a torn commit.
  claim every number, version in result.old_copies {
    version.number == number
      and not result.pages.has(number)
      and any _, record in records.by_serial {
        was_whole(record, records, homes) and record.versions.has(version)
      }
  }

  // Each lost page that has such a copy gets its newest, however old that is.
  claim every _, record in records.by_serial {
    if was_whole(record, records, homes) {
      every version in record.versions {
        result.pages.has(version.number) or has_at_least(result.old_copies, version)
      }
    }
  }

  // A displacement's previous version is never an old copy, or from a torn commit.
  claim every displacement in result.displacements {
    is_usable(displacement.previous, records, homes)
  }

  // There are none unless a record is reported as lost.
  claim result.lost_record is not none or result.displacements.is_empty()

  saved = once_whole(records, homes)
  checkpoint = records.newest_checkpoint()
  counted = saved.filter(record => is_after(record.serial, checkpoint))
  prove every record in counted {
    records.by_serial.get(record.serial) == record and counts(record, records, homes)
  }

  versions = homes + counted.flat_map(record => record.versions)
  prove every version in versions { is_usable(version, records, homes) }
  pages = recovery.replay(versions)
  copies = saved.flat_map(record => record.versions).filter(it => not pages.has(it.number))
  old_copies = recovery.replay(copies)
  displacements = find_displacements(counted, versions)
  Remains { pages, old_copies, displacements, lost_record: newest_lost(records, homes) }
}

// Leaves out an entry if its page has no earlier version.
fn find_displacements(counted: [Record], versions: [Version]) -> List<Displacement> {
  claim every displacement in result { versions.has(displacement.previous) }
  claim result.is_empty() or any record in counted { not record.is_whole() }

  entries = counted.filter(record => not record.is_whole()).flat_map(record => record.versions)
  if entries.is_empty() { return [] }
  history = versions.sorted_by(version => (version.number, version.serial))
  entries.filter_map(entry => {
    at = history.partition_point(it => (it.number, it.serial) < (entry.number, entry.serial))
    previous = try history.get(at - 1)
    if previous.number == entry.number { Displacement { entry, previous } } else { none }
  })
}

// The records, of any age, that can't have been torn. An old commit with an entry written over
// looks just like a torn one, so it too is left out unless something names it.
fn once_whole(records: Records, homes: [Version]) -> List<Record> {
  claim every record in result {
    records.by_serial.get(record.serial) == record and was_whole(record, records, homes)
  }

  claim every _, record in records.by_serial {
    if was_whole(record, records, homes) { result.has(record) }
  }

  named = named_serials(records, homes)
  records.by_serial.values().filter(record => record.is_whole() or named.has(record.serial))
}

fn newest_lost(records: Records, homes: [Version]) -> Serial? {
  claim if result is some(serial) { is_lost(serial, records, homes) }
  claim every serial: Serial {
    if is_lost(serial, records, homes) { result is some(newest) and serial <= newest }
  }

  checkpoint = records.newest_checkpoint()
  named = named_serials(records, homes).keys()
  named.filter(serial => is_after(serial, checkpoint) and not has_whole(records, serial)).max()
}

fn named_serials(records: Records, homes: [Version]) -> Set<Serial> {
  claim every serial: Serial { result.has(serial) == is_named(serial, records, homes) }

  var named = Set<Serial>()
  for home in homes { _ = named.add(home.serial) }
  for _, record in records.by_serial {
    if record.parent is some(parent) { _ = named.add(parent) }
  }

  named
}

fn is_after(serial: Serial, checkpoint: Serial?) -> Bool {
  some(newest) = checkpoint else return true
  serial > newest
}

fn has_whole(records: Records, serial: Serial) -> Bool {
  records.by_serial.get(serial) is some(record) and record.is_whole()
}

spec fn matters(serial: Serial, records: Records) -> Bool {
  every _, record in records.by_serial {
    if record.parent is none { record.serial < serial }
  }
}

spec fn is_named(serial: Serial, records: Records, homes: [Version]) -> Bool {
  any _, record in records.by_serial { record.parent == serial }
    or any home in homes { home.serial == serial }
}

spec fn was_whole(record: Record, records: Records, homes: [Version]) -> Bool {
  record.addresses.size == record.size or is_named(record.serial, records, homes)
}

spec fn counts(record: Record, records: Records, homes: [Version]) -> Bool {
  matters(record.serial, records) and was_whole(record, records, homes)
}

spec fn is_usable(version: Version, records: Records, homes: [Version]) -> Bool {
  homes.has(version) or any _, record in records.by_serial {
    counts(record, records, homes) and record.versions.has(version)
  }
}

spec fn is_lost(serial: Serial, records: Records, homes: [Version]) -> Bool {
  matters(serial, records)
    and is_named(serial, records, homes)
    and not (records.by_serial.get(serial) is some(record) and record.addresses.size == record.size)
}

spec fn has_at_least(pages: Map<PageNumber, Version>, version: Version) -> Bool {
  pages.get(version.number) is some(kept) and kept.serial >= version.serial
}
