// Knows which versions have gone home, so as to notice a home that's been put back to older bytes.
//
// A checkpoint is only written once every commit before it is home and synced. So the entries that
// those commits left in the spares say how new each home has to be. A commit that isn't whole may
// have been torn, and then it never went home.
import ./recovery { Records }
import ./sector { PageNumber, Serial, Version }

pub type Swept { serials: Map<PageNumber, Serial> }

pub fn Swept.new(records: Records) -> Swept {
  claim every home: Version { result.is_newer_than(home) == is_out_of_date(home, records) }

  var swept = Swept { serials: Map() }
  checkpoint = records.newest_checkpoint() else return swept
  for serial, record in records.by_serial {
    invariant every home: Version {
      swept.is_newer_than(home) == any done, old_record in records.by_serial {
        not _rest.has(done)
          and done < checkpoint
          and old_record.is_whole()
          and has_newer(old_record.versions, home)
      }
    }

    if serial < checkpoint and record.is_whole() { swept.add(record.versions) }
  }

  swept
}

pub fn Swept.add(edit self, versions: [Version]) {
  claim every home: Version {
    @is_newer_than(home) == ((old self).is_newer_than(home) or has_newer(versions, home))
  }

  for version in versions {
    if not @is_newer_than(version) { @serials[version.number] = version.serial }
  }
}

// Whether a newer version of this page has gone home.
pub fn Swept.is_newer_than(self, home: Version) -> Bool {
  @serials.get(home.number) is some(serial) and serial > home.serial
}

// Whether a whole commit that's older than a checkpoint has a newer version of this home's page.
pub spec fn is_out_of_date(home: Version, records: Records) -> Bool {
  any _, record in records.by_serial {
    record.addresses.size == record.size
      and any _, later in records.by_serial {
        later.parent is none and later.serial > record.serial
      }
      and has_newer(record.versions, home)
  }
}

spec fn has_newer(versions: [Version], home: Version) -> Bool {
  any version in versions {
    version.number == home.number and version.serial > home.serial
  }
}
