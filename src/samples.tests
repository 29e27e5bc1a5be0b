// Versions, entries and scans, for the tests that write out a journal by hand.
import ./bucket { Bucket, Item }
import ./drive { Address }
import ./recovery { Scan }
import ./sector { Contents, Entry, PageNumber, Serial, Version }

// A page of a catalog, which has one disk unless it's given others. Its reach is just its serial,
// so that no two versions of a page have the same bytes.
pub fn version(number: PageNumber, serial: Serial, items: [Item] = [Item("a", "b")]) -> Version {
  Version { number, serial, page: bucket.encode(Bucket { reach: u16(serial), items }) }
}

// One entry of a commit that has `size` of them.
pub fn entry(serial: Serial, parent: Serial, page: PageNumber = 0, size: u16 = 1) -> Contents {
  :entry(Entry { version: version(page, serial), parent, commit_size: size })
}

// Puts each of these on a track of its own.
pub fn scan_of(spares: [Contents]) -> Scan {
  var scan = Map<Address, Contents>()
  for track, contents in spares { scan[Address { track, sector: 0 }] = contents }
  scan
}
