// Lays out a new disk, for `format`, `salvage` and a report.
import ./layout { Layout }
import ./sector { Page, Sector, Version }

// Returns the sectors of a disk whose pages are all home, and whose journal is just a checkpoint.
// Even an unused spare has a checksum, so that one that's been wiped can be told from it.
pub fn sectors_of(layout: Layout, pages: [Page]) -> List<Sector> {
  require pages.size == layout.homes.size

  var sectors = layout.shape.addresses().map(address => sector.encode(:unused, address))
  first = layout.spares[0]
  sectors[layout.shape.position(first)] = sector.encode(:checkpoint(0), first)
  for number, home in layout.homes {
    version = Version { number: u16(number), serial: 0, page: pages[number] }
    sectors[layout.shape.position(home)] = sector.encode(:home(version), home)
  }

  sectors
}
