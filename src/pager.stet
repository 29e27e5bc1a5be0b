// Reads and commits pages. A commit goes to whichever spares are about to pass under the head.
import ./drive { Address, Drive, Micros }
import ./layout { Layout }
import ./medium { Medium }
import ./mount
import ./recovery { Damage }
import ./sector { Contents, Entry, Page, PageNumber, Serial, Version }
import ./spares { Spares }

// If a write or a sync fails, drop the pager and open another, which finds out what the disk holds.
pub type Pager {
  pub readonly layout: Layout,
  pub readonly drive: Drive,
  pub readonly spares: Spares,
  // The pages that are newer in the journal than at home. No others are kept in memory.
  pub readonly away: Map<PageNumber, Version>,
  tip: Serial,          // the record that the next commit links back to
  last_serial: Serial,  // the highest on the disk, which is past `tip` if a commit was cut short
}

pub data TooLarge { pages: Int, most: Int }

pub TooLarge is Shown {
  fn text(self) -> LogLine {
    "the commit changes {@pages} pages, and the journal holds {@most}"
  }
}

// What a commit did.
pub data Receipt { serial: Serial, addresses: List<Address>, journal_us: Micros }

pub fn Pager.open(layout: Layout) -> Pager {
  found = mount.recover(layout)
  tip = found.chain[0].serial
  spares = Spares(layout.spares, found.chain.flat_map(record => record.addresses))
  if spares.free.is_empty() { fail Damage.bad_record(tip) }
  away = recovery.replay(found.chain.flat_map(record => record.versions))
  if away.any((number, _) => number >= layout.homes.size) { fail Damage.bad_record(tip) }
  Pager { layout, drive: found.drive, spares, away, tip, last_serial: found.newest.serial }
}

pub fn Pager.page_count(self) -> Size { @layout.homes.size }

pub fn Pager.read(edit self, number: PageNumber) -> Page {
  require number < @page_count()

  if @away.get(number) is some(version) { return version.page }
  some(:home(version)) =
    mount.read(edit @drive, @layout, @layout.homes[number]) else fail Damage.bad_page(number)
  if version.number != number or version.serial > @tip { fail Damage.bad_page(number) }
  version.page
}

// Changes all of these pages or none of them. When it returns, the change is durable.
pub fn Pager.commit(edit self, pages: Map<PageNumber, Page>) -> Receipt {
  require not pages.is_empty(), pages.all((number, _) => number < @page_count())

  // One spare always stays free, for the checkpoint that frees the others.
  most = @spares.free.size - 1
  if pages.size > most { fail TooLarge { pages: pages.size, most } }

  began = @drive.now
  serial = @take_serial()
  var addresses = List<Address>()
  for number, page in pages {
    version = Version { number, serial, page }
    addresses.push(@write_spare(:entry(Entry {
      version,
      parent: @tip,
      commit_size: u16(pages.size),
    })))
  }

  Medium.sync()
  @tip = serial
  for number, page in pages { @away[number] = Version { number, serial, page } }
  Receipt { serial, addresses, journal_us: @drive.now - began }
}

fn Pager.take_serial(edit self) -> Serial {
  @last_serial = @last_serial.checked_add(1) else fail Damage.bad_record(@last_serial)
  @last_serial
}

// Writes to the free spare that can be reached soonest, and holds it.
fn Pager.write_spare(edit self, contents: Contents) -> Address {
  address = @spares.soonest(@drive)
  @spares.hold(address)
  @write(address, contents)
  address
}

fn Pager.write(edit self, address: Address, contents: Contents) {
  @drive.pass_over(address)
  Medium.write(@layout.shape.position(address), sector.encode(contents, address))
}
