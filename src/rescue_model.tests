// A slow model of the rules under "How a rescue decides" in README.md. It shares only the decoding
// of sectors and pages with the code that it checks, and has to stay that way.
import ./bucket { Item }
import ./drive { Address }
import ./layout { Layout }
import ./sector { Entry, Sector, Serial, Version }

pub data Findings { lines: List<Text>, items: List<Item>, has_loss: Bool }

// What `check` prints, and the disks that `salvage` saves.
pub fn findings(layout: Layout, sectors: [Sector], takes_copies: Bool = true) -> Findings {
  scratched = with_out_of_date_homes_scratched(layout, sectors)
  readable = Readable(layout, scratched)
  bad = unreadable_places(layout, scratched)
  versions = readable.homes + readable.entries
    .map(entry => entry.version)
    .filter(version => readable.counts(version.serial))
  displaced = readable.displaced(versions)
  var lines = List<Text>(), copies = List<Version>()
  for address in bad {
    place = "{address.track}:{address.sector}"
    some(page) = layout.homes.find(address) else {
      lines.push("bad spare at {place}")
      continue
    }

    if versions.any(version => version.number == page) {
      lines.push("bad home at {place}, but page {page} is in the journal")
    } else if takes_copies and readable.old_copy(page) is some(version) {
      lines.push("bad home at {place}, so page {page} is taken from old commit {version.serial}")
      copies.push(version)
    } else {
      lines.push("bad home at {place}, so page {page} is lost")
    }
  }

  // An old copy never costs a label.
  var saved = keep_what_fits(newest_items(versions + copies), displaced)
  without_copies = keep_what_fits(newest_items(versions), displaced)
  if not without_copies.keys().all(label => saved.has(label)) {
    saved = keep_what_fits(newest_items(versions + copies), without_copies.values() + displaced)
  }

  lost =
    readable.names().filter(serial => readable.matters(serial) and not readable.is_whole(serial))
  if lost.max() is some(serial) {
    lines.push("record {serial} is lost, so changes up to it may be missing")
  }

  Findings {
    lines,
    items: saved.values().map(it => it.0).sorted_by(item => item.label[..]),
    has_loss: lines.any(line => line.contains("is lost") or line.contains("old commit")),
  }
}

pub fn unreadable_places(layout: Layout, sectors: [Sector]) -> List<Address> {
  layout.shape.addresses().filter(address => {
    sector.decode(sectors[layout.shape.position(address)], address) is none
  })
}

pub fn out_of_date_positions(layout: Layout, sectors: [Sector]) -> List<Size> {
  homes = Readable(layout, sectors).out_of_date_homes()
  homes.map(home => layout.shape.position(layout.homes[home.number]))
}

pub fn with_out_of_date_homes_scratched(layout: Layout, sectors: [Sector]) -> List<Sector> {
  var scratched = copy sectors
  for position in out_of_date_positions(layout, sectors) { scratched[position] = sector.wiped }

  scratched
}

// What a disk's readable sectors hold.
data Readable {
  checkpoints: List<Serial> = [],
  entries: List<Entry> = [],
  homes: List<Version> = [],
}

fn Readable.new(layout: Layout, sectors: [Sector]) -> Readable {
  var readable = Readable {}
  for position, address in layout.shape.addresses() {
    match sector.decode(sectors[position], address) {
      some(:checkpoint(serial)) => readable.checkpoints.push(serial)
      some(:entry(entry)) => readable.entries.push(entry)
      some(:home(version)) => readable.homes.push(version)
      some(:unused) | none => {}
    }
  }

  readable
}

fn Readable.is_whole(self, serial: Serial) -> Bool {
  parts = @entries.filter(entry => entry.version.serial == serial)
  parts.any(entry => entry.commit_size == parts.size)
}

// The homes whose page has a newer version in a whole commit that's older than a checkpoint.
fn Readable.out_of_date_homes(self) -> List<Version> {
  @homes.filter(home => @entries.any(entry => {
    Version { number, serial, .. } = entry.version
    number == home.number
      and serial > home.serial
      and @is_whole(serial)
      and @checkpoints.any(checkpoint => serial < checkpoint)
  }))
}

fn Readable.matters(self, serial: Serial) -> Bool { @checkpoints.all(other => other < serial) }

fn Readable.names(self) -> List<Serial> {
  @entries.map(entry => entry.parent) + @homes.map(home => home.serial)
}

fn Readable.may_be_torn(self, serial: Serial) -> Bool {
  not @is_whole(serial) and not @names().has(serial)
}

fn Readable.counts(self, serial: Serial) -> Bool { @matters(serial) and not @may_be_torn(serial) }

fn Readable.old_copy(self, page: Int) -> Version? {
  @entries
    .map(entry => entry.version)
    .filter(version => version.number == page and not @may_be_torn(version.serial))
    .max_by(version => version.serial)
}

// An item, and the version of a page that has it.
type Placed = (Item, Version)

// What the entries of commits that count, but aren't whole, took off their pages.
fn Readable.displaced(self, versions: [Version]) -> List<Placed> {
  var displaced = List<Placed>()
  for entry in @entries.map(entry => entry.version) {
    if not @counts(entry.serial) or @is_whole(entry.serial) { continue }
    earlier = versions.filter(it => it.number == entry.number and it.serial < entry.serial)
    previous = earlier.max_by(it => it.serial) else continue
    for item in items_in(previous) {
      if items_in(entry).all(it => it.label != item.label) { displaced.push((item, previous)) }
    }
  }

  displaced.sorted_by(((item, version)) => (item.label[..], -Int(version.serial)))
}

fn items_in(version: Version) -> List<Item> {
  (bucket.decode(version.page) else panic("no bucket")).items
}

fn newest_items(versions: [Version]) -> Map<Text, Placed> {
  var items = Map<Text, Placed>()
  for version in versions.sorted_by(version => version.serial) {
    if versions.any(it => it.number == version.number and it.serial > version.serial) { continue }
    for item in items_in(version) { items[item.label] = (item, version) }
  }

  items
}

fn keep_what_fits(take saved: Map<Text, Placed>, displaced: [Placed]) -> Map<Text, Placed> {
  for (item, version) in displaced {
    neighbors = saved.values().filter(it => it.1.number == version.number).map(it => it.0)
    size = (neighbors + [item]).sum(it => "{it.line()}\n".size)
    if not saved.has(item.label) and size <= 478 { saved[item.label] = (item, version) }
  }

  saved
}
