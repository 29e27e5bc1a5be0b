// Surveys disks that have been through crashes and damage. What's found has to agree with a slow
// model of the rules, and with what was really committed.
import io
import random
import ./bucket { Item }
import ./catalog { Change, Refusal }
import ./crashes { FailingMedium }
import ./disks { Readable, blank_disk, random_shape, small_layout }
import ./drive { Address }
import ./layout { Layout }
import ./medium { Medium, Memory }
import ./new_disk
import ./pager { Pager, TooLarge }
import ./recovery { Damage }
import ./sector { Page, Sector, Serial, Version }
import ./survey { Survey }
import ./wording

data Findings { lines: List<Text>, items: List<Item>, has_loss: Bool }

fn Readable.matters(self, serial: Serial) -> Bool { @checkpoints.all(other => other < serial) }

fn Readable.names(self) -> List<Serial> {
  @entries.map(entry => entry.parent) + @homes.map(home => home.serial)
}

fn Readable.may_be_torn(self, serial: Serial) -> Bool {
  not @is_whole(serial) and not @names().has(serial)
}

fn Readable.counts(self, serial: Serial) -> Bool { @matters(serial) and not @may_be_torn(serial) }

fn Readable.old_copy(self, page: Int) -> Version? {
  @entries
    .map(entry => entry.version)
    .filter(version => version.number == page and not @may_be_torn(version.serial))
    .max_by(version => version.serial)
}

fn items_in(version: Version) -> List<Item> {
  (bucket.decode(version.page) else panic("no bucket")).items
}

// An item, and the version of a page that has it.
type Placed = (Item, Version)

fn newest_items(versions: [Version]) -> Map<Text, Placed> {
  var items = Map<Text, Placed>()
  for version in versions.sorted_by(version => version.serial) {
    if versions.any(it => it.number == version.number and it.serial > version.serial) { continue }
    for item in items_in(version) { items[item.label] = (item, version) }
  }

  items
}

// What the entries of commits that count, but aren't whole, took off their pages.
fn Readable.displaced(self, versions: [Version]) -> List<Placed> {
  var displaced = List<Placed>()
  for entry in @entries.map(entry => entry.version) {
    if not @counts(entry.serial) or @is_whole(entry.serial) { continue }
    earlier = versions.filter(it => it.number == entry.number and it.serial < entry.serial)
    previous = earlier.max_by(it => it.serial) else continue
    for item in items_in(previous) {
      if items_in(entry).all(it => it.label != item.label) { displaced.push((item, previous)) }
    }
  }

  displaced.sorted_by(((item, version)) => (item.label[..], -Int(version.serial)))
}

fn keep_what_fits(take saved: Map<Text, Placed>, displaced: [Placed]) -> Map<Text, Placed> {
  for (item, version) in displaced {
    neighbors = saved.values().filter(it => it.1.number == version.number).map(it => it.0)
    size = (neighbors + [item]).sum(it => "{it.line()}\n".size)
    if not saved.has(item.label) and size <= 478 { saved[item.label] = (item, version) }
  }

  saved
}

fn unreadable_places(layout: Layout, sectors: [Sector]) -> List<Address> {
  layout.shape.addresses().filter(address => {
    sector.decode(sectors[layout.shape.position(address)], address) is none
  })
}

fn with_out_of_date_homes_scratched(layout: Layout, sectors: [Sector]) -> List<Sector> {
  var scratched = copy sectors
  for home in Readable(layout, sectors).out_of_date_homes() {
    scratched[layout.shape.position(layout.homes[home.number])] = sector.wiped
  }

  scratched
}

// The rules of `check`, as its tickets word them, except that an old copy never costs a label.
fn model(layout: Layout, sectors: [Sector], takes_copies: Bool = true) -> Findings {
  scratched = with_out_of_date_homes_scratched(layout, sectors)
  readable = Readable(layout, scratched)
  bad = unreadable_places(layout, scratched)
  versions = readable.homes + readable.entries
    .map(entry => entry.version)
    .filter(version => readable.counts(version.serial))
  displaced = readable.displaced(versions)
  var lines = List<Text>(), copies = List<Version>()
  for address in bad {
    place = "{address.track}:{address.sector}"
    some(page) = layout.homes.find(address) else {
      lines.push("bad spare at {place}")
      continue
    }

    if versions.any(version => version.number == page) {
      lines.push("bad home at {place}, but page {page} is in the journal")
    } else if takes_copies and readable.old_copy(page) is some(version) {
      lines.push("bad home at {place}, so page {page} is taken from old commit {version.serial}")
      copies.push(version)
    } else {
      lines.push("bad home at {place}, so page {page} is lost")
    }
  }

  var saved = keep_what_fits(newest_items(versions + copies), displaced)
  without_copies = keep_what_fits(newest_items(versions), displaced)
  if not without_copies.keys().all(label => saved.has(label)) {
    saved = keep_what_fits(newest_items(versions + copies), without_copies.values() + displaced)
  }

  lost =
    readable.names().filter(serial => readable.matters(serial) and not readable.is_whole(serial))
  if lost.max() is some(serial) {
    lines.push("record {serial} is lost, so changes up to it may be missing")
  }

  Findings {
    lines,
    items: saved.values().map(it => it.0).sorted_by(item => item.label[..]),
    has_loss: lines.any(line => line.contains("is lost") or line.contains("old commit")),
  }
}

// Each description is used only once, so one from a torn commit is never among `committed`.
data History { committed: List<Item> = [], puts: Int = 0 }

// Commits and idles until the medium fails. The items vary in size, so they overflow and move.
fn History.work(edit self, edit pager: Pager, edit rng: random.Rng) {
  @committed.extend(catalog.list(edit pager))
  timing = copy pager.layout.shape.timing
  for _ in 0..30 {
    if rng.chance(0.2) {
      _ = pager.idle(rng.below(4 * (timing.sectors * timing.sector_us + timing.settle_us)))
    }

    var changes = List<Change>(), added = List<Item>()
    for label in Set.of(List.filled_by(rng.between(1, 3), _ => "d{rng.below(20)}")) {
      @puts += 1
      item = Item(label, "{@puts}{"x".repeat(rng.below(400))}")
      if rng.chance(0.15) {
        changes.push(:remove(label))
      } else {
        changes.push(:put(item))
        added.push(item)
      }
    }

    _ = catalog.apply(edit pager, changes) catch Refusal(_) | TooLarge(_) { continue }
    @committed.extend(added)
  }
}

// Returns what `list` prints, or none if it refuses the disk.
fn listed(layout: Layout, sectors: [Sector]) -> List<Item>? {
  with Medium = Memory { sectors } {
    {
      var pager = Pager.open(layout, :read_only)
      catalog.list(edit pager)
    } catch Damage(_) {
      return none
    }
  }
}

// Returns what `salvage` finds, and the disks in its new image.
fn check_against_model(layout: Layout, sectors: [Sector]) -> (Survey, List<Item>) {
  found = with Medium = Memory { sectors } { Survey(layout) }
  pages = found.buckets.map(page => bucket.encode(page))
  saved = with Medium = Memory { sectors: new_disk.sectors_of(layout, pages) } {
    var pager = Pager.open(layout)
    items = catalog.list(edit pager)
    for item in items { expect catalog.get(edit pager, item.label) == item }
    items
  }

  expect found.disk_count() == saved.size
  expect Findings { lines: wording.damage(found), items: saved, has_loss: found.has_loss() }
    == model(layout, sectors)
  (found, saved)
}

fn check_rescue(layout: Layout, sectors: [Sector], latest: [Item], committed: [Item]) {
  (found, saved) = check_against_model(layout, sectors)

  // No loss is hidden, and nothing is made up.
  expect found.has_loss() or not found.bad_spares.is_empty() or saved == latest
  expect saved.all(item => committed.has(item))

  // Old copies cost no label, list none twice and leave the exit code alone. They change nothing
  // unless a page would be lost.
  without = model(layout, sectors, takes_copies: false)
  expect without.items.all(item => saved.any(kept => kept.label == item.label))
  expect Set.of(saved.map(item => item.label)).size == saved.size
  expect found.has_loss() == without.has_loss
  expect without.lines.any(line => line.contains("so page")) or saved == without.items
}

// Returns each page as a command would get it, or none where it's told of damage. A disk that
// recovery refuses has no pages.
fn served(layout: Layout, sectors: [Sector]) -> List<Page?> {
  with Medium = Memory { sectors } {
    var pager = Pager.open(layout, :read_only) catch Damage(_) { return [] }
    List.filled_by(pager.page_count(), number => {
      pager.read(u16(number)) catch Damage(_) { return none }
    })
  }
}

// `restored` is `current`, with some homes put back to what they held before.
fn check_restored(
  layout: Layout,
  current: [Sector],
  restored: [Sector],
  latest: [Item],
  committed: [Item],
) {
  expect served(layout, restored)
    == served(layout, with_out_of_date_homes_scratched(layout, restored))
  (_, saved) = check_against_model(layout, restored)
  expect saved.all(item => committed.has(item))

  // If the spares give all of them away, no old page is served and no loss is hidden.
  var noticed = copy current
  for home in Readable(layout, restored).out_of_date_homes() {
    position = layout.shape.position(layout.homes[home.number])
    noticed[position] = restored[position]
  }

  pages = served(layout, noticed)
  for number, right in served(layout, current) {
    expect pages[number] is none or pages[number] == right
  }

  check_rescue(layout, noticed, latest, committed)
}

fn random_position(layout: Layout, places: [Address], edit rng: random.Rng) -> Size {
  layout.shape.position(places[rng.below(places.size)])
}

fn rescue_repeatedly(layout: Layout, seed: u32) {
  var rng = random.new(seed), medium = FailingMedium(layout, seed), history = History {}
  var earlier: List<List<Sector>> = [medium.cached]
  for _ in 0..12 {
    medium.operations_left = rng.below(25)
    with Medium = edit medium {
      {
        var pager = Pager.open(layout)
        history.work(edit pager, edit rng)
      } catch io.Error(_) {}
    }

    if rng.chance(0.6) { medium.cut_power() }
    latest = listed(layout, medium.cached) else panic("a crash did damage")
    committed = history.committed + latest

    // What a crash leaves is no loss, and a home is only bad if it was torn.
    found = with Medium = Memory { sectors: medium.cached } { Survey(layout) }
    expect not found.has_loss()
    expect found.bad_homes.all(home => unreadable_places(layout, medium.cached).has(home.address))
    expect found.buckets.flat_map(page => page.items).sorted_by(item => item.label[..]) == latest

    for _ in 0..4 {
      var damaged = copy medium.cached
      for _ in 0..[1, 2, 4, damaged.size][rng.below(4)] {
        places = if rng.chance(0.5) { layout.spares } else { layout.homes }
        damaged[random_position(layout, places, edit rng)] = sector.wiped
      }

      check_rescue(layout, damaged, latest, committed)
    }

    var current = copy medium.cached
    if rng.chance(0.3) {
      current[random_position(layout, layout.spares, edit rng)] = sector.wiped
    }

    var restored = copy current
    for _ in 0..[1, 4, layout.homes.size][rng.below(3)] {
      home = random_position(layout, layout.homes, edit rng)
      restored[home] = earlier[rng.below(earlier.size)][home]
    }

    check_restored(layout, current, restored, latest, committed)
    earlier.push(medium.cached)

    // Sometimes a spare goes bad for good, and the disk stays in use if recovery accepts it.
    var worn = copy medium.cached
    worn[random_position(layout, layout.spares, edit rng)] = sector.wiped
    if rng.chance(0.3) and listed(layout, worn) is not none {
      history.committed = committed
      medium.cached = worn
      medium.saved = worn
      medium.unsynced.clear()
    }
  }
}

test "after crashes and damage, salvage follows its rules and hides no loss" (seed: u32) {
  var rng = random.new(seed)
  rescue_repeatedly(small_layout(), seed)
  rescue_repeatedly(Layout(random_shape(edit rng), :scattered), seed)
}

// Changes one description at a time, so that disks move, and loses each entry of each change.
fn lose_each_entry(layout: Layout, seed: u32) {
  var rng = random.new(seed), disk = blank_disk(layout), labels = Set<Text>()
  var pager = with Medium = edit disk { Pager.open(layout) }
  for _ in 0..40 {
    item = Item("d{rng.below(12)}", "x".repeat(1 + rng.below(400)))
    entries = with Medium = edit disk {
      if rng.chance(0.3) { _ = pager.sweep() }
      receipt = catalog.apply(edit pager, [:put(item)]) catch Refusal(_) { continue }

      // A later commit shows that this one wasn't torn.
      _ = pager.commit(Map.of_pairs([(u16(0), pager.read(0))]))
      receipt?.addresses else []
    }

    for entry in entries {
      var damaged = copy disk.sectors
      damaged[layout.shape.position(entry)] = sector.wiped
      found = with Medium = Memory { sectors: damaged } { Survey(layout) }
      expect labels.all(label => found.buckets.any(page => page.find(label) is not none))
    }

    _ = labels.add(item.label)
  }
}

test "whichever entry of an edit is lost, every disk from before it is saved" (seed: u32) {
  var rng = random.new(seed)
  lose_each_entry(small_layout(), seed)
  lose_each_entry(Layout(random_shape(edit rng), :scattered), seed)
}
