// Surveys disks that have been through crashes and damage. What's found has to agree with the slow
// model in rescue_model.tests, and with what was really committed.
import io
import random
import ./bucket { Item }
import ./catalog { Change, Refusal }
import ./crashes { FailingMedium }
import ./disks { blank_disk, small_and_drawn }
import ./drive { Address }
import ./layout { Layout }
import ./medium { Medium, Memory }
import ./new_disk
import ./pager { Pager, TooLarge }
import ./recovery { Damage }
import ./rescue_model { Findings, out_of_date_positions, unreadable_places }
import ./sector { Page, Sector }
import ./survey { Survey }
import ./wording

fn rescue_repeatedly(layout: Layout, seed: u32) {
  var rng = random.new(seed), medium = FailingMedium(layout, seed), history = History {}
  var earlier: List<List<Sector>> = [medium.cached]
  for _ in 0..12 {
    history.work_until_crash(edit medium, edit rng)
    crashed = copy medium.cached
    latest = listed(layout, crashed) else panic("a crash did damage")
    committed = history.committed + latest
    check_crash_is_no_loss(layout, crashed, latest)

    for _ in 0..4 {
      check_rescue(layout, with_scratches(layout, crashed, edit rng), latest, committed)
    }

    current = if rng.chance(0.3) { with_bad_spare(layout, crashed, edit rng) } else { crashed }
    restored = with_homes_put_back(layout, current, earlier, edit rng)
    check_restored(layout, current, restored, latest, committed)
    earlier.push(crashed)

    if wear_out_spare(edit medium, edit rng) { history.committed = committed }
  }
}

test "after crashes and damage, salvage follows its rules and hides no loss" (seed: u32) {
  for layout in small_and_drawn(seed) { rescue_repeatedly(layout, seed) }
}

// Each description is used only once, so one from a torn commit is never among `committed`.
data History { committed: List<Item> = [], puts: Int = 0 }

// Ends with a kill or a power cut.
fn History.work_until_crash(edit self, edit medium: FailingMedium, edit rng: random.Rng) {
  layout = copy medium.layout
  medium.operations_left = rng.below(25)
  with Medium = edit medium {
    {
      var pager = Pager.open(layout)
      @work(edit pager, edit rng)
    } catch io.Error(_) {}
  }

  if rng.chance(0.6) { medium.cut_power() }
}

// Commits and idles until the medium fails. The items vary in size, so they overflow and move.
fn History.work(edit self, edit pager: Pager, edit rng: random.Rng) {
  @committed.extend(catalog.list(edit pager))
  timing = copy pager.layout.shape.timing
  for _ in 0..30 {
    if rng.chance(0.2) {
      _ = pager.idle(rng.below(4 * (timing.sectors * timing.sector_us + timing.settle_us)))
    }

    var changes = List<Change>(), added = List<Item>()
    for label in Set.of(List.filled_by(rng.between(1, 3), _ => "d{rng.below(20)}")) {
      @puts += 1
      item = Item(label, "{@puts}{"x".repeat(rng.below(400))}")
      if rng.chance(0.15) {
        changes.push(:remove(label))
      } else {
        changes.push(:put(item))
        added.push(item)
      }
    }

    _ = catalog.apply(edit pager, changes) catch Refusal(_) | TooLarge(_) { continue }
    @committed.extend(added)
  }
}

// Wipes anything from one sector to most of the disk.
fn with_scratches(layout: Layout, sectors: [Sector], edit rng: random.Rng) -> List<Sector> {
  var damaged = copy sectors
  for _ in 0..[1, 2, 4, damaged.size][rng.below(4)] {
    places = if rng.chance(0.5) { layout.spares } else { layout.homes }
    damaged[random_position(layout, places, edit rng)] = sector.wiped
  }

  damaged
}

fn with_bad_spare(layout: Layout, sectors: [Sector], edit rng: random.Rng) -> List<Sector> {
  var damaged = copy sectors
  damaged[random_position(layout, layout.spares, edit rng)] = sector.wiped
  damaged
}

// Puts some homes back to what they held on one of the earlier disks.
fn with_homes_put_back(
  layout: Layout,
  sectors: [Sector],
  earlier: [List<Sector>],
  edit rng: random.Rng,
) -> List<Sector> {
  var restored = copy sectors
  for _ in 0..[1, 4, layout.homes.size][rng.below(3)] {
    home = random_position(layout, layout.homes, edit rng)
    restored[home] = earlier[rng.below(earlier.size)][home]
  }

  restored
}

// Sometimes a spare goes bad for good, and the disk stays in use if recovery accepts it. Returns
// whether that happened.
fn wear_out_spare(edit medium: FailingMedium, edit rng: random.Rng) -> Bool {
  worn = with_bad_spare(medium.layout, medium.cached, edit rng)
  if not rng.chance(0.3) or listed(medium.layout, worn) is none { return false }
  medium.cached = worn
  medium.saved = worn
  medium.unsynced.clear()
  true
}

fn random_position(layout: Layout, places: [Address], edit rng: random.Rng) -> Size {
  layout.shape.position(places[rng.below(places.size)])
}

// Returns what `list` prints, or none if it refuses the disk.
fn listed(layout: Layout, sectors: [Sector]) -> List<Item>? {
  with Medium = Memory { sectors } {
    {
      var pager = Pager.open(layout, :read_only)
      catalog.list(edit pager)
    } catch Damage(_) {
      return none
    }
  }
}

// What a crash leaves is no loss, and a home is only bad if it was torn.
fn check_crash_is_no_loss(layout: Layout, sectors: [Sector], latest: [Item]) {
  found = with Medium = Memory { sectors } { Survey(layout) }
  expect not found.has_loss()
  expect found.bad_homes.all(home => unreadable_places(layout, sectors).has(home.address))
  expect found.buckets.flat_map(page => page.items).sorted_by(item => item.label[..]) == latest
}

// Returns what `salvage` finds, and the disks in its new image.
fn check_against_model(layout: Layout, sectors: [Sector]) -> (Survey, List<Item>) {
  found = with Medium = Memory { sectors } { Survey(layout) }
  pages = found.buckets.map(page => bucket.encode(page))
  saved = with Medium = Memory { sectors: new_disk.sectors_of(layout, pages) } {
    var pager = Pager.open(layout)
    items = catalog.list(edit pager)
    for item in items { expect catalog.get(edit pager, item.label) == item }
    items
  }

  expect found.disk_count() == saved.size
  expect Findings { lines: wording.damage(found), items: saved, has_loss: found.has_loss() }
    == rescue_model.findings(layout, sectors)
  (found, saved)
}

fn check_rescue(layout: Layout, sectors: [Sector], latest: [Item], committed: [Item]) {
  (found, saved) = check_against_model(layout, sectors)

  // No loss is hidden, and nothing is made up.
  expect found.has_loss() or not found.bad_spares.is_empty() or saved == latest
  expect saved.all(item => committed.has(item))

  // Old copies cost no label, list none twice and leave the exit code alone. They change nothing
  // unless a page would be lost.
  without = rescue_model.findings(layout, sectors, takes_copies: false)
  expect without.items.all(item => saved.any(kept => kept.label == item.label))
  expect Set.of(saved.map(item => item.label)).size == saved.size
  expect found.has_loss() == without.has_loss
  expect without.lines.any(line => line.contains("so page")) or saved == without.items
}

// Returns each page as a command would get it, or none where it's told of damage. A disk that
// recovery refuses has no pages.
fn served(layout: Layout, sectors: [Sector]) -> List<Page?> {
  with Medium = Memory { sectors } {
    var pager = Pager.open(layout, :read_only) catch Damage(_) { return [] }
    List.filled_by(pager.page_count(), number => {
      pager.read(u16(number)) catch Damage(_) { return none }
    })
  }
}

// `restored` is `current`, with some homes put back to what they held before.
fn check_restored(
  layout: Layout,
  current: [Sector],
  restored: [Sector],
  latest: [Item],
  committed: [Item],
) {
  scratched = rescue_model.with_out_of_date_homes_scratched(layout, restored)
  expect served(layout, restored) == served(layout, scratched)
  (_, saved) = check_against_model(layout, restored)
  expect saved.all(item => committed.has(item))

  // If the spares give all of them away, no old page is served and no loss is hidden.
  var noticed = copy current
  for position in out_of_date_positions(layout, restored) { noticed[position] = restored[position] }

  pages = served(layout, noticed)
  for number, right in served(layout, current) {
    expect pages[number] is none or pages[number] == right
  }

  check_rescue(layout, noticed, latest, committed)
}

// Changes one description at a time, so that disks move, and loses each entry of each change.
fn lose_each_entry(layout: Layout, seed: u32) {
  var rng = random.new(seed), disk = blank_disk(layout), labels = Set<Text>()
  var pager = with Medium = edit disk { Pager.open(layout) }
  for _ in 0..40 {
    item = Item("d{rng.below(12)}", "x".repeat(1 + rng.below(400)))
    entries = with Medium = edit disk {
      if rng.chance(0.3) { _ = pager.sweep() }
      receipt = catalog.apply(edit pager, [:put(item)]) catch Refusal(_) { continue }

      // A later commit shows that this one wasn't torn.
      _ = pager.commit(Map.of_pairs([(u16(0), pager.read(0))]))
      receipt?.addresses else []
    }

    for entry in entries {
      var damaged = copy disk.sectors
      damaged[layout.shape.position(entry)] = sector.wiped
      found = with Medium = Memory { sectors: damaged } { Survey(layout) }
      expect labels.all(label => found.buckets.any(page => page.find(label) is not none))
    }

    _ = labels.add(item.label)
  }
}

test "whichever entry of an edit is lost, every disk from before it is saved" (seed: u32) {
  for layout in small_and_drawn(seed) { lose_each_entry(layout, seed) }
}
