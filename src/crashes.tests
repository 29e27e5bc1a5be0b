// Runs the pager beside a plain list of pages, on a medium that fails in every way that it may.
import io
import random
import ./disks { blank_disk, filled, page_of, small_and_drawn }
import ./drive { Address }
import ./layout { Layout }
import ./medium { Medium }
import ./mount
import ./pager { Pager, Vanished }
import ./recovery { Damage }
import ./rescue_model { out_of_date_positions }
import ./sector { Page, PageNumber, Sector, page_size, sector_size }

pub data FailingMedium {
  layout: Layout,
  rng: random.Rng,
  cached: List<Sector>,  // what reads see
  saved: List<Sector>,
  unsynced: List<(Size, Sector)> = [],
  operations_left: Int? = none,
  is_forgetful: Bool = false,  // whether it drops from its cache what a failed sync gave up on
}

pub fn FailingMedium.new(layout: Layout, seed: u32) -> FailingMedium {
  sectors = blank_disk(layout).sectors
  FailingMedium { layout, rng: random.stream(seed, 1), cached: sectors, saved: sectors }
}

fn FailingMedium.count_operation(edit self) {
  some(left) = @operations_left else return
  if left == 0 { fail io.error("disk", :busy) }
  @operations_left = left - 1
}

pub FailingMedium is Medium {
  fn read(edit self, position: Size) -> Sector {
    if @is_forgetful and @unsynced.all(write => write.0 != position) and @rng.chance(0.3) {
      @cached[position] = @saved[position]
    }

    @cached[position]
  }

  // A write that fails may have been done in part.
  fn write(edit self, position: Size, sector: Sector) {
    @cached[position] = if @operations_left == 0 {
      interrupted(edit @rng, @cached[position], sector)
    } else {
      sector
    }

    @unsynced.push((position, @cached[position]))
    @count_operation()
  }

  fn refresh(edit self, position: Size) -> Sector {
    sector = @read(position)
    @unsynced.push((position, sector))
    @count_operation()
    sector
  }

  // A sync that fails may give up on its writes, though reads still see them.
  fn sync(edit self) {
    if @operations_left == 0 and @rng.chance(0.5) { @abandon_writes() }
    @count_operation()
    for (position, sector) in @unsynced { @saved[position] = sector }
    @unsynced.clear()
  }
}

// What's left of a write that's lost, whole, or torn so as to keep its front, its back, its middle
// or both of its ends.
fn interrupted(edit rng: random.Rng, before: Sector, written: Sector) -> Sector {
  cuts = [rng.below(sector_size), rng.below(sector_size)].sorted()
  spans: List<(Int, Int)> = match rng.below(8) {
    0 | 1 => []
    2 | 3 => [(0, sector_size)]
    4 => [(0, cuts[0])]
    5 => [(cuts[0], sector_size)]
    6 => [(cuts[0], cuts[1])]
    else => [(0, cuts[0]), (cuts[1], sector_size)]
  }

  var sector = before
  for (from, to) in spans { sector[from..to].copy_from(written[from..to]) }
  sector
}

// Each unsynced write is lost, torn or whole, whatever became of the others.
fn FailingMedium.abandon_writes(edit self) {
  for (position, sector) in @unsynced {
    @saved[position] = interrupted(edit @rng, @saved[position], sector)
  }

  @unsynced.clear()
}

pub fn FailingMedium.cut_power(edit self) {
  @abandon_writes()
  @cached = @saved
}

// Whether a home looks out of date, or would if the power failed now.
fn FailingMedium.has_out_of_date_home(self) -> Bool {
  not out_of_date_positions(@layout, @cached).is_empty()
    or not out_of_date_positions(@layout, @saved).is_empty()
}

fn pages_of(edit pager: Pager) -> List<Page> {
  List.filled_by(pager.page_count(), number => pager.read(u16(number)))
}

fn pages_on(edit medium: FailingMedium) -> List<Page> {
  layout = copy medium.layout
  with Medium = edit medium {
    var pager = Pager.open(layout, :read_only)
    pages_of(edit pager)
  }
}

// What the disk may hold: what was last reported, or that and the commits that failed since.
type Model { possible: List<List<Page>>, commits: Int = 0 }

// Commits and idles until the medium fails.
fn run_until_failure(edit pager: Pager, edit model: Model, seen: [Page], edit rng: random.Rng) {
  var pages = copy seen
  model.possible = [pages]
  layout = copy pager.layout
  timing = layout.shape.timing
  loop {
    if rng.chance(0.3) {
      _ = pager.idle(rng.below(4 * (timing.sectors * timing.sector_us + timing.settle_us)))
    }

    number = rng.below(pages.size)
    expect pager.read(u16(number)) == pages[number]

    // Most commits are to the same few pages, so that stale versions pile up.
    range = if rng.chance(0.7) { min(3, pages.size) } else { pages.size }
    numbers =
      List.filled_by(rng.between(1, min(6, layout.spares.size - 2)), _ => u16(rng.below(range)))
    model.commits += 1
    page = random_page(edit rng, model.commits)
    for changed in numbers { pages[changed] = page }
    model.possible.push(pages)
    _ = pager.commit(Map.of(numbers, changed => (changed, page)))
    model.possible = [pages]
  }
}

// Like a catalog's pages, most of these end in zeros, so parts of two writes are often the same.
fn random_page(edit rng: random.Rng, commit: Int) -> Page {
  var page = page_of(0)
  size = if rng.chance(0.7) { 2 } else { page_size }
  for at in 0..size by 2 { page.store_le16(at, u16(commit)) }
  page
}

fn crash_repeatedly(layout: Layout, seed: u32) {
  var rng = random.new(seed), medium = FailingMedium(layout, seed)
  var seen = pages_on(edit medium)
  var model = Model { possible: [seen] }
  for _ in 0..60 {
    medium.operations_left = rng.below(if rng.chance(0.7) { 10 } else { 40 })
    with Medium = edit medium {
      {
        var pager = Pager.open(layout)
        expect mount.recover(layout).unreadable == []
        run_until_failure(edit pager, edit model, seen, edit rng)
      } catch io.Error(_) {}
    }

    if rng.chance(0.6) { medium.cut_power() }
    seen = pages_on(edit medium)
    expect model.possible.has(seen)
    expect not medium.has_out_of_date_home()

    // A commit that has been seen to be missing never comes back.
    while model.possible.last() != seen { _ = model.possible.pop() }
  }
}

fn crash_two_disks(seed: u32) {
  for layout in small_and_drawn(seed) { crash_repeatedly(layout, seed) }
}

test "through kills, failed syncs and power cuts, commits are whole and never lost" (seed: u32) {
  crash_two_disks(seed)
}

test "runs that failed before unreadable spares were wiped" {
  crash_two_disks(each(575, 3_341_645_930))
}

// Tears a commit's entries, and then fails again and again while the disk is being opened.
fn interrupt_opening(layout: Layout, seed: u32) {
  var rng = random.new(seed), medium = FailingMedium(layout, seed)
  for commit in 1..=30 {
    medium.operations_left = none
    pages = Map.of(
      [u16(0), u16(rng.below(layout.homes.size))],
      number => (number, random_page(edit rng, commit)),
    )
    entries = with Medium = edit medium {
      var pager = Pager.open(layout)
      pager.commit(pages).addresses
    }

    for entry in entries {
      position = layout.shape.position(entry)
      var noise = [u8(0); sector_size]
      noise.copy_from(rng.bytes(sector_size))
      medium.saved[position] = interrupted(edit rng, noise, medium.saved[position])
    }

    medium.cut_power()
    seen = pages_on(edit medium)
    for _ in 0..4 {
      medium.operations_left = rng.below(12)
      with Medium = edit medium {
        _ = Pager.open(layout) catch io.Error(_) {}
      }

      if rng.chance(0.6) { medium.cut_power() }
      expect pages_on(edit medium) == seen
    }
  }
}

test "however often opening is interrupted, no commit comes back or is lost" (seed: u32) {
  for layout in small_and_drawn(seed) { interrupt_opening(layout, seed) }
}

// Here a commit that wasn't reported can vanish between two looks, until a writer has opened the
// disk.
fn forget_repeatedly(layout: Layout, seed: u32) {
  var rng = random.new(seed), medium = FailingMedium(layout, seed)
  var model = Model { possible: [pages_on(edit medium)] }
  medium.is_forgetful = true

  // Short runs fail at more syncs, and end before a sweep can cover up a bad link.
  for _ in 0..200 {
    medium.operations_left = rng.below(if rng.chance(0.9) { 10 } else { 40 })
    with Medium = edit medium {
      {
        var pager = Pager.open(layout)
        seen = pages_of(edit pager)
        expect model.possible.has(seen)
        run_until_failure(edit pager, edit model, seen, edit rng)
      } catch io.Error(_) | Vanished(_) {}
    }

    if rng.chance(0.2) { medium.cut_power() }
    if rng.chance(0.2) {
      expect model.possible.has(pages_on(edit medium))
      expect not medium.has_out_of_date_home()
    }
  }
}

test "no commit is lost if what a failed sync left in memory is dropped at any read" (seed: u32) {
  for layout in small_and_drawn(seed) { forget_repeatedly(layout, seed) }
}

fn damage_each_sector(layout: Layout, seed: u32) {
  var rng = random.new(seed), medium = FailingMedium(layout, seed)
  var pages = pages_on(edit medium)
  var before_last = pages, last_entries = List<Address>()
  timing = layout.shape.timing
  with Medium = edit medium {
    var pager = Pager.open(layout)
    for byte in 1..=1 + rng.below(12) {
      before_last = pages
      numbers = List.filled_by(1 + rng.below(3), _ => u16(rng.below(min(6, pages.size))))
      for number in numbers { pages[number] = page_of(u8(byte)) }
      last_entries = pager.commit(filled(numbers, u8(byte))).addresses
      _ = pager.idle(rng.below(2 * timing.sectors * timing.sector_us))
    }
  }

  for position, address in layout.shape.addresses() {
    var damaged = copy medium
    damaged.cached[position][rng.below(512)] ^= 1
    seen = pages_on(edit damaged) catch Damage(_) { continue }
    expect seen == pages or (seen == before_last and last_entries.has(address))
  }
}

test "one damaged sector is reported or harmless, or looks like a torn last commit" (seed: u32) {
  for layout in small_and_drawn(seed) { damage_each_sector(layout, seed) }
}
