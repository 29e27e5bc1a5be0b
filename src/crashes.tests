// Runs the pager beside a plain list of pages, on a medium that fails in every way that it may.
import io
import random
import ./disks { blank_disk, filled, page_of, small_layout }
import ./drive { Address }
import ./medium { Medium }
import ./pager { Pager }
import ./recovery { Damage }
import ./sector { Page, PageNumber, Sector }

type FailingMedium {
  cached: List<Sector>,  // what reads see
  saved: List<Sector>,
  unsynced: List<(Size, Sector)> = [],
  operations_left: Int? = none,
  drops_on_failed_sync: Bool = false,
}

fn FailingMedium.new() -> FailingMedium {
  FailingMedium { cached: blank_disk().sectors, saved: blank_disk().sectors }
}

fn FailingMedium.count_operation(edit self) {
  some(left) = @operations_left else return
  if left == 0 { fail io.error("disk", :busy) }
  @operations_left = left - 1
}

FailingMedium is Medium {
  fn read(self, position: Size) -> Sector { @cached[position] }

  fn write(edit self, position: Size, sector: Sector) {
    @cached[position] = sector
    @unsynced.push((position, sector))
    @count_operation()
  }

  fn refresh(edit self, position: Size) {
    @unsynced.push((position, @cached[position]))
    @count_operation()
  }

  fn sync(edit self) {
    if @operations_left == 0 and @drops_on_failed_sync { @unsynced.clear() }
    @count_operation()
    for (position, sector) in @unsynced { @saved[position] = sector }
    @unsynced.clear()
  }
}

// Each unsynced write is lost, torn or whole, whatever became of the others.
fn FailingMedium.cut_power(edit self, edit rng: random.Rng) {
  for (position, sector) in @unsynced {
    kept = [0, rng.below(512), 512][rng.below(3)]
    @saved[position][..kept].copy_from(sector[..kept])
  }

  @unsynced.clear()
  @cached = @saved
}

fn pages_on(edit medium: FailingMedium) -> List<Page> {
  with Medium = edit medium {
    var pager = Pager.open(small_layout(), :read_only)
    List.filled_by(pager.page_count(), number => pager.read(u16(number)))
  }
}

// What the disk may hold: what was last reported, or that and the commits that failed since.
type Model { possible: List<List<Page>>, commits: Int = 0 }

// Opens the disk, and commits and idles until the medium fails.
fn run_until_failure(edit model: Model, seen: [Page], edit rng: random.Rng) {
  var pager = Pager.open(small_layout()), pages = copy seen
  model.possible = [pages]
  loop {
    if rng.chance(0.3) { _ = pager.idle(rng.below(2000)) }
    number = rng.below(pages.size)
    expect pager.read(u16(number)) == pages[number]

    // Most commits are to the same few pages, so that stale versions pile up.
    range = if rng.chance(0.7) { 3 } else { pages.size }
    numbers = List.filled_by(1 + rng.below(6), _ => u16(rng.below(range)))
    model.commits += 1
    byte = u8(model.commits % 256)
    for changed in numbers { pages[changed] = page_of(byte) }
    model.possible.push(pages)
    _ = pager.commit(filled(numbers, byte))
    model.possible = [pages]
  }
}

test "through kills, failed syncs and power cuts, commits are whole and never lost" (seed: u32) {
  var rng = random.new(seed), medium = FailingMedium()
  var seen = pages_on(edit medium)
  var model = Model { possible: [seen] }
  for _ in 0..40 {
    medium.operations_left = rng.below(if rng.chance(0.5) { 8 } else { 40 })
    medium.drops_on_failed_sync = rng.chance(0.5)
    with Medium = edit medium {
      run_until_failure(edit model, seen, edit rng) catch io.Error(_) {}
    }

    if rng.chance(0.6) { medium.cut_power(edit rng) }
    seen = pages_on(edit medium)
    expect model.possible.has(seen)
  }
}

test "one damaged sector is reported or harmless, or looks like a torn last commit" (seed: u32) {
  var rng = random.new(seed), medium = FailingMedium()
  var pages = pages_on(edit medium)
  var before_last = pages, last_entries = List<Address>()
  with Medium = edit medium {
    var pager = Pager.open(small_layout())
    for byte in 1..=1 + rng.below(12) {
      before_last = pages
      numbers = List.filled_by(1 + rng.below(3), _ => u16(rng.below(6)))
      for number in numbers { pages[number] = page_of(u8(byte)) }
      last_entries = pager.commit(filled(numbers, u8(byte))).addresses
      _ = pager.idle(rng.below(1200))
    }
  }

  for position, address in small_layout().shape.addresses() {
    var damaged = copy medium
    damaged.cached[position][rng.below(512)] ^= 1
    seen = pages_on(edit damaged) catch Damage(_) { continue }
    expect seen == pages or (seen == before_last and last_entries.has(address))
  }
}
