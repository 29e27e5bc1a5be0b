// Reads and commits pages. A commit goes to whichever spares are about to pass under the head, and
// a sweep carries its pages home later. A checkpoint ends the sweep, and frees the spares.
// Opening a pager is in pager_opening.stet.
import ./drive { Address, Drive, Micros, has_passed_over }
import ./head
import ./layout { Layout }
import ./medium { Medium }
import ./mount { Mount }
import ./recovery { Damage, serial_in }
import ./sector { Contents, Entry, Page, PageNumber, Sector, Serial, Version }
import ./spares { Spares }
import ./swept { Swept }

part pager_opening

// If a write or a sync fails, drop the pager and open another, which finds out what the disk holds.
pub type Pager {
  pub readonly layout: Layout,
  pub readonly access: Access,
  pub readonly drive: Drive,
  pub readonly spares: Spares,
  // The pages that are newer in the journal than at home. No others are kept in memory.
  pub readonly away: Map<PageNumber, Version>,
  swept: Swept,         // how new each home has to be
  tip: Serial,          // the record that the next commit links back to
  last_serial: Serial,  // the highest on the disk, which is past `tip` if a commit was cut short
}
  claim @spares.all == @layout.spares
  claim @drive.timing == @layout.shape.timing
  claim @tip <= @last_serial
  claim every number, version in @away {
    version.number == number and number < @layout.homes.size and version.serial <= @tip
  }

  claim every method {
    @layout == old @layout
      and @access == old @access
      and @tip >= old @tip
      and @last_serial >= old @last_serial
  }

  // A page stays away until that very version has been written home, or a newer one replaces it.
  claim every method {
    every number, version in old @away {
      @away.get(number) == version
        or went_home(old @layout, version)
        or (@away.get(number) is some(newer) and newer.serial > version.serial)
    }
  }

  // A home that's out of date stays so.
  claim every method {
    every home: Version {
      if (old @swept).is_newer_than(home) { @swept.is_newer_than(home) }
    }
  }

  // Only a commit adds a version.
  claim every method except [commit] {
    every number, version in @away { (old @away).get(number) == version }
  }

  // The tip only moves to a record that has just been written.
  claim every method { @tip == old @tip or was_journaled(@tip) }

  // A write or a sync that fails is never passed over.
  claim every method {
    if succeeds { Medium.write never failed and Medium.sync never failed }
  }

  // A spare is always left for the next checkpoint, or the journal could never be emptied.
  claim every method except [write_spare] {
    if succeeds and old @spares.free.size > 0 { @spares.free.size > 0 }
  }

  // Only a checkpoint frees a spare.
  claim every method {
    Spares.release_all_but called or every address in old @spares.held { @spares.held.has(address) }
  }

pub data TooLarge { pages: Int, most: Int }

pub TooLarge is Shown {
  fn text(self) -> LogLine {
    "the commit changes {@pages} pages, and the journal holds {@most}"
  }
}

pub data Receipt {
  serial: Serial,
  addresses: List<Address>,
  journal_us: Micros,
  forced_sweep: Sweep? = none,  // one that came first, because the spares had run out
}

pub data Sweep {
  carried: Int,
  left: Int,  // the pages that there wasn't time for
  checkpoint: Address?,
  elapsed_us: Micros,
}

pub type Access = read_only | read_write

// What's put in a sector. A spoiled one keeps all that it had, apart from its kind.
type Writing = readable(Contents) | spoiled(had: Sector) | wiped

pub fn Pager.page_count(self) -> Size { @layout.homes.size }

pub fn Pager.read(edit self, number: PageNumber) -> Page {
  require number < @page_count()
  claim @away == old @away
  claim if succeeds { Medium.read never failed }
  claim if @away.has(number) {
    @drive == old @drive
  } else {
    has_passed_over(old @drive, @drive, @layout.homes[number])
  }

  claim if (old @away).get(number) is some(version) { succeeds and result == version.page }

  // Any other page comes from its own home, never from a commit that recovery didn't find, and
  // never if a newer version is known to have gone there.
  claim if succeeds and not @away.has(number) {
    any head.read(_, _, address) returned contents {
      address == @layout.homes[number]
        and contents is some(:home(version))
        and version.number == number
        and version.serial <= @tip
        and not @swept.is_newer_than(version)
        and result == version.page
    }
  }

  if @away.get(number) is some(version) { return version.page }
  some(:home(version)) =
    head.read(edit @drive, @layout, @layout.homes[number]) else fail Damage.bad_page(number)
  if version.number != number or version.serial > @tip or @swept.is_newer_than(version) {
    fail Damage.bad_page(number)
  }

  version.page
}

// Returns every page's number, in the order of one pass across the disk.
pub fn Pager.plan_reads(self) -> List<PageNumber> {
  @in_pass_order(List.filled_by(@page_count(), number => u16(number)))
}

fn Pager.in_pass_order(self, numbers: [PageNumber]) -> List<PageNumber> {
  claim every number in numbers { result.has(number) }

  by_home = Map.of(numbers, number => (@layout.homes[number], number))
  prove every number in numbers { by_home.get(@layout.homes[number]) == number }
  plan = @drive.plan_pass(by_home.keys())
  prove every number in numbers { plan.has(@layout.homes[number]) }
  plan.map(home => by_home[home])
}

// Changes all of these pages or none of them. When it returns, the change is durable.
pub fn Pager.commit(edit self, pages: Map<PageNumber, Page>) -> Receipt {
  proved require @access is :read_write
  require not pages.is_empty(), pages.all((number, _) => number < @page_count())
  claim if succeeds { is_synced() }
  claim if succeeds {
    every number, page in pages { @away.get(number) == Version { number, serial: @tip, page } }
  }

  // Each page gets one entry, in a spare that stays held. The serial is past any on the disk.
  claim if succeeds { result.serial == @tip and @tip > old @last_serial }
  claim if succeeds {
    Pager.write_spare.calls.size == pages.size + Pager.write_checkpoint.calls.size
  }

  claim if succeeds {
    every number, page in pages {
      has_entry(@spares, Version { number, serial: result.serial, page }, pages.size)
    }
  }

  // It links to the record before, which is a new checkpoint if it had to sweep first.
  claim before Pager.write(_, _, writing) {
    if writing is :readable(:entry(entry)) {
      entry.parent == old @tip or was_journaled(entry.parent)
    }
  }

  // No other page changes, and none does if the commit fails.
  claim every number, version in @away {
    (old @away).get(number) == version or (succeeds and pages.has(number))
  }

  // One spare holds the last checkpoint, and one always stays free for the next.
  most = @spares.all.size - 2
  if pages.size > most { fail TooLarge { pages: pages.size, most } }
  forced_sweep: Sweep? = if pages.size >= @spares.free.size { @sweep() } else { none }

  began = @drive.now
  serial = @take_serial()
  var addresses = List<Address>()
  for number, page in pages {
    invariant @spares.free.size > pages.size - addresses.size
    invariant every done, written in pages {
      _rest.has(done)
        or has_entry(@spares, Version { number: done, serial, page: written }, pages.size)
    }

    version = Version { number, serial, page }
    addresses.push(@write_spare(:entry(Entry {
      version,
      parent: @tip,
      commit_size: u16(pages.size),
    })))
  }

  Medium.sync()
  @tip = serial
  for number, page in pages {
    invariant every done, written in pages {
      _rest.has(done) or @away.get(done) == Version { number: done, serial, page: written }
    }

    @away[number] = Version { number, serial, page }
  }

  Receipt { serial, addresses, journal_us: @drive.now - began, forced_sweep }
}

// Lets this much time pass, and sweeps for as much of it as that takes.
pub fn Pager.idle(edit self, duration: Micros) -> Sweep {
  proved require @access is :read_write

  // Sweeping never holds up whatever comes next.
  claim if succeeds { @drive.now == old @drive.now + duration }
  claim before Drive.rest_until(drive, _) { drive.now <= old @drive.now + duration }

  deadline = @drive.now + duration
  sweep = @sweep(deadline)
  @drive.rest_until(deadline)
  sweep
}

// Carries pages home in one pass across the disk, and then writes a checkpoint. It stops before any
// write that would end after the deadline.
pub fn Pager.sweep(edit self, deadline: Micros? = none) -> Sweep {
  proved require @access is :read_write
  claim if succeeds and deadline is some(time) { @drive.now <= max(time, old @drive.now) }

  // Given all the time that it needs, it empties the journal of all but a checkpoint.
  claim if succeeds and deadline is none { @away.is_empty() and @spares.held.size <= 1 }

  began = @drive.now
  waiting = @away.size
  plan = @in_pass_order(@away.keys())
  for at, number in plan {
    invariant every left, _ in @away { plan[at..].has(left) }
    invariant every page, version in old @away {
      @away.get(page) == version or went_home(old @layout, version)
    }

    invariant if deadline is some(time) { @drive.now <= max(time, began) }

    if not @has_time_for(@layout.homes[number], deadline) { break }
    @carry_home(number)
  }

  prove if deadline is none {
    every number: PageNumber { not @away.has(number) }
  }

  prove if deadline is none { @away.is_empty() }
  var checkpoint: Address? = none
  has_commits = @spares.held.size > 1
  if has_commits and @away.is_empty() and @has_time_for(@spares.soonest(@drive), deadline) {
    checkpoint = @write_checkpoint()
  }

  Sweep {
    carried: waiting - @away.size,
    left: @away.size,
    checkpoint,
    elapsed_us: @drive.now - began,
  }
}

fn Pager.has_time_for(self, address: Address, deadline: Micros?) -> Bool {
  some(time) = deadline else return true
  @drive.end_of(address) <= time
}

// This needs no sync, and may even be torn, since the journal keeps its copy until the checkpoint.
fn Pager.carry_home(edit self, number: PageNumber) {
  proved require @access is :read_write
  claim if succeeds { not @away.has(number) }
  claim if succeeds { @drive.now == (old @drive).end_of(@layout.homes[number]) }

  @write(@layout.homes[number], :readable(:home(@away[number])))
  @swept.add([@away[number]])
  _ = @away.swap_remove(number)
}

// The checkpoint goes to the soonest spare too, so the head never has to visit a fixed place.
fn Pager.write_checkpoint(edit self) -> Address {
  proved require @access is :read_write
  proved require @away.is_empty()
  claim before Medium.write(_, _) { Medium.sync returned _ }
  claim before Spares.release_all_but(_, _) { Medium.write returned _ and is_synced() }
  claim if succeeds {
    @drive.now == (old @drive).end_of((old @spares).soonest(old @drive))
  }

  // The spare that stays held is the checkpoint's, and the next commit links to it.
  claim if succeeds {
    @spares.held == [result]
      and Pager.write(address: result, writing: Writing.readable(:checkpoint(@tip))) returned _
  }

  Medium.sync()
  serial = @take_serial()
  address = @write_spare(:checkpoint(serial))
  Medium.sync()
  @tip = serial
  @spares.release_all_but(address)
  address
}

fn Pager.take_serial(edit self) -> Serial {
  @last_serial = @last_serial.checked_add(1) else fail Damage.bad_record(@last_serial)
  @last_serial
}

// Writes to the free spare that can be reached soonest, and holds it.
fn Pager.write_spare(edit self, contents: Contents) -> Address {
  proved require @access is :read_write
  proved require @is_next_in_journal(contents)
  claim if succeeds {
    Pager.write(address: result, writing: Writing.readable(contents)) returned _
  }

  claim if succeeds { is_soonest_free(old @spares, old @drive, result) }
  claim if succeeds { @spares.held == old @spares.held + [result] }
  claim @spares.free.size >= old @spares.free.size - 1
  claim before Pager.write(_, address, _) { is_soonest_free(old @spares, old @drive, address) }
  claim if succeeds { has_passed_over(old @drive, @drive, result) }

  address = @spares.soonest(@drive)
  @write(address, :readable(contents))
  @spares.hold(address)
  address
}

fn Pager.write(edit self, address: Address, writing: Writing) {
  // A pager that was opened to read hasn't saved the last record, so it never writes. The plain
  // `require` lets tests see that too.
  require @access is :read_write
  proved require @access is :read_write

  // Nothing is ever written over a spare that's held.
  proved require not (@layout.spares.has(address) and @spares.held.has(address))

  // Every journal write takes the soonest free spare, whichever code makes it.
  proved require if writing is :readable(:entry(_) | :checkpoint(_)) {
    is_soonest_free(@spares, @drive, address)
  }

  proved require @may_write(address, writing)
  claim has_passed_over(old @drive, @drive, address)
  claim Medium.write.calls.size <= 1
  claim before Medium.write(position, bytes) {
    decoded = sector.decode(bytes, address)
    position == (old @layout).shape.position(address) and match writing {
      :readable(contents) => decoded == contents and bytes == sector.encode(contents, address)
      :spoiled(had) => decoded is none and bytes == sector.spoil(had)
      :wiped => decoded is none and bytes == sector.wiped
    }
  }

  claim if succeeds { Medium.write returned _ }

  if writing is :readable(contents) {
    proof sector.reads_back(contents, address)
  }

  @drive.pass_over(address)
  bytes = match writing {
    :readable(contents) => sector.encode(contents, address)
    :spoiled(had) => sector.spoil(had)
    :wiped => sector.wiped
  }

  Medium.write(@layout.shape.position(address), bytes)
}

// A home only ever gets its page's newest version, and only a free spare is reclaimed.
spec fn Pager.may_write(self, address: Address, writing: Writing) -> Bool {
  match writing {
    :readable(:home(version)) =>
      @away.get(version.number) == version and @layout.homes.get(version.number) == address
    :spoiled(_) | :wiped | :readable(:unused) => @spares.free.has(address)
    :readable(other) => @is_next_in_journal(other)
  }
}

// A record takes the latest serial. A commit links to the tip, and a checkpoint says that no page
// is away.
spec fn Pager.is_next_in_journal(self, contents: Contents) -> Bool {
  @last_serial > @tip and match contents {
    :entry(entry) => entry.version.serial == @last_serial and entry.parent == @tip
    :checkpoint(serial) => serial == @last_serial and @away.is_empty()
    :unused | :home(_) => false
  }
}

spec fn went_home(layout: Layout, version: Version) -> Bool {
  any Pager.write(_, address, writing) returned _ {
    layout.homes.get(version.number) == address and writing == Writing.readable(:home(version))
  }
}

spec fn has_entry(spares: Spares, version: Version, commit_size: Int) -> Bool {
  any Pager.write(_, address, writing) returned _ {
    spares.held.has(address)
      and writing is :readable(:entry(entry))
      and entry.version == version
      and entry.commit_size == commit_size
  }
}

spec fn was_journaled(serial: Serial) -> Bool {
  any Pager.write(_, _, writing) returned _ {
    writing is :readable(contents) and serial_in(contents) == serial
  }
}

// Whether every write so far has been followed by a sync that worked.
spec fn is_synced() -> Bool {
  after Medium.write(_, _) returned _ { Medium.sync returned _ }
}

spec fn is_soonest_free(spares: Spares, drive: Drive, address: Address) -> Bool {
  spares.all.has(address) and not spares.held.has(address) and every other in spares.all {
    spares.held.has(other) or drive.start_of(address) <= drive.start_of(other)
  }
}
