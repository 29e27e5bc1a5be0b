import io
import ./disks { blank_disk, filled, page_of, small_layout, small_shape }
import ./sector { Sector }
import ./tears { KeepsBackHalves, tear_a_commit }

with Medium = blank_disk()

fn at(track: Int, sector: Int) -> Address { Address { track, sector } }

fn ruin(address: Address) { Medium.write(small_shape.position(address), [0; 512]) }

fn reopened(number: PageNumber) -> Page {
  var pager = Pager.open(small_layout())
  pager.read(number)
}

test "a commit is found again, though its pages haven't gone home" {
  var pager = Pager.open(small_layout())
  _ = pager.commit(filled([2, 15], 7))
  _ = pager.commit(filled([2], 8))
  expect pager.read(2) == page_of(8)
  expect [reopened(2), reopened(15), reopened(3)] == [page_of(8), page_of(7), page_of(0)]
}

test "a commit goes wherever the head is" {
  var pager = Pager.open(small_layout())
  _ = pager.read(4)  // Its home is sector 0 of track 1, just before a spare.
  expect pager.commit(filled([4], 1))
    == Receipt { serial: 1, addresses: [at(1, 1)], journal_us: 100 }

  // Track 2's sector 2 comes too soon for the move, and so does sector 3 of track 3. Sector 3 of
  // track 0 can be reached, and comes before this track's sector 4.
  expect pager.commit(filled([4], 2))
    == Receipt { serial: 2, addresses: [at(0, 3)], journal_us: 200 }
}

test "a commit that lacks an entry is dropped, and its serial isn't used again" {
  var pager = Pager.open(small_layout())
  _ = pager.commit(filled([1], 1))
  ruin(pager.commit(filled([1, 2], 2)).addresses[0])

  pager = Pager.open(small_layout())
  expect [pager.read(1), pager.read(2)] == [page_of(1), page_of(0)]
  expect pager.commit(filled([3], 3)).serial == 3
  expect [reopened(1), reopened(2), reopened(3)] == [page_of(1), page_of(0), page_of(3)]
}

test "opening to write saves the last record again, and opening to read doesn't" {
  var pager = Pager.open(small_layout())
  _ = pager.commit(filled([1], 1))
  last = pager.commit(filled([2, 3, 4], 2)).addresses.map(address => small_shape.position(address))
  (refreshes, syncs) = (Medium.refresh.calls.size, Medium.sync.calls.size)
  _ = Pager.open(small_layout(), :read_only)
  expect (Medium.refresh.calls.size, Medium.sync.calls.size) == (refreshes, syncs)

  _ = Pager.open(small_layout(), :read_write)
  expect Medium.refresh.calls[refreshes..].map(call => call.args.position).sorted() == last.sorted()
  expect Medium.sync.calls.size == syncs + 1
}

// After a failed sync, a computer can read a sector back from memory once, and then from its disk.
type Forgetful { sectors: List<Sector>, in_memory: Map<Size, Sector> }

Forgetful is Medium {
  fn read(edit self, position: Size) -> Sector {
    @in_memory.swap_remove(position) else @sectors[position]
  }

  fn write(edit self, position: Size, bytes: Sector) { @sectors[position] = bytes }
  fn sync(self) {}
  fn refresh(edit self, position: Size) -> Sector { @read(position) }
}

test "nothing is built on a commit that recovery saw, but that's gone when it's saved again" {
  var pager = Pager.open(small_layout())
  _ = pager.commit(filled([1], 1))
  saved = copy Medium.sectors
  unsaved = small_shape.position(pager.commit(filled([2], 2)).addresses[0])
  in_memory = Map.of_pairs([(unsaved, Medium.read(unsaved))])
  with Medium = Forgetful { sectors: saved, in_memory } {
    expect Pager.open(small_layout()) fails Vanished {}
    pager = Pager.open(small_layout())
    _ = pager.commit(filled([3], 3))
    expect [reopened(1), reopened(2), reopened(3)] == [page_of(1), page_of(0), page_of(3)]
  }
}

test "opening to write frees a spare that can't be read, even one that's already wiped" {
  var pager = Pager.open(small_layout())
  spare = pager.commit(filled([1], 1)).addresses[0]
  torn = small_shape.position(spare)
  remains: Sector = each([7; 512], [0; 512])
  Medium.write(torn, remains)
  _ = Pager.open(small_layout(), :read_only)
  expect Medium.read(torn) == remains

  var spoiled = remains
  spoiled[4] = 0
  earlier = Medium.write.calls.size
  _ = Pager.open(small_layout())
  _ = Pager.open(small_layout())
  expect Medium.write.calls[earlier..].map(call => (call.args.position, call.args.sector))
    == [(torn, spoiled), (torn, [0; 512]), (torn, sector.encode(:unused, spare))]
}

test "a torn commit doesn't come back if the power fails again as its spare is freed" {
  tear_a_commit()
  with Medium = KeepsBackHalves { sectors: copy Medium.sectors, whole_writes: each(0..3) } {
    expect Pager.open(small_layout()) fails io.Error { .. }
    expect reopened(1) == page_of(0)
  }
}

test "the time that it takes to free two spares, worked by hand" {
  ruin(at(1, 1))
  ruin(at(2, 2))
  recovered = mount.recover(small_layout()).drive
  expect (recovered.track, recovered.now) == (0, 5000)

  // The first is read by 5600 and spoiled by 6200, and the second by 6900 and 7500. The wipes start
  // from track 2, and end at 8100 and 8600. The marks start from track 1, and end at 9200 and 9900.
  opened = Pager.open(small_layout()).drive
  expect (opened.track, opened.now) == (2, 9900)
}

test "damage to an earlier commit or to a home is reported" {
  var pager = Pager.open(small_layout())
  earlier = pager.commit(filled([1], 1))
  _ = pager.commit(filled([2], 2))
  ruin(pager.layout.homes[5])
  expect pager.read(5) fails Damage.bad_page(5)
  ruin(earlier.addresses[0])
  expect Pager.open(small_layout()) fails Damage.lost_record(1)
}

test "a commit that the journal can't hold is refused" {
  var pager = Pager.open(small_layout())
  expect pager.commit(filled([0, 1, 2, 3, 4, 5, 6], 1)) fails TooLarge { pages: 7, most: 6 }
  _ = pager.commit(filled([0, 1, 2, 3, 4, 5], 1))
  expect reopened(5) == page_of(1)
}

fn home_of(number: PageNumber) -> Contents? {
  home = small_layout().homes[number]
  sector.decode(Medium.read(small_shape.position(home)), home)
}

test "a sweep writes each page once, in one pass, and frees the spares" {
  var pager = Pager.open(small_layout())
  _ = pager.commit(filled([5, 15, 0], 1))
  _ = pager.commit(filled([9, 5], 2))
  earlier_writes = Medium.write.calls.size
  sweep = pager.sweep()

  tracks = Medium.write.calls[earlier_writes..].map(call => call.args.position / 6)
  expect sweep.carried == 4 and tracks.size == 5
  expect tracks[..4] == [3, 2, 1, 0]
  expect home_of(5) == :home(Version { number: 5, serial: 2, page: page_of(2) })
  expect sweep.checkpoint is some(address) and pager.spares.held == [address]
  expect pager.sweep() == Sweep { carried: 0, left: 0, checkpoint: none, elapsed_us: 0 }
}

test "idle time never runs over, and the next carries what's left" {
  duration = 50 * each(0..60)
  var pager = Pager.open(small_layout())
  _ = pager.commit(filled([0, 5, 9, 15], 1))
  began = pager.drive.now
  first = pager.idle(duration)
  expect pager.drive.now == began + duration and first.elapsed_us <= duration
  expect (pager.spares.held.size == 1) == (first.checkpoint is not none)
  expect first.carried + pager.idle(10_000).carried == 4
  expect pager.spares.held.size == 1
}

test "a commit sweeps first if it would take the last spare" {
  var pager = Pager.open(small_layout())
  for number in 0..6 {
    expect pager.commit(filled([u16(number)], 1)).forced_sweep is none
  }

  expect pager.commit(filled([6], 1)).forced_sweep?.carried == 6
  for number in 0..7 { expect reopened(u16(number)) == page_of(1) }
}

test "entries left over from before a checkpoint aren't replayed" {
  var pager = Pager.open(small_layout())
  _ = pager.commit(filled([1], 1))
  newer = pager.commit(filled([1], 2))
  _ = pager.sweep()
  ruin(newer.addresses[0])  // The spare is free, so this is what reusing it could do.
  expect reopened(1) == page_of(2)
}

test "a last commit that goes bad after its page went home isn't undone" {
  var pager = Pager.open(small_layout())
  _ = pager.commit(filled([1], 1))
  newer = pager.commit(filled([1], 2))
  pager.carry_home(1)
  ruin(newer.addresses[0])
  expect Pager.open(small_layout()) fails Damage.lost_record(2)
}

test "a home from a commit that the journal doesn't have is damage" {
  var pager = Pager.open(small_layout())
  spare = pager.commit(filled([1], 1)).addresses[0]
  pager.carry_home(1)

  // The spare is readable, so recovery has no reason to look at the homes.
  Medium.write(small_shape.position(spare), sector.encode(:unused, spare))
  expect reopened(1) fails Damage.bad_page(1)
  expect reopened(2) == page_of(0)
}

test "a home that's put back is damage, to the pager that swept it and to the next" {
  var pager = Pager.open(small_layout())
  home = small_shape.position(pager.layout.homes[1])
  earlier = Medium.read(home)
  _ = pager.commit(filled([1], 1))
  _ = pager.sweep()
  Medium.write(home, earlier)
  expect pager.read(1) fails Damage.bad_page(1)
  expect reopened(1) fails Damage.bad_page(1)
}

test "a home with a good checksum but the wrong contents is damage" {
  version = Version { number: 1, serial: 0, page: page_of(1) }
  contents: Contents = each(
    :unused,
    :checkpoint(0),
    :entry(Entry { version, parent: 0, commit_size: 1 }),
    :home(Version { ..version, number: 2 }),
  )

  home = small_layout().homes[1]
  Medium.write(small_shape.position(home), sector.encode(contents, home))
  expect reopened(1) fails Damage.bad_page(1)
}

test "a checkpoint that goes bad before the next commit loses nothing" {
  var pager = Pager.open(small_layout())
  _ = pager.commit(filled([1], 1))
  ruin(pager.sweep().checkpoint else panic("no checkpoint"))
  expect reopened(1) == page_of(1)
}

test "a journal with good checksums that no pager could have written is refused" {
  spares = small_layout().spares
  (count, number) = each((7, 0), (1, 16))  // It has no free spare, or a page that has no home.
  for at in 1..=count {
    version = Version { number: u16(number), serial: u64(at), page: page_of(1) }
    entry = Entry { version, parent: u64(at - 1), commit_size: 1 }
    Medium.write(small_shape.position(spares[at]), sector.encode(:entry(entry), spares[at]))
  }

  expect Pager.open(small_layout()) fails Damage.bad_record(serial) and serial == u64(count)
}
