import ./samples { entry, scan_of, version }
import ./sector { Contents }

// Takes the serial of each page's home, or none for a bad one.
fn remains_of(spares: [Contents], homes: [Serial?]) -> Remains {
  var readable = List<Version>()
  for number, home in homes {
    if home is some(serial) { readable.push(version(u16(number), serial)) }
  }

  Remains(Records(scan_of(spares)), readable)
}

fn serials_in(pages: Map<PageNumber, Version>, page_count: Size) -> List<Serial?> {
  List.filled_by(page_count, number => pages.get(u16(number))?.serial)
}

// Returns the serial that each page is taken in, and the lost record.
fn left_of(spares: [Contents], homes: [Serial?]) -> (List<Serial?>, Serial?) {
  remains = remains_of(spares, homes)
  (serials_in(remains.pages, homes.size), remains.lost_record)
}

// Returns the serial of each page's old copy.
fn copies_of(spares: [Contents], homes: [Serial?]) -> List<Serial?> {
  serials_in(remains_of(spares, homes).old_copies, homes.size)
}

test "a page comes from the journal or its home, whichever is newer" {
  spares: List<Contents> = [
    :checkpoint(0),
    entry(1, parent: 0, page: 0, size: 2),
    entry(1, parent: 0, page: 1, size: 2),
    entry(2, parent: 1, page: 1),
  ]
  expect left_of(spares, [none, 1, 0, none]) == ([1, 2, 0, none], none)
  expect left_of([:checkpoint(0), entry(1, parent: 0, page: 0)], [2]) == ([2], 2)
}

test "what's older than a readable checkpoint doesn't count, and isn't missed" {
  spares: List<Contents> = [:checkpoint(0), entry(2, parent: 1, page: 0), :checkpoint(3)]
  expect left_of(spares, [none, 1]) == ([none, 1], none)
}

test "a torn commit is neither used nor lost, even with later commits" {
  expect left_of([:checkpoint(0), entry(1, parent: 0, page: 0, size: 2)], [0, 0]) == ([0, 0], none)
  expect left_of(
    [:checkpoint(0), entry(1, parent: 0, page: 0, size: 2), entry(2, parent: 0, page: 1)],
    [none, 0],
  ) == ([none, 2], none)
}

test "part of a commit is used if a link or a home names it" {
  damaged: List<Contents> = [:checkpoint(0), entry(1, parent: 0, page: 0, size: 2)]
  expect left_of(damaged, [0, 1]) == ([1, 1], 1)
  expect left_of(damaged + [entry(2, parent: 1, page: 1)], [0, 0]) == ([1, 2], 1)

  // The link counts, though the commit that has it was torn.
  expect left_of(damaged + [entry(2, parent: 1, page: 1, size: 2)], [0, 0]) == ([1, 0], 1)
}

test "with no checkpoint every record matters, and the newest lost one is given" {
  expect left_of([entry(1, parent: 0, page: 0), entry(4, parent: 3, page: 1)], [none, 0])
    == ([1, 4], 3)
  expect left_of([], [0, 0]) == ([0, 0], 0)
  expect left_of([], [none, none]) == ([none, none], none)
}

test "a lost page's old copy is its newest, however many checkpoints have followed" {
  var spares: List<Contents> = [
    entry(1, parent: 0, page: 0),
    entry(2, parent: 1, page: 0),
    :checkpoint(3),
    entry(4, parent: 3, page: 1),
    :checkpoint(5),
  ]
  if each(false, true) { spares.reverse() }
  expect copies_of(spares, [none, none, none]) == [2, 4, none]
}

test "a page that's at home or in a commit that counts gets no old copy" {
  spares: List<Contents> = [
    entry(1, parent: 0, page: 0),
    entry(2, parent: 1, page: 1),
    :checkpoint(3),
    entry(4, parent: 3, page: 1),
  ]
  expect copies_of(spares, [each(0, 1), none]) == [none, none]
}

test "a torn commit gives no old copy, whatever has followed it" {
  later: List<Contents> = each([], [entry(3, parent: 1, page: 2)], [:checkpoint(4)])
  spares: List<Contents> = [
    entry(1, parent: 0, page: 0),
    entry(2, parent: 1, page: 0, size: 3),
    entry(2, parent: 1, page: 1, size: 3),
  ]
  remains = remains_of(spares + later, [none, none])
  expect (remains.pages.get(0) else remains.old_copies[0]).serial == 1
  expect not remains.pages.has(1) and not remains.old_copies.has(1)
}

test "part of an old commit gives a copy only if a link or a home names it" {
  part: List<Contents> = [entry(1, parent: 0, page: 0, size: 2), :checkpoint(3)]
  expect copies_of(part, [none, 1]) == [1, none]
  expect copies_of(part + [entry(2, parent: 1, page: 1)], [none, 2]) == [1, none]
  expect copies_of(part, [none, 2]) == [none, none]
}

// Returns the serials of each displacement's entry and previous version.
fn displacements_of(spares: [Contents], homes: [Serial?]) -> List<(Serial, Serial)> {
  remains_of(spares, homes).displacements.map(it => (it.entry.serial, it.previous.serial))
}

test "a displacement's previous version is from the home or a commit that counts" {
  part: List<Contents> = [
    entry(1, parent: 0, page: 0),
    :checkpoint(2),
    entry(5, parent: 4, page: 0, size: 2),
    entry(6, parent: 5, page: 0),
  ]
  expect displacements_of(part, [1]) == [(5, 1)]
  expect displacements_of(part + [entry(4, parent: 2, page: 0)], [1]) == [(5, 4)]

  // Not from a torn commit, an old copy, a home that's as new, or another page.
  expect displacements_of(part + [entry(3, parent: 2, page: 0, size: 2)], [1]) == [(5, 1)]
  expect displacements_of(part, [each(none, 5, 6), 1]) == []
}

test "a commit that's whole or torn has no displacements" {
  expect displacements_of(
    [:checkpoint(0), entry(1, parent: 0, page: 0), entry(2, parent: 1, page: 0, size: 2)],
    [0],
  ) == []
}
