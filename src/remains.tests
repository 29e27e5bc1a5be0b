import ./drive { Address }
import ./sector { Contents, Entry, page_size }

fn version(number: PageNumber, serial: Serial) -> Version {
  Version { number, serial, page: [0; page_size] }
}

fn entry(serial: Serial, page: PageNumber, parent: Serial, size: u16 = 1) -> Contents {
  :entry(Entry { version: version(page, serial), parent, commit_size: size })
}

// Takes the serial of each page's home, or none for a bad one. Returns the serial that each page is
// taken in, and the lost record.
fn left_of(spares: [Contents], homes: [Serial?]) -> (List<Serial?>, Serial?) {
  var scan = Map<Address, Contents>(), readable = List<Version>()
  for track, contents in spares { scan[Address { track, sector: 0 }] = contents }
  for number, home in homes {
    if home is some(serial) { readable.push(version(u16(number), serial)) }
  }

  remains = Remains(Records(scan), readable)
  (
    List.filled_by(homes.size, number => remains.pages.get(u16(number))?.serial),
    remains.lost_record,
  )
}

test "a page comes from the journal or its home, whichever is newer" {
  spares: List<Contents> = [:checkpoint(0), entry(1, 0, 0, 2), entry(1, 1, 0, 2), entry(2, 1, 1)]
  expect left_of(spares, [none, 1, 0, none]) == ([1, 2, 0, none], none)
  expect left_of([:checkpoint(0), entry(1, 0, 0)], [2]) == ([2], 2)
}

test "what's older than a readable checkpoint isn't used, or missed" {
  spares: List<Contents> = [:checkpoint(0), entry(2, 0, 1), :checkpoint(3)]
  expect left_of(spares, [none, 1]) == ([none, 1], none)
}

test "a torn commit is neither used nor lost, even with later commits" {
  expect left_of([:checkpoint(0), entry(1, 0, 0, 2)], [0, 0]) == ([0, 0], none)
  expect left_of([:checkpoint(0), entry(1, 0, 0, 2), entry(2, 1, 0)], [none, 0])
    == ([none, 2], none)
}

test "part of a commit is used if a link or a home names it" {
  damaged: List<Contents> = [:checkpoint(0), entry(1, 0, 0, 2)]
  expect left_of(damaged, [0, 1]) == ([1, 1], 1)
  expect left_of(damaged + [entry(2, 1, 1)], [0, 0]) == ([1, 2], 1)

  // The link counts, though the commit that has it was torn.
  expect left_of(damaged + [entry(2, 1, 1, 2)], [0, 0]) == ([1, 0], 1)
}

test "with no checkpoint every record matters, and the newest lost one is given" {
  expect left_of([entry(1, 0, 0), entry(4, 1, 3)], [none, 0]) == ([1, 4], 3)
  expect left_of([], [0, 0]) == ([0, 0], 0)
  expect left_of([], [none, none]) == ([none, none], none)
}
