import ./disks { blank_disk, page_of, small_layout, small_shape }
import ./samples { entry, version }
import ./sector { Entry }

with Medium = blank_disk()

fn plant(address: Address, contents: Contents) {
  Medium.write(small_shape.position(address), sector.encode(contents, address))
}

const not_a_bucket = Version { number: 1, serial: 1, page: page_of(0xff) }

test "a home with a good checksum is bad unless it has its own page of a catalog" {
  address = small_layout().homes[1]
  contents: Contents = each(
    :unused,
    :checkpoint(1),
    entry(1, parent: 0, page: 1),
    :home(version(2, 1)),
    :home(not_a_bucket),
  )

  plant(address, contents)
  found = Survey(small_layout())
  expect found.bad_homes == [BadHome { address, number: 1, fate: :lost }]
  expect found.has_loss() and found.disk_count() == 0
}

test "a spare with a good checksum is bad if no pager could have written it" {
  spare = small_layout().spares[1]
  contents: Contents = each(
    :home(version(1, 1)),
    entry(1, parent: 0, page: 16),
    :entry(Entry { version: not_a_bucket, parent: 0, commit_size: 1 }),
  )

  plant(spare, contents)
  found = Survey(small_layout())
  expect found.bad_spares == [spare] and found.disk_count() == 0
}

test "sectors that disagree about their record are all bad" {
  spares = small_layout().spares
  plant(spares[1], entry(1, parent: 0, page: 1))
  plant(spares[2], each(Contents.checkpoint(1), entry(1, parent: 0, page: 2, size: 2)))
  found = Survey(small_layout())
  expect found.bad_spares == spares[1..3] and found.disk_count() == 0
}

test "a disk with no readable sector has every page lost" {
  for position in 0..24 { Medium.write(position, sector.wiped) }
  found = Survey(small_layout())
  expect found.bad_spares.size == 8 and found.bad_homes.count(home => home.fate is :lost) == 16
  expect found.lost_record is none and found.has_loss() and found.disk_count() == 0
}
