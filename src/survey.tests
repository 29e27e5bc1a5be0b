import ./bucket { Item }
import ./disks { blank_disk, page_of, small_layout, small_shape }
import ./sector { Entry }

with Medium = blank_disk()

fn plant(address: Address, contents: Contents) {
  Medium.write(small_shape.position(address), sector.encode(contents, address))
}

fn version(number: PageNumber) -> Version {
  Version { number, serial: 1, page: bucket.encode(Bucket { items: [Item("a", "b")] }) }
}

fn entry(of: Version, commit_size: u16 = 1) -> Contents {
  :entry(Entry { version: of, parent: 0, commit_size })
}

const not_a_bucket = Version { number: 1, serial: 1, page: page_of(0xff) }

test "a home with a good checksum is bad unless it has its own page of a catalog" {
  address = small_layout().homes[1]
  contents: Contents =
    each(:unused, :checkpoint(1), entry(version(1)), :home(version(2)), :home(not_a_bucket))
  plant(address, contents)
  found = Survey(small_layout())
  expect found.bad_homes == [BadHome { address, number: 1, fate: :lost }]
  expect found.has_loss() and found.disk_count() == 0
}

test "a spare with a good checksum is bad if no pager could have written it" {
  spare = small_layout().spares[1]
  plant(spare, each(Contents.home(version(1)), entry(version(16)), entry(not_a_bucket)))
  found = Survey(small_layout())
  expect found.bad_spares == [spare] and found.disk_count() == 0
}

test "sectors that disagree about their record are all bad" {
  spares = small_layout().spares
  plant(spares[1], entry(version(1)))
  plant(spares[2], each(Contents.checkpoint(1), entry(version(2), 2)))
  found = Survey(small_layout())
  expect found.bad_spares == spares[1..3] and found.disk_count() == 0
}

test "a disk with no readable sector has every page lost" {
  for position in 0..24 { Medium.write(position, sector.wiped) }
  found = Survey(small_layout())
  expect found.bad_spares.size == 8 and found.bad_homes.count(home => home.fate is :lost) == 16
  expect found.lost_record is none and found.has_loss() and found.disk_count() == 0
}
