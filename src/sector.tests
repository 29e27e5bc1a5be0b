const address = Address { track: 3, sector: 7 }

const sample = Contents.entry(Entry {
  version: Version { number: 0x0102, serial: 9, page: [u8('x'); page_size] },
  parent: 7,
  commit_size: 2,
})

test "an entry's layout, worked by hand" {
  sector = encode(sample, address)
  expect sector.le32(0) == crc.crc32(3 * 64 + 7, sector[4..])
  expect sector[4..16] == ['J', 0, 0, 0, 9, 0, 0, 0, 0, 0, 0, 0]
  expect sector[16..33] == [7, 0, 0, 0, 0, 0, 0, 0, 2, 0, 2, 1, 0, 0, 0, 0, 'x']
}

test "every kind of sector reads back" (contents: Contents, place: Address) {
  expect decode(encode(contents, place), place) == contents
}

test "a changed byte is noticed, wherever it is" {
  for at in 0..sector_size {
    var sector = encode(sample, address)
    sector[at] ^= 0x10
    expect decode(sector, address) is none
  }
}

test "a sector that's zeroed or in the wrong place is refused" {
  expect decode([0; sector_size], address) is none
  expect decode(encode(sample, address), Address { track: 3, sector: 8 }) is none
}
