import random
import system { FakeDisk }
import ./disks { blank_disk, small_shape }

with Fs, Disk, FileInfo, FileControl = FakeDisk.new()

test "any shape reads back from its header" (shape: Shape) {
  expect decode_header(encode_header(shape)) == shape
}

test "a header with a changed byte is refused" {
  var header = encode_header(small_shape)
  header[each(0..checksum_at + 4)] ^= 1
  expect decode_header(header) is none
}

test "sectors follow the header in order" {
  create("d", small_shape, blank_disk().sectors)
  with Medium = open("d", :read_write) {
    expect Medium.read(23) == blank_disk().sectors[23]
    Medium.write(2, [7; 512])
  }

  expect Fs.files["d"].size == 25 * 512 and Fs.files["d"][1536..2048] == [7; 512]
}

test "a refresh leaves every byte of the image as it was" (seed: u32) {
  var rng = random.new(seed), sectors = blank_disk().sectors
  for edit sector in sectors { sector.copy_from(rng.bytes(512)) }
  create("d", small_shape, sectors)
  before = copy Fs.files["d"]
  with Medium = open("d", :read_write) {
    for position in 0..24 {
      expect Medium.refresh(position) == sectors[position]
      expect Fs.files["d"] == before
    }
  }
}

test "a sync that fails is reported, though a second try would succeed" {
  create("d", small_shape, blank_disk().sectors)
  with Medium = open("d", :read_write) {
    Medium.write(2, [7; 512])
    Disk.sync.answer_next(:failed(:full))
    expect Medium.sync() fails io.Error { reason: :full, .. }
  }
}

test "a file that's been cut short is refused" {
  create("d", small_shape, blank_disk().sectors)
  size = each(0, 100, 512, 25 * 512 - 1)
  Fs.files["d"].truncate(size)
  expect open("d", :read_only) fails NotAnImage {}
}
