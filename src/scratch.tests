import io
import ./disks { blank_disk, page_of, small_layout, small_shape }
import ./medium { PowerLost }
import ./pager { Pager }
import ./power_cut { PowerCut }
import ./sector { Sector }

with Medium = blank_disk()

test "each place counts once, however it's spelled" {
  expect positions_of(["3:5", "0:0", "03:05", "1:0"], small_shape) == [23, 0, 6]
}

test "a place is two plain numbers, on the disk" {
  malformed = each("", "1", "1:", ":1", "1:1:1", "+1:1", "1:-1", " 1:1", "a:1", "1.0:1")
  expect positions_of(["0:0", malformed], small_shape) fails BadPlace.malformed(malformed)

  outside = each("4:0", "0:6", "255:0", "0:64", "9223372036854775807:0")
  expect positions_of(["0:0", outside], small_shape) fails BadPlace.off_disk(outside)
}

// Loses power in its first sync, and keeps only the back half of each write.
type KeepsBacks { sectors: List<Sector> }

KeepsBacks is Medium {
  fn read(self, position: Size) -> Sector { @sectors[position] }

  fn write(edit self, position: Size, bytes: Sector) {
    @sectors[position][256..].copy_from(bytes[256..])
  }

  fn sync(self) { fail io.error("disk", :busy) }
  fn refresh(self, position: Size) -> Sector { @sectors[position] }
}

test "a torn commit doesn't come back if the power fails as its spare is scratched" {
  var pager = Pager.open(small_layout()), page = page_of(0)
  page[0] = 1
  with Medium = PowerCut { writes_left: 0 } {
    expect pager.commit(Map.of_pairs([(u16(1), page)])) fails PowerLost {}
  }

  torn = Medium.write.calls[0].args.position
  with Medium = KeepsBacks { sectors: copy Medium.sectors } {
    expect wipe([torn]) fails io.Error { .. }
    pager = Pager.open(small_layout(), :read_only)
    expect pager.read(1) == page_of(0)
  }
}
