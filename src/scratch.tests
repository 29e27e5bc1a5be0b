import io
import ./disks { blank_disk, page_of, small_layout, small_shape }
import ./pager { Pager }
import ./tears { KeepsBackHalves, tear_a_commit }

with Medium = blank_disk()

test "each place counts once, however it's spelled" {
  expect positions_of(["3:5", "0:0", "03:05", "1:0"], small_shape) == [23, 0, 6]
}

test "a place is two plain numbers, on the disk" {
  malformed = each("", "1", "1:", ":1", "1:1:1", "+1:1", "1:-1", " 1:1", "a:1", "1.0:1")
  expect positions_of(["0:0", malformed], small_shape) fails BadPlace.malformed(malformed)

  outside = each("4:0", "0:6", "255:0", "0:64", "9223372036854775807:0")
  expect positions_of(["0:0", outside], small_shape) fails BadPlace.off_disk(outside)
}

test "a torn commit doesn't come back if the power fails as its spare is scratched" {
  tear_a_commit()
  torn = Medium.write.calls[0].args.position
  with Medium = KeepsBackHalves { sectors: copy Medium.sectors, whole_writes: 0 } {
    expect wipe([torn]) fails io.Error { .. }
    var pager = Pager.open(small_layout(), :read_only)
    expect pager.read(1) == page_of(0)
  }
}
