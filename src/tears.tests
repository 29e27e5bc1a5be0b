// For the tests that a second power cut can't complete a commit that the first one tore.
import io
import ./disks { page_of, small_layout }
import ./medium { Medium, PowerLost }
import ./pager { Pager }
import ./power_cut { PowerCut }
import ./sector { Sector }

// Tears a commit to page 1 of the small disk. Its entry lacks only the zeros in its back half.
pub fn tear_a_commit() {
  var pager = Pager.open(small_layout()), page = page_of(0)
  page[0] = 1
  with Medium = PowerCut { writes_left: 0 } {
    expect pager.commit(Map.of_pairs([(u16(1), page)])) fails PowerLost {}
  }
}

// Takes this many writes whole, and then keeps only the back half of each, until the power fails in
// the next sync. After that, it works again.
pub data KeepsBackHalves { sectors: List<Sector>, whole_writes: Int }

pub KeepsBackHalves is Medium {
  fn read(self, position: Size) -> Sector { @sectors[position] }

  fn write(edit self, position: Size, bytes: Sector) {
    from = if @whole_writes > 0 { 0 } else { 256 }
    @sectors[position][from..].copy_from(bytes[from..])
    @whole_writes -= 1
  }

  fn sync(edit self) {
    if @whole_writes >= 0 { return }
    @whole_writes = Int.max_value()
    fail io.error("disk", :busy)
  }

  fn refresh(self, position: Size) -> Sector { @sectors[position] }
}
