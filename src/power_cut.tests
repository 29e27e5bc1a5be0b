// Notes what reaches it. `Medium.refresh.calls` wouldn't do, since it also lists a call that gets
// no further than the PowerCut.
type DiskUnderneath {
  written: List<(Size, Sector)> = [],
  refreshed: List<Size> = [],
  syncs: Int = 0,
}

DiskUnderneath is Medium {
  fn read(self, _position: Size) -> Sector { [0; 512] }
  fn write(edit self, position: Size, sector: Sector) { @written.push((position, sector)) }
  fn sync(edit self) { @syncs += 1 }

  fn refresh(edit self, position: Size) -> Sector {
    @refreshed.push(position)
    [9; 512]
  }
}

with Medium = DiskUnderneath {}

test "it passes on that many writes, and tears the next" {
  with Medium = PowerCut { writes_left: 1 } {
    Medium.write(3, [1; 512])
    expect Medium.write(4, [2; 512]) fails PowerLost {}
  }

  expect Medium.written is [(3, whole), (4, half)]
    and whole == [1; 512]
    and half[..256] == [2; 256]
    and half[256..] == [253; 256]
}

test "a refresh and a sync reach the disk, write nothing, and don't count as writes" {
  with Medium = PowerCut { writes_left: 0 } {
    expect Medium.refresh(3) == [9; 512]
    Medium.sync()
  }

  expect Medium.refreshed == [3] and Medium.syncs == 1 and Medium.written.is_empty()
}
