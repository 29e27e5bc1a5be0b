import ./disks { blank_disk }

with Medium = blank_disk()

test "it passes on that many writes, and tears the next" {
  with Medium = PowerCut { writes_left: 1 } {
    Medium.write(3, [1; 512])
    expect Medium.write(4, [2; 512]) fails PowerLost {}
  }

  expect Medium.sectors[3] == [1; 512]
  expect Medium.sectors[4][..256] == [2; 256] and Medium.sectors[4][256..] == [253; 256]
}

test "a refresh and a sync reach the disk, change nothing, and don't count as writes" {
  with Medium = PowerCut { writes_left: 0 } {
    Medium.refresh(3)
    Medium.sync()
  }

  expect Medium.refresh(3) called and Medium.sync called
  expect Medium.sectors == blank_disk().sectors
}
