// Lets the user pull the simulated drive's plug, to see what recovery makes of it.
import ./medium { Medium, PowerLost }
import ./sector { Sector, sector_size }

// Passes on this many writes, or all of them for none, and tears the next.
pub data PowerCut { writes_left: Int? }

pub PowerCut is Medium {
  fn write(edit self, position: Size, sector: Sector) {
    claim before Medium.write(written, _) { written == position }
    claim if succeeds { last Medium.write(position, sector) returned _ }

    if @writes_left == 0 {
      Medium.write(position, torn(sector))
      fail PowerLost {}
    }

    @writes_left = @writes_left.map(left => left - 1)
    Medium.write(position, sector)
  }

  // The pager's claims only say that it calls these, so each has to reach the disk underneath.
  fn sync(self) {
    claim if succeeds { Medium.sync returned _ and Medium.sync never failed }

    Medium.sync()
  }

  fn refresh(self, position: Size) -> Sector {
    claim if succeeds {
      last Medium.refresh(position) returned bytes and bytes == result
    }

    claim never uses Medium.write except [Medium.refresh]

    Medium.refresh(position)
  }

  forward read
}

// The head writes the first half, and leaves noise in the rest.
fn torn(take sector: Sector) -> Sector {
  for at in sector_size / 2..sector_size { sector[at] = ~sector[at] }
  sector
}
