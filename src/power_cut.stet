// Lets the user pull the simulated drive's plug, to see what recovery makes of it.
import ./medium { Medium, PowerLost }
import ./sector { Sector, sector_size }

// Passes on this many writes, or all of them for none, and tears the next.
pub data PowerCut { writes_left: Int? }

pub PowerCut is Medium {
  fn write(edit self, position: Size, sector: Sector) {
    if @writes_left == 0 {
      Medium.write(position, torn(sector))
      fail PowerLost {}
    }

    @writes_left = @writes_left.map(left => left - 1)
    Medium.write(position, sector)
  }

  forward read, sync, refresh
}

// The head writes the first half, and leaves noise in the rest.
fn torn(take sector: Sector) -> Sector {
  for at in sector_size / 2..sector_size { sector[at] = ~sector[at] }
  sector
}
