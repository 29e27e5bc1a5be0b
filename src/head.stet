// Reads a sector as the simulated drive does, by moving its head there and waiting for the sector.
import ./drive { Address, Drive, has_passed_over }
import ./layout { Layout }
import ./medium { Medium }
import ./sector { Contents, Sector }

// Returns none if the sector is torn or damaged.
pub fn read(edit drive: Drive, layout: Layout, address: Address) -> Contents? {
  claim has_passed_over(old drive, drive, address)
  claim Medium.read.calls.size <= 1
  claim if succeeds {
    any Medium.read(position) returned bytes {
      position == layout.shape.position(address) and result == sector.decode(bytes, address)
    }
  }

  sector.decode(read_bytes(edit drive, layout, address), address)
}

pub fn read_bytes(edit drive: Drive, layout: Layout, address: Address) -> Sector {
  claim has_passed_over(old drive, drive, address)
  claim Medium.read.calls.size <= 1
  claim if succeeds {
    any Medium.read(position) returned bytes {
      position == layout.shape.position(address) and result == bytes
    }
  }

  drive.pass_over(address)
  Medium.read(layout.shape.position(address))
}
