// What a sector holds, and how that's laid out. Numbers are little-endian, and whatever a kind of
// sector doesn't use is zero.
//
//   0    4 bytes    CRC-32 of the rest, started from the sector's address
//   4    1 byte     kind: U for an unused spare, C for a checkpoint, J for an entry, H for a home
//   8    8 bytes    serial of the checkpoint, or of the commit that wrote the page
//   16   8 bytes    serial of the commit or checkpoint before
//   24   2 bytes    number of entries in the commit
//   26   2 bytes    page number
//   32   480 bytes  the page
import crc
import ./drive { Address, max_sectors }

pub const sector_size = 512
pub const page_size = 480

const kind_at = 4
const serial_at = 8
const parent_at = 16
const commit_size_at = 24
const number_at = 26
const page_at = sector_size - page_size

pub type Sector = [u8; sector_size]
pub type Page = [u8; page_size]
pub type PageNumber = u16

// Commits and checkpoints are numbered in one rising sequence. A commit that's cut short leaves a
// gap in it.
pub type Serial = u64

// A page as one commit wrote it.
pub data Version { number: PageNumber, serial: Serial, page: Page }

// One page of a commit. There's no separate commit record: a commit counts once all `commit_size`
// of its entries are on the disk. Each has the link to `parent`, since any of them may be the only
// one to survive a power cut.
pub data Entry { version: Version, parent: Serial, commit_size: u16 }

pub type Contents =
  | unused
  | checkpoint(Serial)  // Every commit before this serial is home.
  | entry(Entry)
  | home(Version)

// What's written over a spare that can't be read. It can't be read either, but it has no part of
// an old write left in it.
pub const wiped: Sector = [0; sector_size]

// Clears the kind, which no readable sector lacks, and changes no other byte.
pub fn spoil(take sector: Sector) -> Sector {
  sector[kind_at] = 0
  sector
}

pub fn encode(contents: Contents, address: Address) -> Sector {
  var sector = [u8(0); sector_size]
  match contents {
    :unused => sector[kind_at] = 'U'
    :checkpoint(serial) => {
      sector[kind_at] = 'C'
      sector.store_le64(serial_at, serial)
    }
    :entry(entry) => {
      sector[kind_at] = 'J'
      sector.store_le64(parent_at, entry.parent)
      sector.store_le16(commit_size_at, entry.commit_size)
      store_version(edit sector, entry.version)
    }
    :home(version) => {
      sector[kind_at] = 'H'
      store_version(edit sector, version)
    }
  }

  sector.store_le32(0, checksum(sector, address))
  sector
}

// Returns none for a sector that's torn, damaged, or was written for another address.
pub fn decode(sector: Sector, address: Address) -> Contents? {
  claim never panics

  if sector.load_le32(0) != checksum(sector, address) { return none }
  match sector[kind_at] {
    'U' => :unused
    'C' => :checkpoint(sector.load_le64(serial_at))
    'J' => :entry(Entry {
      version: load_version(sector),
      parent: sector.load_le64(parent_at),
      commit_size: sector.load_le16(commit_size_at),
    })
    'H' => :home(load_version(sector))
    else => none
  }
}

pub proof fn reads_back(contents: Contents, address: Address) {
  claim decode(encode(contents, address), address) == contents
}

// An unreadable spare is spoiled, then wiped, and then marked unused. However one of those writes
// is torn, what's left is the spare as it was, or isn't part of any record.
pub proof fn freeing_revives_nothing(spare: Sector, left: Sector, address: Address) {
  claim if is_torn_write(left, spare, spoil(spare)) {
    left == spare or decode(left, address) is none
  }

  claim if is_torn_write(left, spoil(spare), wiped) { decode(left, address) is none }
  claim if is_torn_write(left, wiped, encode(:unused, address)) {
    decode(left, address) is none | some(:unused)
  }
}

spec fn is_torn_write(left: Sector, before: Sector, written: Sector) -> Bool {
  every at in 0..sector_size { left[at] == before[at] or left[at] == written[at] }
}

fn checksum(sector: Sector, address: Address) -> u32 {
  crc.crc32(u32(address.track * max_sectors + address.sector), sector[kind_at..])
}

fn store_version(edit sector: Sector, version: Version) {
  sector.store_le64(serial_at, version.serial)
  sector.store_le16(number_at, version.number)
  sector[page_at..].copy_from(version.page)
}

fn load_version(sector: Sector) -> Version {
  var page = [u8(0); page_size]
  page.copy_from(sector[page_at..])
  Version { number: sector.load_le16(number_at), serial: sector.load_le64(serial_at), page }
}
