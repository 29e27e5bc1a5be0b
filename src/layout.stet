// Which sectors are spares for the journal, and which are the homes of pages.
import ./drive { Address, Timing, max_sectors, max_tracks }

// The journal always holds a checkpoint, and keeps room for the next one. That leaves three spares,
// which is the most that one change to the catalog writes.
pub const min_spares = 5

pub type TrackCount = Int where 1 <= it <= max_tracks
pub type SparesPerTrack = Int where 1 <= it < max_sectors

pub data Shape { tracks: TrackCount, spares_per_track: SparesPerTrack, timing: Timing }
  where is_usable(tracks, timing.sectors, spares_per_track)

// Whether such a disk has room for both pages and a journal.
pub fn is_usable(tracks: TrackCount, sectors: Int, spares_per_track: SparesPerTrack) -> Bool {
  spares_per_track < sectors and tracks * spares_per_track >= min_spares
}

pub fn Shape.sector_count(self) -> Size { @tracks * @timing.sectors }

pub fn Shape.spare_count(self) -> Size { @tracks * @spares_per_track }

// Counts sectors from the start of track 0.
pub fn Shape.position(self, address: Address) -> Size {
  address.track * @timing.sectors + address.sector
}

pub spec fn Shape.has(self, address: Address) -> Bool {
  address.track < @tracks and address.sector < @timing.sectors
}

// The other claims are about addresses, so a write to one mustn't land on another.
pub proof fn positions_differ(shape: Shape, a: Address, b: Address) {
  require shape.has(a), shape.has(b), a != b
  claim shape.position(a) != shape.position(b) and shape.position(a) < shape.sector_count()
}

pub fn Shape.addresses(self) -> List<Address> {
  claim every at, address in result { @has(address) and @position(address) == at }

  sectors = @timing.sectors
  List.filled_by(@sector_count(), at => Address { track: at / sectors, sector: at % sectors })
}

// A real disk is always scattered. The others are the fixed journals that a report compares it
// with.
pub table Placement | title: Str {
  scattered         | "scattered"
  edge              | "fixed at edge"
  middle            | "fixed mid-disk"
}

fn Placement.is_spare(self, shape: Shape, address: Address) -> Bool {
  sectors = shape.timing.sectors
  match self {
    // The spares are evenly spaced, and shifted by one sector on each track, so that the tracks
    // nearby offer spares in this one's gaps.
    :scattered => {
      shifted = (address.sector - address.track).floor_mod(sectors)
      shifted * shape.spares_per_track % sectors < shape.spares_per_track
    }
    :edge => shape.position(address) < shape.spare_count()
    :middle => {
      first = (shape.sector_count() - shape.spare_count()) / 2
      first <= shape.position(address) < first + shape.spare_count()
    }
  }
}

// Page n's home is `homes[n]`.
pub type Layout {
  pub readonly shape: Shape,
  pub readonly spares: List<Address>,
  pub readonly homes: List<Address>,
} where spares.size == shape.spare_count()
  // Carrying a page home can't overwrite the journal.
  claim every home in @homes { not @spares.has(home) }

  // Nor can it overwrite another page.
  claim every i in 0..@homes.size {
    every j in 0..i { @homes[i] != @homes[j] }
  }
  claim @spares.all_distinct(spare => spare)
  claim every address in @spares + @homes { @shape.has(address) }

pub fn Layout.new(shape: Shape, placement: Placement) -> Layout {
  addresses = shape.addresses()
  Layout {
    shape,
    spares: addresses.filter(address => placement.is_spare(shape, address)),
    homes: addresses.filter(address => not placement.is_spare(shape, address)),
  }
}
