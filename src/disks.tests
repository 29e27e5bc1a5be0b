// Small disks that the other tests share.
import random
import ./drive { Timing }
import ./layout { Layout, Shape, min_spares }
import ./medium { Memory }
import ./new_disk
import ./sector { Entry, Page, PageNumber, Sector, Serial, Version, page_size }

// It has 8 spares and 16 pages. A turn takes 600, and a move to the next track takes 80.
pub const small_shape = Shape {
  tracks: 4,
  spares_per_track: 2,
  timing: Timing { sectors: 6, sector_us: 100, step_us: 30, settle_us: 50 },
}

pub fn small_layout() -> Layout { Layout(small_shape, :scattered) }

// Anything from one track, one page or the fewest spares up to 8 tracks of 12 sectors. A move may
// be free, end just as a sector starts, or take several turns.
pub fn random_shape(edit rng: random.Rng) -> Shape {
  tracks = rng.between(1, 8)
  fewest = min_spares.ceil_div(tracks)
  sectors = rng.between(fewest + 1, 12)
  most = if rng.chance(0.5) { fewest } else { sectors - 1 }
  sector_us = [1, 7, 100, 11_111][rng.below(4)]
  step_us = random_delay(edit rng, sector_us)
  settle_us = random_delay(edit rng, sector_us)
  timing = Timing { sectors, sector_us, step_us, settle_us }
  Shape { tracks, spares_per_track: rng.between(fewest, most), timing }
}

fn random_delay(edit rng: random.Rng, sector_us: Int) -> Int {
  [0, sector_us * rng.below(4), rng.below(sector_us * 3), rng.below(sector_us * 30)][rng.below(4)]
}

pub fn page_of(byte: u8) -> Page { [byte; page_size] }

// The pages for a commit that fills each of them with this byte.
pub fn filled(numbers: [PageNumber], byte: u8) -> Map<PageNumber, Page> {
  Map.of(numbers, number => (number, page_of(byte)))
}

pub fn blank_disk(layout: Layout = small_layout()) -> Memory {
  Memory { sectors: new_disk.sectors_of(layout, List.filled(layout.homes.size, page_of(0))) }
}

// What a disk's readable sectors hold.
pub data Readable {
  checkpoints: List<Serial> = [],
  entries: List<Entry> = [],
  homes: List<Version> = [],
}

pub fn Readable.new(layout: Layout, sectors: [Sector]) -> Readable {
  var readable = Readable {}
  for position, address in layout.shape.addresses() {
    match sector.decode(sectors[position], address) {
      some(:checkpoint(serial)) => readable.checkpoints.push(serial)
      some(:entry(entry)) => readable.entries.push(entry)
      some(:home(version)) => readable.homes.push(version)
      some(:unused) | none => {}
    }
  }

  readable
}

pub fn Readable.is_whole(self, serial: Serial) -> Bool {
  parts = @entries.filter(entry => entry.version.serial == serial)
  parts.any(entry => entry.commit_size == parts.size)
}

// The homes that are out of date, as the ticket words it.
pub fn Readable.out_of_date_homes(self) -> List<Version> {
  @homes.filter(home => @entries.any(entry => {
    Version { number, serial, .. } = entry.version
    number == home.number
      and serial > home.serial
      and @is_whole(serial)
      and @checkpoints.any(checkpoint => serial < checkpoint)
  }))
}
