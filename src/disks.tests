// Small disks that the other tests share.
import random
import ./drive { Timing }
import ./layout { Layout, Shape, min_spares }
import ./medium { Memory }
import ./new_disk
import ./sector { Page, PageNumber, page_size }

// It has 8 spares and 16 pages. A turn takes 600, and a move to the next track takes 80.
pub const small_shape = Shape {
  tracks: 4,
  spares_per_track: 2,
  timing: Timing { sectors: 6, sector_us: 100, step_us: 30, settle_us: 50 },
}

pub fn small_layout() -> Layout { Layout(small_shape, :scattered) }

// The small disk, and one whose shape is drawn from the seed.
pub fn small_and_drawn(seed: u32) -> List<Layout> {
  var rng = random.new(seed)
  [small_layout(), Layout(random_shape(edit rng), :scattered)]
}

// Anything from one track, one page or the fewest spares up to 8 tracks of 12 sectors. A move may
// be free, end just as a sector starts, or take several turns.
pub fn random_shape(edit rng: random.Rng) -> Shape {
  tracks = rng.between(1, 8)
  fewest = min_spares.ceil_div(tracks)
  sectors = rng.between(fewest + 1, 12)
  most = if rng.chance(0.5) { fewest } else { sectors - 1 }
  sector_us = [1, 7, 100, 11_111][rng.below(4)]
  step_us = random_delay(edit rng, sector_us)
  settle_us = random_delay(edit rng, sector_us)
  timing = Timing { sectors, sector_us, step_us, settle_us }
  Shape { tracks, spares_per_track: rng.between(fewest, most), timing }
}

fn random_delay(edit rng: random.Rng, sector_us: Int) -> Int {
  [0, sector_us * rng.below(4), rng.below(sector_us * 3), rng.below(sector_us * 30)][rng.below(4)]
}

pub fn page_of(byte: u8) -> Page { [byte; page_size] }

// The pages for a commit that fills each of them with this byte.
pub fn filled(numbers: [PageNumber], byte: u8) -> Map<PageNumber, Page> {
  Map.of(numbers, number => (number, page_of(byte)))
}

pub fn blank_disk(layout: Layout = small_layout()) -> Memory {
  Memory { sectors: new_disk.sectors_of(layout, List.filled(layout.homes.size, page_of(0))) }
}
