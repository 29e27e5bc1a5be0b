// Small disks that the other tests share.
import ./drive { Timing }
import ./layout { Layout, Shape }
import ./medium { Memory }
import ./mount
import ./sector { Page, PageNumber, page_size }

// It has 8 spares and 16 pages. A turn takes 600, and a move to the next track takes 80.
pub const small_shape = Shape {
  tracks: 4,
  spares_per_track: 2,
  timing: Timing { sectors: 6, sector_us: 100, step_us: 30, settle_us: 50 },
}

pub fn small_layout() -> Layout { Layout(small_shape, :scattered) }

pub fn page_of(byte: u8) -> Page { [byte; page_size] }

// The pages for a commit that fills each of them with this byte.
pub fn filled(numbers: [PageNumber], byte: u8) -> Map<PageNumber, Page> {
  Map.of(numbers, number => (number, page_of(byte)))
}

pub fn blank_disk(layout: Layout = small_layout()) -> Memory {
  Memory { sectors: mount.format(layout, List.filled(layout.homes.size, page_of(0))) }
}
