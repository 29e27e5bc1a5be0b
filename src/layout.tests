const timing = Timing { sectors: 18, sector_us: 11_111, step_us: 3000, settle_us: 15_000 }
const standard = Shape { tracks: 80, spares_per_track: 3, timing }

fn spares_on(layout: Layout, track: Int) -> List<Int> {
  layout.spares.filter(spare => spare.track == track).map(spare => spare.sector)
}

test "scattered spares are evenly spaced, and shift with each track" {
  layout = Layout(standard, :scattered)
  expect spares_on(layout, 0) == [0, 6, 12]
  expect spares_on(layout, 1) == [1, 7, 13]
  expect spares_on(layout, 11) == [5, 11, 17]
}

test "a fixed journal is one run of sectors" {
  expect Layout(standard, :edge).spares.map(s => standard.position(s))
    == List.filled_by(240, i => i)
  expect Layout(standard, :middle).spares.map(s => standard.position(s))
    == List.filled_by(240, i => 600 + i)
}

test "every track has its spares, and every placement has the same room" {
  for sectors in [2, 9, 18, max_sectors] {
    for spares_per_track in 1..sectors {
      shape = Shape { tracks: 5, spares_per_track, timing: Timing { ..timing, sectors } }
      scattered = Layout(shape, :scattered)
      for track in 0..5 { expect spares_on(scattered, track).size == spares_per_track }
      for placement in Placement.all {
        expect Layout(shape, placement).homes.size == 5 * (sectors - spares_per_track)
      }
    }
  }
}
