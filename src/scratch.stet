// Damages sectors on purpose, so that the user can rehearse a rescue.
import ./drive { Address }
import ./layout { Shape }
import ./medium { Medium }
import ./sector

pub type BadPlace = malformed(Text) | off_disk(Text)

pub BadPlace is Shown {
  fn text(self) -> LogLine {
    match self {
      :malformed(place) => "{place} isn't a place, which is written TRACK:SECTOR"
      :off_disk(place) => "{place} isn't on the disk"
    }
  }
}

// Returns the position of each place, once.
pub fn positions_of(places: [Text], shape: Shape) -> List<Size> {
  Set.of(places.map(place => position_of(place, shape))).keys()
}

fn position_of(place: Str, shape: Shape) -> Size {
  claim if succeeds { result < shape.sector_count() }

  (before, some(after)) = place.cut(':') else fail BadPlace.malformed(place)
  track = before.parse_digits(10) else fail BadPlace.malformed(place)
  sector = after.parse_digits(10) else fail BadPlace.malformed(place)
  if track >= shape.tracks or sector >= shape.timing.sectors { fail BadPlace.off_disk(place) }
  shape.position(Address { track, sector })
}

// Fills these sectors with zeros. Each is spoiled first, as in `Pager.reclaim`, since otherwise a
// power cut could leave just the zeros that complete a torn commit.
pub fn wipe(positions: [Size]) {
  claim before Medium.write(position, _) { positions.has(position) }
  claim before Medium.write(_, _) { Medium.read never failed }
  claim before Medium.write(position, bytes) {
    (last Medium.read(position) returned had and bytes == sector.spoil(had))
      or (bytes == sector.wiped and was_written(position) and are_spoils_synced())
  }

  claim if succeeds {
    every position in positions { Medium.write(position, sector.wiped) returned _ }
  }

  claim if succeeds {
    after Medium.write(_, _) returned _ { Medium.sync returned _ }
  }

  for at, position in positions {
    invariant every done in positions[..at] { was_written(done) }

    Medium.write(position, sector.spoil(Medium.read(position)))
  }

  Medium.sync()
  for position in positions { Medium.write(position, sector.wiped) }
  Medium.sync()
}

spec fn was_written(position: Size) -> Bool { Medium.write(position, _) returned _ }

spec fn are_spoils_synced() -> Bool {
  after Medium.write(_, bytes) returned _ { bytes == sector.wiped or Medium.sync returned _ }
}
