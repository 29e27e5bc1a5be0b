// Where the simulated disk's sectors are really kept. Nothing here takes simulated time.
import io
import ./sector { Sector }

// A position counts sectors from the start of track 0. After a power cut, each write since the last
// sync may be whole, torn or missing.
pub port Medium {
  read(position: Size) readonly -> Sector fails io.Error
  write(position: Size, sector: Sector) keeps fails io.Error | PowerLost
  sync() keeps fails io.Error

  // Has the next sync save what this sector reads as now, and returns that. If an earlier run wrote
  // it and that run's sync failed, it may otherwise go back to what was saved, even between two
  // reads. A power cut can't tear a sector that was already saved.
  refresh(position: Size) keeps -> Sector fails io.Error
}

// The simulated drive lost its power during a write.
pub data PowerLost {}

// A disk that lasts only for this run.
pub data Memory { sectors: List<Sector> }

pub Memory is Medium {
  fn read(self, position: Size) -> Sector { @sectors[position] }
  fn write(edit self, position: Size, sector: Sector) { @sectors[position] = sector }
  fn sync(self) {}
  fn refresh(self, position: Size) -> Sector { @sectors[position] }
}
