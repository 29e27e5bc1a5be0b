// The drive's timing model, in whole microseconds.
//
// The disk never stops turning. At time 0, sector 0 of every track starts to pass the head, and
// each sector takes `sector_us` to pass. To read or write one, the head steps to its track,
// settles, waits for the sector's start, and stays until its end.

pub const max_tracks = 255
pub const max_sectors = 64

pub type Track = Int where 0 <= it < max_tracks
pub type SectorCount = Int where 2 <= it <= max_sectors
pub type SectorTime = Int where 1 <= it <= 1_000_000
pub type SeekTime = Int where 0 <= it <= 1_000_000
pub type Micros = Int where it >= 0

pub data Address { track: Track, sector: Int } where 0 <= sector < max_sectors

pub data Timing {
  sectors: SectorCount,  // on each track
  sector_us: SectorTime,
  step_us: SeekTime,    // for each track that the head crosses
  settle_us: SeekTime,  // once, after any move
}

pub type Drive { pub readonly timing: Timing, pub readonly track: Track, pub readonly now: Micros }
  claim every method { @timing == old @timing and @now >= old @now }

pub fn Drive.new(timing: Timing) -> Drive {
  claim result.timing == timing and result.track == 0 and result.now == 0

  Drive { timing, track: 0, now: 0 }
}

fn Timing.turn_us(self) -> Micros { @sectors * @sector_us }

fn Drive.seek_us(self, track: Track) -> Micros {
  if track == @track { 0 } else { (track - @track).abs() * @timing.step_us + @timing.settle_us }
}

// Whether the head could have settled on the address's track by `time`, with its sector just
// starting to pass. This is the model that the claims go by.
pub spec fn can_start_at(drive: Drive, address: Address, time: Int) -> Bool {
  timing = drive.timing
  distance = max(address.track - drive.track, drive.track - address.track)
  travel = distance * timing.step_us + if distance > 0 { timing.settle_us } else { 0 }
  time >= drive.now + travel
    and (time - address.sector * timing.sector_us) % (timing.sectors * timing.sector_us) == 0
}

// Whether `after` is where one read or write of this sector leaves the drive: on that track, at the
// end of the sector's first pass that the head could catch.
pub spec fn has_passed_over(before: Drive, after: Drive, address: Address) -> Bool {
  start = after.now - before.timing.sector_us
  after.timing == before.timing
    and after.track == address.track
    and can_start_at(before, address, start)
    and every time: Int {
      if can_start_at(before, address, time) { start <= time }
    }
}

// The earliest time at which a read or write of this sector could start.
pub fn Drive.start_of(self, address: Address) -> Micros {
  claim can_start_at(self, address, result)
  claim every time: Int {
    if can_start_at(self, address, time) { result <= time }
  }

  settled = @now + @seek_us(address.track)
  settled + (address.sector * @timing.sector_us - settled).floor_mod(@timing.turn_us())
}

pub fn Drive.end_of(self, address: Address) -> Micros { @start_of(address) + @timing.sector_us }

// Moves the head and the clock as reading or writing this sector does.
pub fn Drive.pass_over(edit self, address: Address) {
  claim has_passed_over(old self, self, address)

  @now = @end_of(address)
  @track = address.track
}

// Lets the disk turn under a resting head.
pub fn Drive.rest_until(edit self, time: Micros) {
  require time >= @now
  claim @now == time and @track == old @track

  @now = time
}

// Returns the position of the address that can be reached soonest. A tie goes to the first.
pub fn Drive.soonest(self, addresses: [Address]) -> Size {
  require addresses.size > 0
  claim result < addresses.size
  claim every other in addresses { @start_of(addresses[result]) <= @start_of(other) }

  var best: Size = 0, best_start = @start_of(addresses[0])
  for at, address in addresses {
    invariant best < addresses.size and best_start == @start_of(addresses[best])
    invariant every other in addresses[..at] { best_start <= @start_of(other) }

    start = @start_of(address)
    if start < best_start { (best, best_start) = (at, start) }
  }

  best
}

// Puts addresses in the order of one pass across the disk, starting from whichever end of them is
// nearer. On each track, it takes the sectors as they come around.
pub fn Drive.plan_pass(self, addresses: [Address]) -> List<Address> {
  claim every address: Address { result.has(address) == addresses.has(address) }

  var remaining = addresses.sorted_by(address => address.track)
  if remaining is [lowest, .., highest] and @seek_us(highest.track) < @seek_us(lowest.track) {
    remaining.reverse()
  }

  var drive = self, plan = List<Address>()
  groups = remaining.chunks_by(address => address.track)
  prove every address: Address { remaining.has(address) == addresses.has(address) }
  for at, group in groups {
    invariant every address: Address {
      plan.has(address) == groups[..at].flat_map(done => done).has(address)
    }

    var on_track = copy group
    spec planned = plan
    while not on_track.is_empty() {
      invariant every address: Address {
        (plan.has(address) or on_track.has(address)) == (planned.has(address) or group.has(address))
      }

      next = on_track.swap_remove(drive.soonest(on_track))
      drive.pass_over(next)
      plan.push(next)
    }
  }

  plan
}
