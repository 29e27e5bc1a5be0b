// Runs the pager on a slow model of the drive. The model keeps its own head, clock and held spares,
// and learns of them only from the sectors that it's asked to read and write.
import random
import ./disks { blank_disk, filled, random_shape, small_shape }
import ./drive { Address, Timing }
import ./layout { Layout, Placement, Shape }
import ./medium { Medium }
import ./pager { Pager }
import ./sector { Sector }

type SlowDrive {
  layout: Layout,
  sectors: List<Sector>,
  held: List<Address>,
  torn: List<Address> = [],  // while the pager opens
  track: Int = 0,
  now: Int = 0,
}

// Watches the disk turn, a sector at a time, until one of these starts on a track that the head
// could have got to. Then it passes over that one. A tie goes to the lower track.
fn SlowDrive.take_first_to_arrive(edit self, wanted: [Address]) -> Address {
  Timing { sectors, sector_us, step_us, settle_us } = @layout.shape.timing
  var slot = @now / sector_us
  loop {
    arriving = wanted.filter(address => address.sector == slot % sectors)
    for address in arriving.sorted_by(address => address.track) {
      steps = (address.track - @track).abs()
      travel = if steps == 0 { 0 } else { steps * step_us + settle_us }
      if @now + travel <= slot * sector_us {
        (@track, @now) = (address.track, (slot + 1) * sector_us)
        return address
      }
    }

    slot += 1
  }
}

fn SlowDrive.address_at(self, position: Size) -> Address {
  sectors = @layout.shape.timing.sectors
  Address { track: position / sectors, sector: position % sectors }
}

SlowDrive is Medium {
  fn read(edit self, position: Size) -> Sector {
    _ = @take_first_to_arrive([@address_at(position)])
    @sectors[position]
  }

  fn write(edit self, position: Size, bytes: Sector) {
    address = @address_at(position)
    @sectors[position] = bytes
    match sector.decode(bytes, address) {
      some(:entry(_)) => {
        expect address == @take_first_to_arrive(@free())
        @held.push(address)
      }
      some(:checkpoint(_)) => {
        expect address == @take_first_to_arrive(@free())
        @held = [address]
      }
      else => {
        expect @layout.homes.has(address) or @torn.has(address)
        _ = @take_first_to_arrive([address])
      }
    }
  }

  fn sync(self) {}
  fn refresh(self, position: Size) -> Sector { @sectors[position] }
}

fn SlowDrive.free(self) -> List<Address> { @layout.spares.filter(spare => not @held.has(spare)) }

type Step =
  | read(u16)
  | commit(first: u16, others: List<u16>)
  | idle(u16)
  | sweep
  | reopen(torn: List<u16>)

// A step's numbers are scaled to fit the disk.
fn take_step(edit pager: Pager, edit model: SlowDrive, step: Step) {
  page_count = pager.page_count()
  match step {
    :read(number) => with Medium = edit model { _ = pager.read(u16(number % page_count)) }
    :commit(first, others) => {
      numbers = ([first] + others).map(number => u16(number % page_count))
      pages = filled(numbers.first_items(model.layout.spares.size - 2), 1)
      began = model.now
      receipt = with Medium = edit model { pager.commit(pages) }
      expect receipt.addresses == model.held.last_items(pages.size)
      expect receipt.journal_us + (receipt.forced_sweep?.elapsed_us else 0) == model.now - began
    }
    :idle(amount) => {
      began = model.now
      duration = amount * model.layout.shape.timing.sector_us / 7
      sweep = with Medium = edit model { pager.idle(duration) }
      expect sweep.elapsed_us == model.now - began and sweep.elapsed_us <= duration
      model.now = began + duration
    }
    :sweep => with Medium = edit model { _ = pager.sweep() }
    :reopen(torn) => {
      free = model.free()
      model.torn = torn.map(number => free[number % free.size])
      for spare in model.torn { model.sectors[model.layout.shape.position(spare)] = [7; 512] }
      (model.track, model.now) = (0, 0)
      layout = copy model.layout
      pager = with Medium = edit model { Pager.open(layout) }
      model.torn = []
    }
  }

  expect (pager.drive.track, pager.drive.now) == (model.track, model.now)
}

fn follow(layout: Layout, steps: [Step]) {
  var model = SlowDrive { layout, sectors: blank_disk(layout).sectors, held: [layout.spares[0]] }
  var pager = with Medium = edit model { Pager.open(layout) }
  for step in steps { take_step(edit pager, edit model, step) }
}

test "each journal write goes to the first free spare that a slow model sees arrive" (
  seed: u32,
  placement: Placement,
  steps: List<Step>,
) {
  var rng = random.new(seed)
  for shape in [small_shape, random_shape(edit rng), random_shape(edit rng)] {
    follow(Layout(shape, placement), steps)
  }
}

table LargeDisk | tracks: Int | spares: Int | sectors: Int | sector_us: Int | step_us: Int {
  standard      | 80          | 3           | 18           | 11_111         | 3000
  largest       | 255         | 1           | 64           | 1_000_000      | 1_000_000
  all_spares    | 4           | 63          | 64           | 10             | 0
}

test "the slow model agrees on large disks, through a long run" {
  disk = each(LargeDisk.all)
  timing = Timing {
    sectors: disk.sectors,
    sector_us: disk.sector_us,
    step_us: disk.step_us,
    settle_us: 15,
  }

  shape = Shape { tracks: disk.tracks, spares_per_track: disk.spares, timing }
  var rng = random.new(1), steps = List<Step>()
  for round in 0..120 {
    numbers = List.filled_by(4, _ => u16.wrap(rng.next()))
    steps.append([:read(numbers[0]), :commit(numbers[0], numbers[1..])])
    if round % 80 == 0 { steps.append([:idle(numbers[1]), :reopen([])]) }
  }

  follow(Layout(shape, :scattered), steps)
}
