// Tracks which spares are free, and which are held because recovery would need them.
import ./drive { Address, Drive }

pub type Spares {
  pub readonly all: List<Address>,
  pub readonly held: List<Address>,
  pub readonly free: List<Address>,  // in the order of `all`, so a tie goes to the lowest track
}
  claim every address: Address {
    @free.has(address) == (@all.has(address) and not @held.has(address))
  }

  // Holding one spare costs no more than one.
  claim @all.all_distinct(spare => spare) and @free.all_distinct(spare => spare)
  claim if @held.size <= 1 { @free.size >= @all.size - @held.size }

pub fn Spares.new(all: [Address], held: [Address]) -> Spares {
  proved require all.all_distinct(spare => spare)
  claim result.all == all and result.held == held

  held_set = Set.of(held)
  Spares { all, held, free: all.filter(address => not held_set.has(address)) }
}

// The spare that the next journal write would take.
pub fn Spares.soonest(self, drive: Drive) -> Address {
  require not @free.is_empty()
  claim @all.has(result) and not @held.has(result)
  claim every other in @all {
    @held.has(other) or drive.start_of(result) <= drive.start_of(other)
  }

  @free[drive.soonest(@free)]
}

pub fn Spares.hold(edit self, address: Address) {
  claim @all == old @all and @held == old @held + [address]
  claim @free.size >= old @free.size - 1

  @free.retain(other => other != address)
  @held.push(address)
}

// Frees everything but the checkpoint, which has to be safely on the disk by now.
pub fn Spares.release_all_but(edit self, checkpoint: Address) {
  claim @all == old @all and @held == [checkpoint]

  @free = @all.filter(address => address != checkpoint)
  @held = [checkpoint]
}
