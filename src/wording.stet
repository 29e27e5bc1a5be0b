// How times, places and the pager's results are put to the user.
import ./drive { Address, Micros }
import ./pager { Receipt, Sweep }
import ./session { Outcome }
import ./survey { Survey }

// In milliseconds, to the nearest tenth.
pub fn time(micros: Micros) -> Text {
  tenths = (micros + 50) / 100
  "{tenths / 10}.{tenths % 10} ms"
}

// As track:sector.
pub fn places(addresses: [Address]) -> Text {
  addresses.map(address => "{address.track}:{address.sector}").join(" ")
}

pub fn outcome(of_step: Outcome) -> Text {
  match of_step {
    :committed(receipt) => commit(receipt)
    :looked_up(_, some(item)) => "found {item.line()}"
    :looked_up(label, none) => "no disk {label}"
    :idled(done) => "idle: {sweep(done)}"
  }
}

pub fn commit(written: Receipt?) -> Text {
  some(receipt) = written else return "nothing to change"
  line = "commit {receipt.serial}: wrote {places(receipt.addresses)} in {time(receipt.journal_us)}"
  some(forced) = receipt.forced_sweep else return line
  "out of spares, so {sweep(forced)}\n{line}"
}

pub fn sweep(done: Sweep) -> Text {
  carried = "swept {done.carried.with_noun("page", "pages")} home in {time(done.elapsed_us)}"
  if done.checkpoint is some(address) { return "{carried}, checkpoint at {places([address])}" }
  if done.left > 0 { "{carried}, {done.left} still away" } else { carried }
}

// A line for each bad sector, in order of place, and then one for the newest lost record.
pub fn damage(found: Survey) -> List<Text> {
  var bad = found.bad_spares.map(address => (address, "bad spare at {places([address])}"))
  for home in found.bad_homes {
    fate = match home.fate {
      :in_journal => "but page {home.number} is in the journal"
      :old_copy(serial) => "so page {home.number} is taken from old commit {serial}"
      :lost => "so page {home.number} is lost"
    }

    bad.push((home.address, "bad home at {places([home.address])}, {fate}"))
  }

  bad.sort_by(((address, _)) => (address.track, address.sector))
  var lines = bad.map(((_, line)) => line)
  if found.lost_record is some(serial) {
    lines.push("record {serial} is lost, so changes up to it may be missing")
  }

  lines
}

test time {
  0       => "0.0 ms"
  11_111  => "11.1 ms"
  199_950 => "200.0 ms"
}
