// Times one script with the scattered journal and with fixed ones. Each gets its own disk in
// memory, with the same drive, the same pages, and as many sectors for its journal.
import unicode
import ./drive { Micros }
import ./layout { Layout, Placement, Shape }
import ./medium { Medium, Memory }
import ./mount
import ./new_disk
import ./pager { Pager }
import ./script { Step }
import ./sector { Page }
import ./session
import ./wording

data Timings {
  journal_writes: List<Micros> = [],  // for each commit, just writing its entries
  commits: List<Micros> = [],         // the same, with its reads and any sweep that it had to do
  forced_sweeps: Int = 0,
  waiting: Micros = 0,  // all the time that wasn't idle
  idle_sweeping: Micros = 0,
  recovery: Micros = 0,  // opening the disk again after the script
}

pub fn compare(shape: Shape, pages: [Page], steps: [Step]) -> Text {
  claim never uses files

  columns = Placement.all.map(placement => measure(Layout(shape, placement), pages, steps))
  rows = [
    row("", Placement.all.map(placement => copy placement.title)),
    row("commits", columns.map(it => "{it.commits.size}")),
    row("journal write, mean", columns.map(it => mean(it.journal_writes))),
    row("journal write, worst", columns.map(it => worst(it.journal_writes))),
    row("whole commit, mean", columns.map(it => mean(it.commits))),
    row("whole commit, worst", columns.map(it => worst(it.commits))),
    row("forced sweeps", columns.map(it => "{it.forced_sweeps}")),
    row("all waiting", columns.map(it => wording.time(it.waiting))),
    row("sweeping while idle", columns.map(it => wording.time(it.idle_sweeping))),
    row("recovery", columns.map(it => wording.time(it.recovery))),
  ]

  unicode.format_table(rows, [:left, :right, :right, :right]).trim_end()
}

fn measure(layout: Layout, pages: [Page], steps: [Step]) -> Timings {
  with Medium = Memory { sectors: new_disk.sectors_of(layout, pages) } {
    var pager = Pager.open(layout), timings = Timings {}
    for step in steps {
      began = pager.drive.now
      outcome = session.perform(edit pager, step)
      timings.add(outcome, pager.drive.now - began)
    }

    timings.recovery = mount.recover(layout).drive.now
    timings
  }
}

fn Timings.add(edit self, outcome: session.Outcome, elapsed: Micros) {
  match outcome {
    :committed(some(receipt)) => {
      @journal_writes.push(receipt.journal_us)
      @commits.push(elapsed)
      if receipt.forced_sweep is not none { @forced_sweeps += 1 }
      @waiting += elapsed
    }
    :committed(none) | :looked_up(_, _) => @waiting += elapsed
    :idled(sweep) => @idle_sweeping += sweep.elapsed_us
  }
}

fn row(title: Str, cells: [Text]) -> List<Text> { [copy title] + cells }

fn mean(times: [Micros]) -> Text {
  if times.is_empty() { "-" } else { wording.time(times.sum() / times.size) }
}

fn worst(times: [Micros]) -> Text {
  if times.max() is some(most) { wording.time(most) } else { "-" }
}
