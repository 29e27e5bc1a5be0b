// Carries out a script's steps. Both a real run and a report go through here.
import ./bucket { Item }
import ./catalog { Refusal }
import ./pager { Pager, Receipt, Sweep, TooLarge }
import ./script { Step }
import ./medium { Medium }

pub type Outcome = committed(Receipt?) | looked_up(label: Text, Item?) | idled(Sweep)

// A commit was refused. The script's earlier commits stand.
pub data Stopped { line: Int, message: LogLine }

pub fn perform(edit pager: Pager, step: Step) -> Outcome {
  proved require pager.access is :read_write
  claim if succeeds { Medium.write never failed and Medium.sync never failed }

  match step.action {
    :commit(changes) => {
      receipt = catalog.apply(edit pager, changes) catch e {
        match e {
          Refusal(refusal) => fail Stopped { line: step.line, message: "{refusal}" }
          TooLarge(refusal) => fail Stopped { line: step.line, message: "{refusal}" }
          else => fail e
        }
      }

      :committed(receipt)
    }
    :get(label) => :looked_up(label, catalog.get(edit pager, label))
    :idle(duration) => :idled(pager.idle(duration))
  }
}
