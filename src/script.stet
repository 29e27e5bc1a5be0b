// A script is a session at the catalog, with a line for each thing that the hobbyist does.
import ./bucket { BadItem, Item }
import ./catalog { Change }
import ./drive { Micros }

// The drive's clock counts microseconds in an Int. This is about 30,000 years, and leaves it room.
const max_total_idle_ms = 1_000_000_000_000_000

// Some editors put one at the start of a file.
const byte_order_mark = "\u{feff}"

pub type Action = commit(List<Change>) | get(label: Text) | idle(Micros)

pub data Step { line: Int, action: Action }

pub data BadLine { line: Int, message: LogLine }

table Problem   | message: LogLine {
  not_utf8      | "this isn't UTF-8"
  unknown       | "expected put, remove, get, idle, begin or commit"
  bad_idle      | "idle takes a whole number of milliseconds"
  too_much_idle | "that's more idle time than the drive's clock can count"
  inside_group  | "only put and remove can come between begin and commit"
  no_begin      | "this commit has no begin"
  no_commit     | "this begin has no commit"
}

// Reads the whole script before any of it runs, so that a mistake in it changes nothing.
pub fn parse(script: [u8]) -> List<Step> {
  unmarked = script.strip_prefix(byte_order_mark) else script
  with_line_feeds = unmarked.replace("\r\n", "\n").replace("\r", "\n")
  var parser = Parser {}
  for index, text in with_line_feeds.lines() {
    line = index + 1
    parser.add(line, text) catch e {
      fail BadLine {
        line,
        message: match e {
          Problem(problem) => problem.message
          BadItem(problem) => problem.message
        },
      }
    }
  }

  if parser.group is some(group) {
    fail BadLine { line: group.line, message: Problem.no_commit.message }
  }

  parser.steps
}

// The changes since a `begin`.
data Group { line: Int, changes: List<Change> = [] }

type Parser { steps: List<Step> = [], group: Group? = none, total_idle_ms: Int = 0 }

fn Parser.add(edit self, line: Int, bytes: [u8]) {
  text = (bytes.utf8() else fail Problem.not_utf8).trim()
  if text.is_empty() or text.starts_with("#") { return }
  (verb, rest) = first_word(text)
  match verb {
    "put" => {
      (label, description) = first_word(rest)
      @add_change(line, :put(Item(label, description)))
    }
    "remove" => @add_change(line, :remove(checked_label(rest)))
    "get" => @add_step(line, :get(checked_label(rest)))
    "idle" => @add_step(line, :idle(@read_idle(rest)))
    "begin" if rest.is_empty() => {
      if @group is not none { fail Problem.inside_group }
      @group = Group { line }
    }
    "commit" if rest.is_empty() => {
      group = @group.take() else fail Problem.no_begin
      @add_step(group.line, :commit(group.changes))
    }
    else => fail Problem.unknown
  }
}

fn Parser.add_change(edit self, line: Int, take change: Change) {
  if edit @group is some(group) {
    group.changes.push(change)
  } else {
    @add_step(line, :commit([change]))
  }
}

fn Parser.add_step(edit self, line: Int, take action: Action) {
  if @group is not none { fail Problem.inside_group }
  @steps.push(Step { line, action })
}

fn Parser.read_idle(edit self, digits: Str) -> Micros {
  ms = digits.parse_digits(10) else fail Problem.bad_idle
  if ms > max_total_idle_ms - @total_idle_ms { fail Problem.too_much_idle }
  @total_idle_ms += ms
  ms * 1000
}

fn first_word(text: Str) -> (Str, Str) {
  end = text.find_in_or_end(blanks)
  (text[..end], text[end..].trim_start())
}

const blanks = ascii_set(" \t")

fn checked_label(label: Str) -> Text {
  bucket.check_label(label)
  label
}
