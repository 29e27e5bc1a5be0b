// Shows what recovery found: the chain of commits, and a map of the disk.
import ./drive { Address }
import ./layout { Layout }
import ./mount { Mount }
import ./recovery { Record }
import ./wording

const legend =
  ". home   * home of a page that's away   o free   # entry   C checkpoint   ! unreadable"

pub fn describe(layout: Layout, found: Mount) -> Text {
  var lines: List<Text> = ["recovery took {wording.time(found.drive.now)}"]
  if not found.newest.is_whole() {
    lines.push("commit {found.newest.serial} was cut short, and doesn't count")
  }

  for record in found.chain { lines.push(record_line(record)) }
  lines.push(
    "pages away: {found.away.size}, free spares: {found.spares.free.size} of {layout.spares.size}"
  )
  (lines + [""] + map(layout, found) + [legend]).join("\n")
}

fn record_line(record: Record) -> Text {
  places = wording.places(record.addresses)
  some(parent) = record.parent else return "checkpoint {record.serial} at {places}"
  pages = record.versions.map(version => "{version.number}").join(" ")
  noun = if record.versions.size == 1 { "page" } else { "pages" }
  "commit {record.serial} at {places} has {noun} {pages}, and links to {parent}"
}

// Has a column for each track, and a row for each sector.
fn map(layout: Layout, found: Mount) -> List<Text> {
  shape = layout.shape
  var marks = List.filled(shape.sector_count(), ".")
  for number, _ in found.away { marks[shape.position(layout.homes[number])] = "*" }
  for address in found.spares.free { marks[shape.position(address)] = "o" }
  for address in found.unreadable { marks[shape.position(address)] = "!" }
  for record in found.chain {
    mark = if record.parent is none { "C" } else { "#" }
    for address in record.addresses { marks[shape.position(address)] = mark }
  }

  var ruler = "track "
  for track in 0..shape.tracks by 10 { ruler.add("{track}".pad_end(10)) }
  var rows: List<Text> = [ruler.trim_end()]
  for sector in 0..shape.timing.sectors {
    cells = List.filled_by(shape.tracks, track => marks[shape.position(Address { track, sector })])
    rows.push("{"{sector}".pad_start(5)} {cells.join("")}")
  }

  rows
}
