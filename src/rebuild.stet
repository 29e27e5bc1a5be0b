// Makes a sound catalog out of pages that are of different ages, with some missing.
import ./bucket { Bucket, Item }
import ./catalog { first_page }
import ./recovery { Damage }
import ./remains { Remains, Displacement }
import ./sector { PageNumber, Serial, Version }

// An item, and the version of a page that has it.
data Sighting { item: Item, number: PageNumber, serial: Serial }

// Returns a bucket for each page, with every label that the pages and old copies have, once, and
// then as many as fit of those that were displaced.
//
// Each item stays on the page where it was found, so they all fit. Putting them in afresh could
// pack them worse, and leave no room for the last.
pub fn buckets(remains: Remains, page_count: Size) -> List<Bucket> {
  // Every page that's left and every old copy is used, and nothing crowds out their disks.
  claim if succeeds {
    any sightings_in(versions) returned sightings {
      versions == remains.pages.values() + remains.old_copies.values()
        and any newest_of(given) returned newest {
          given == sightings and every _, seen in newest { is_within_reach(result, seen) }
        }
    }
  }

  found = newest_of(sightings_in(remains.pages.values() + remains.old_copies.values()))
  place(with_displaced(found, remains).values(), page_count)
}

fn sightings_in(versions: [Version]) -> List<Sighting> {
  versions.flat_map(version => {
    found = bucket.decode(version.page) else fail Damage.bad_page(version.number)
    found.items.map(item => Sighting { item, number: version.number, serial: version.serial })
  })
}

// Adds as many displaced items as fit. They go in order of label, unless an old copy would then
// cost a label.
//
// That can happen if an old copy has one displaced label, whose room goes to a larger item, which
// crowds out a third. Then the items that a rescue with no old copies would keep go first.
fn with_displaced(take found: Map<Text, Sighting>, remains: Remains) -> Map<Text, Sighting> {
  claim if succeeds {
    every label, seen in found { result.get(label) == seen }
  }

  // Most rescues have none, and the rest of this would read every page again.
  displaced = displaced_by(remains.displacements)
  if displaced.is_empty() { return found }

  in_order = add_what_fits(found, displaced)
  without_copies = add_what_fits(newest_of(sightings_in(remains.pages.values())), displaced)
  costs_a_label = without_copies.any((label, _) => not in_order.has(label))
  if costs_a_label { add_what_fits(found, without_copies.values() + displaced) } else { in_order }
}

// The displaced items, in order of label and then newest first.
fn displaced_by(displacements: [Displacement]) -> List<Sighting> {
  displaced = displacements.flat_map(displacement => {
    stayed = Set.of(sightings_in([displacement.entry]).map(seen => seen.item.label))
    sightings_in([displacement.previous]).filter(seen => not stayed.has(seen.item.label))
  })

  displaced.sorted_by(seen => (seen.item.label[..], ~seen.serial))
}

// Takes each of the others in turn, if its label is still missing and its page has room.
fn add_what_fits(found: Map<Text, Sighting>, others: [Sighting]) -> Map<Text, Sighting> {
  claim every label, seen in found { result.get(label) == seen }
  claim every label, seen in result {
    found.get(label) == seen or (seen.item.label == label and others.has(seen))
  }

  var kept = found, pages = Map<PageNumber, Bucket>()
  for _, seen in found {
    pages.get_or_insert(seen.number, Bucket {}).items.push(seen.item)
  }

  for seen in others {
    edit page = pages.get_or_insert(seen.number, Bucket {})
    if kept.has(seen.item.label) or not page.has_room_for(seen.item) { continue }
    page.items.push(seen.item)
    kept[seen.item.label] = seen
  }

  kept
}

// A label is on two pages if it moved, and the change to the page that it left was lost.
fn newest_of(sightings: [Sighting]) -> Map<Text, Sighting> {
  claim every label, kept in result { kept.item.label == label and sightings.has(kept) }
  claim every seen in sightings {
    result.get(seen.item.label) is some(kept) and kept.serial >= seen.serial
  }

  var newest = Map<Text, Sighting>()
  for seen in sightings {
    if newest.get(seen.item.label) is some(kept) and kept.serial >= seen.serial { continue }
    newest[seen.item.label] = seen
  }

  newest
}

// Every reach is worked out again, since the page that had it may be lost or old.
fn place(sightings: [Sighting], page_count: Size) -> List<Bucket> {
  claim result.size == page_count
  claim every seen in sightings { is_within_reach(result, seen) }
  claim every page in result {
    every item in page.items {
      any seen in sightings { seen.item == item }
    }
  }

  var pages = List.filled(page_count, Bucket {})
  for seen in sightings {
    pages[seen.number].items.push(seen.item)
    first = first_page(seen.item.label, page_count)
    distance = if seen.number >= first {
      seen.number - first
    } else {
      seen.number + page_count - first
    }

    pages[first].reach = max(pages[first].reach, u16(distance))
  }

  pages
}

// Whether the item is on its page, and a search from its label's first page goes that far.
spec fn is_within_reach(pages: [Bucket], seen: Sighting) -> Bool {
  first = first_page(seen.item.label, pages.size)
  seen.number < pages.size
    and first < pages.size
    and pages[seen.number].items.has(seen.item)
    and (if seen.number >= first { seen.number } else { seen.number + pages.size })
      <= first + pages[first].reach
}
