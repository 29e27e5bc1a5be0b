// Makes a sound catalog out of pages that are of different ages, with some missing.
import ./bucket { Bucket, Item }
import ./catalog { first_page }
import ./recovery { Damage }
import ./sector { PageNumber, Serial, Version }

// An item, and the version of a page that has it.
data Sighting { item: Item, number: PageNumber, serial: Serial }

// Returns a bucket for each page, with every label that these versions have, once.
//
// Each item stays on the page where it was found, so they all fit. Putting them in afresh could
// pack them worse, and leave no room for the last.
pub fn buckets(versions: [Version], page_count: Size) -> List<Bucket> {
  sightings = versions.flat_map(version => {
    found = bucket.decode(version.page) else fail Damage.bad_page(version.number)
    found.items.map(item => Sighting { item, number: version.number, serial: version.serial })
  })

  place(newest_of(sightings).values(), page_count)
}

// A label is on two pages if it moved, and the change to the page that it left was lost.
fn newest_of(sightings: [Sighting]) -> Map<Text, Sighting> {
  claim every label, kept in result { kept.item.label == label and sightings.has(kept) }
  claim every seen in sightings {
    result.get(seen.item.label) is some(kept) and kept.serial >= seen.serial
  }

  var newest = Map<Text, Sighting>()
  for seen in sightings {
    if newest.get(seen.item.label) is some(kept) and kept.serial >= seen.serial { continue }
    newest[seen.item.label] = seen
  }

  newest
}

// Every reach is worked out again, since the page that had it may be lost or out of date.
fn place(sightings: [Sighting], page_count: Size) -> List<Bucket> {
  claim result.size == page_count
  claim every seen in sightings { is_within_reach(result, seen) }
  claim every page in result {
    every item in page.items {
      any seen in sightings { seen.item == item }
    }
  }

  var pages = List.filled(page_count, Bucket {})
  for seen in sightings {
    pages[seen.number].items.push(seen.item)
    first = first_page(seen.item.label, page_count)
    distance = if seen.number >= first {
      seen.number - first
    } else {
      seen.number + page_count - first
    }

    pages[first].reach = max(pages[first].reach, u16(distance))
  }

  pages
}

// Whether the item is on its page, and a search from its label's first page goes that far.
spec fn is_within_reach(pages: [Bucket], seen: Sighting) -> Bool {
  first = first_page(seen.item.label, pages.size)
  seen.number < pages.size
    and first < pages.size
    and pages[seen.number].items.has(seen.item)
    and (if seen.number >= first { seen.number } else { seen.number + pages.size })
      <= first + pages[first].reach
}
