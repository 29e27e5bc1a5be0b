import random
import ./catalog { Refusal }
import ./disks { blank_disk, small_layout }
import ./medium { Medium, Memory }
import ./new_disk
import ./pager { Pager }
import ./samples { version }

with Medium = blank_disk()

fn left(
  pages: [Version],
  displacements: [Displacement] = [],
  old_copies: [Version] = [],
) -> Remains {
  Remains {
    pages: Map.of(pages, page => (page.number, page)),
    old_copies: Map.of(old_copies, page => (page.number, page)),
    displacements,
    lost_record: none,
  }
}

fn items_of(remains: Remains) -> List<List<Item>> { buckets(remains, 3).map(page => page.items) }

// An item that takes this many of a page's 478 bytes.
fn sized(label: Str, size: Size) -> Item { Item(label, "x".repeat(size - label.size - 2)) }

test "a label that's on several pages is kept on the newest" {
  (older, newer, other) = (Item("a", "old"), Item("a", "new"), Item("b", "other"))
  var versions = [version(0, 3, [older, other]), version(1, 7, [newer]), version(2, 5, [older])]
  if each(false, true) { versions.reverse() }
  expect buckets(left(versions), 4).map(page => page.items) == [[other], [newer], [], []]
}

test "a page that isn't a bucket is damage" {
  expect buckets(
    left([Version { number: 1, serial: 0, page: [0xff; 480] }]),
    2,
  ) fails Damage.bad_page(1)
}

test "displaced disks are kept in order of label, while they fit" {
  (a, b, c, later) = (sized("a", 100), sized("b", 200), sized("c", 150), sized("z", 228))
  displacement = Displacement { entry: version(0, 5, []), previous: version(0, 1, [c, b, a]) }
  expect items_of(left([version(0, 6, [later])], [displacement])) == [[later, a, c], [], []]
}

test "a displaced disk gets its newest description that fits" {
  (older, newer) = (sized("a", 10), sized("a", 100))
  displacements = [
    Displacement { entry: version(0, 9, []), previous: version(0, 1, [older]) },
    Displacement { entry: version(1, 6, []), previous: version(1, 5, [newer]) },
  ]

  (snug, large) = (sized("z", 378), sized("z", 379))
  expect items_of(left([version(1, 10, [snug])], displacements)) == [[], [snug, newer], []]
  expect items_of(left([version(1, 10, [large])], displacements)) == [[older], [large], []]
}

test "a disk that the entry still has, or that's saved anyway, isn't brought back" {
  (stayed, moved, older) = (Item("a", "stayed"), Item("b", "moved"), Item("b", "older"))
  displacements = [
    Displacement { entry: version(0, 5, [stayed]), previous: version(0, 4, [stayed, older]) },
  ]
  (emptied, other) = (version(0, 6, []), version(1, 1, [moved]))
  remains = each(left([emptied, other], displacements), left([emptied], displacements, [other]))
  expect items_of(remains) == [[], [moved], []]
}

test "an old copy never makes one displaced disk crowd out another" {
  (a, b, c, later) = (sized("a", 100), sized("b", 200), sized("c", 150), sized("z", 228))
  (pages, copies) = ([version(0, 6, [later])], [version(1, 1, [a])])
  entry = version(0, 5, [])
  crowded = Displacement { entry, previous: version(0, 4, [a, b, c]) }
  expect items_of(left(pages, [crowded], copies)) == [[later, c], [a], []]

  // With no third to crowd out, the room is used.
  roomy = Displacement { entry, previous: version(0, 4, [a, b]) }
  expect items_of(left(pages, [roomy], copies)) == [[later, b], [a], []]
}

test "whichever pages of a full catalog are lost, the rest can be found and changed" (seed: u32) {
  var rng = random.new(seed), pager = Pager.open(small_layout())
  for i in 0..80 {
    item = Item("d{i}", "x".repeat(1 + rng.below(300)))
    _ = catalog.apply(edit pager, [:put(item)]) catch Refusal(_) { continue }
  }

  loss = [0.0, 0.2, 0.8][rng.below(3)]
  versions = pager.plan_reads()
    .filter(_ => not rng.chance(loss))
    .map(number => Version { number, serial: 0, page: pager.read(number) })
  items = versions.flat_map(kept => (bucket.decode(kept.page) else panic("no bucket")).items)
  pages = buckets(left(versions), 16).map(page => bucket.encode(page))
  with Medium = Memory { sectors: new_disk.sectors_of(small_layout(), pages) } {
    pager = Pager.open(small_layout())
    expect catalog.list(edit pager) == items.sorted_by(item => item.label[..])
    for item in items {
      expect catalog.get(edit pager, item.label) == item
      expect catalog.apply(edit pager, [:put(item)]) is none
      _ = catalog.apply(edit pager, [:remove(item.label)])
    }

    expect catalog.list(edit pager) == []
  }
}
