import random
import ./catalog { Refusal }
import ./disks { blank_disk, small_layout }
import ./medium { Medium, Memory }
import ./mount
import ./pager { Pager }

with Medium = blank_disk()

fn version(number: PageNumber, serial: Serial, items: [Item]) -> Version {
  Version { number, serial, page: bucket.encode(Bucket { reach: 9, items }) }
}

test "a label that's on several pages is kept on the newest" {
  (older, newer, other) = (Item("a", "old"), Item("a", "new"), Item("b", "other"))
  var versions = [version(0, 3, [older, other]), version(1, 7, [newer]), version(2, 5, [older])]
  if each(false, true) { versions.reverse() }
  expect buckets(versions, 4).map(page => page.items) == [[other], [newer], [], []]
}

test "a page that isn't a bucket is damage" {
  expect buckets([Version { number: 1, serial: 0, page: [0xff; 480] }], 2) fails Damage.bad_page(1)
}

test "whichever pages of a full catalog are lost, the rest can be found and changed" (seed: u32) {
  var rng = random.new(seed), pager = Pager.open(small_layout())
  for i in 0..80 {
    item = Item("d{i}", "x".repeat(1 + rng.below(300)))
    _ = catalog.apply(edit pager, [:put(item)]) catch Refusal(_) { continue }
  }

  loss = [0.0, 0.2, 0.8][rng.below(3)]
  versions = pager.plan_reads()
    .filter(_ => not rng.chance(loss))
    .map(number => Version { number, serial: 0, page: pager.read(number) })
  items = versions.flat_map(kept => (bucket.decode(kept.page) else panic("no bucket")).items)
  pages = buckets(versions, 16).map(page => bucket.encode(page))
  with Medium = Memory { sectors: mount.format(small_layout(), pages) } {
    pager = Pager.open(small_layout())
    expect catalog.list(edit pager) == items.sorted_by(item => item.label[..])
    for item in items {
      expect catalog.get(edit pager, item.label) == item
      expect catalog.apply(edit pager, [:put(item)]) is none
      _ = catalog.apply(edit pager, [:remove(item.label)])
    }

    expect catalog.list(edit pager) == []
  }
}
