import random
import ./disks { blank_disk, filled, small_layout }
import ./medium { Medium }

with Medium = blank_disk()

fn put(label: Str, description: Str) -> Change { :put(Item(label, description)) }

fn lines(edit pager: Pager) -> List<Text> { list(edit pager).map(item => item.line()) }

test "items are added, replaced and removed" {
  var pager = Pager.open(small_layout())
  _ = apply(edit pager, [put("b", "Zork"), put("a", "Elite"), put("c", "Myst")])
  _ = apply(edit pager, [put("b", "Zork II"), :remove("c")])
  expect lines(edit pager) == ["a Elite", "b Zork II"]
  expect get(edit pager, "b") == Item("b", "Zork II") and get(edit pager, "c") is none
  expect apply(edit pager, [put("a", "Elite")]) is none
}

test "one refused change cancels the others" {
  var pager = Pager.open(small_layout())
  expect apply(edit pager, [put("a", "Elite"), :remove("b")]) fails Refusal.not_found("b")
  expect lines(edit pager) == [] and Medium.write never called
}

test "every page can be filled before the catalog is full" {
  var pager = Pager.open(small_layout())
  long = "x".repeat(470)
  for i in 0..16 { _ = apply(edit pager, [put("d{i}", long)]) }
  expect apply(edit pager, [put("more", long)]) fails Refusal.no_room("more")
  _ = apply(edit pager, [:remove("d3"), put("more", long)])
  expect get(edit pager, "more") is not none and lines(edit pager).size == 16
}

test "a page that isn't a bucket is damage" {
  var pager = Pager.open(small_layout())
  _ = pager.commit(filled([3], 0xff))
  expect list(edit pager) fails Damage.bad_page(3)
}

// The items are large, so pages overflow, items move, and sometimes there's no room.
test "a crowded catalog agrees with a plain map" (seed: u32) {
  var rng = random.new(seed), pager = Pager.open(small_layout()), model = Map<Text, Item>()
  for step in 0..120 {
    label = "d{rng.below(36)}"
    expect get(edit pager, label) == model.get(label)
    if model.has(label) and rng.chance(0.2) {
      _ = apply(edit pager, [:remove(label)])
      _ = model.swap_remove(label)
      continue
    }

    item = Item(label, "{step}{"x".repeat(rng.below(460))}")
    receipt = apply(edit pager, [:put(item)]) catch Refusal(refusal) {
      expect refusal == :no_room(label)
      for number in pager.plan_reads() {
        others = read_bucket(edit pager, number).items.filter(other => other.label != label)
        expect (others + [item]).sum(each => each.line().size + 1) > 478
      }

      continue
    }

    expect receipt is some(written) and written.addresses.size <= 3
    model[label] = item
  }

  pager = Pager.open(small_layout())
  expect list(edit pager) == model.values().sorted_by(item => item.label[..])
}
