fn page_with(bytes: [u8]) -> Page {
  var page = [u8(0); page_size]
  page[..bytes.size].copy_from(bytes)
  page
}

test "a page's layout, worked by hand" {
  bucket = Bucket { reach: 0x4241, items: [Item("D1", "Élite, disk 1"), Item("D2", " x ")] }
  page = page_with("ABD1 Élite, disk 1\nD2  x \n")
  expect encode(bucket) == page and decode(page) == bucket
  expect decode(page_with("")) == Bucket {}
}

test "the largest item fills a page" {
  largest = Item("L", "x".repeat(475))
  expect Bucket {}.has_room_for(largest)
  expect not Bucket { items: [Item("a", "b")] }.has_room_for(Item("L", "x".repeat(472)))
  expect decode(encode(Bucket { items: [largest] })) == Bucket { items: [largest] }
  expect Item("L", "x".repeat(476)) fails :too_long
}

test "an item can't hold what would break its line" {
  expect Item(each("", "two words", "a\nb", "a\u{0}"), "x") fails :bad_label
  expect Item("a", each("", "  ", "x\ny", "x\u{0}", "\u{1b}[2J")) fails :bad_description
}

test "whatever item is accepted reads back" (label: Text, description: Text, reach: u16) {
  bucket = Bucket { reach, items: [Item(label, description) catch _ { return }] }
  expect decode(encode(bucket)) == bucket
}

test "a page that isn't a bucket is refused" {
  expect decode(page_with(each("..label only", "..label\n", ".. x\n"))) is none
  expect decode(page_with([0, 0, 'a', ' ', 0xff, '\n'])) is none
}
