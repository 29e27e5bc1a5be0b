// The catalog's items, and how one page holds them.
//
// A page has a two-byte reach, then a line of "LABEL description" for each item, and then zeros. So
// a page of zeros is an empty bucket.
import ./sector { Page, page_size }

const lines_at = 2
const max_lines_size = page_size - lines_at

// The most bytes that a label and its description can have together.
pub const max_item_size = max_lines_size - 2

// One of the hobbyist's disks.
pub type Item { pub readonly label: Text, pub readonly description: Text }

pub table BadItem | message: LogLine {
  bad_label       | "a label has to be one printable word"
  bad_description | "a description has to be one printable line, and can't be blank"
  too_long        | "a label and its description can have at most {max_item_size} bytes together"
}

pub fn check_label(label: Str) {
  if label.is_empty() or label.chars.any(c => c.is_space() or c.is_unsafe_to_print()) {
    fail BadItem.bad_label
  }
}

pub fn Item.new(label: Str, description: Str) -> Item {
  check_label(label)
  if description.is_blank() or description.chars.any(c => c.is_unsafe_to_print()) {
    fail BadItem.bad_description
  }

  if label.size + description.size > max_item_size { fail BadItem.too_long }
  Item { label, description }
}

pub fn Item.line(self) -> Text { "{@label} {@description}" }

fn Item.stored_size(self) -> Int { @label.size + @description.size + 2 }

pub data Bucket {
  // An item that belongs here may be up to this many pages further on, if this one was full.
  reach: u16 = 0,
  items: List<Item> = [],
}

pub fn Bucket.find(self, label: Str) -> Int? { @items.find_where(item => item.label == label) }

pub fn Bucket.has_room_for(self, item: Item) -> Bool {
  @items.sum(stored => stored.stored_size()) + item.stored_size() <= max_lines_size
}

pub fn encode(bucket: Bucket) -> Page {
  lines = bucket.items.map(item => "{item.line()}\n").join("")
  var page = [u8(0); page_size]
  page.store_le16(0, bucket.reach)
  page[lines_at..lines_at + lines.size].copy_from(lines.bytes)
  page
}

// Returns none if the page isn't one that `encode` makes.
pub fn decode(page: Page) -> Bucket? {
  (bytes, _) = page[lines_at..].cut(0)
  var rest = try bytes.utf8(), items = List<Item>()
  while not rest.is_empty() {
    (line, after) = rest.cut('\n')
    (label, description) = line.cut(' ')
    items.push(Item(label, try description) catch _ { return none })
    rest = try after
  }

  Bucket { reach: page.load_le16(0), items }
}
