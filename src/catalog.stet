// The disk catalog: a hash table of items by label, with a bucket in each page.
//
// An item goes in the page that its label hashes to, or else in the next that has room. So one
// change writes at most three pages: where the item was, where it goes, and the one with its reach.
import fnv
import ./bucket { Bucket, Item }
import ./medium { Medium }
import ./pager { Pager, Receipt }
import ./recovery { Damage }
import ./sector { PageNumber }

pub type Change = put(Item) | remove(label: Text)

pub type Refusal = not_found(label: Text) | no_room(label: Text)

pub Refusal is Shown {
  fn text(self) -> LogLine {
    match self {
      :not_found(label) => "{label} isn't in the catalog"
      :no_room(label) => "no page has room for {label}"
    }
  }
}

pub fn get(edit pager: Pager, label: Str) -> Item? {
  var draft = Draft {}
  (number, index) = try draft.locate(edit pager, label)
  draft.buckets[number].items[index]
}

// Reads every page in one pass, and returns the items in order of label.
pub fn list(edit pager: Pager) -> List<Item> {
  items = pager.plan_reads().flat_map(number => read_bucket(edit pager, number).items)
  items.sorted_by(item => item.label[..])
}

// Makes all of these changes in one commit, or none if any is refused. Returns none if there was
// nothing to write.
pub fn apply(edit pager: Pager, changes: [Change]) -> Receipt? {
  proved require pager.access is :read_write
  claim Pager.commit.calls.size <= 1
  claim if succeeds { Pager.commit never failed }

  // A page that the computer couldn't read is never replaced.
  claim before Pager.commit(_, _) { Medium.read never failed }

  var draft = Draft {}
  for change in changes {
    match change {
      :put(item) => draft.put(edit pager, item)
      :remove(label) => draft.remove(edit pager, label)
    }
  }

  if draft.changed.is_empty() { return none }
  pager.commit(
    Map.of(draft.changed.keys(), number => (number, bucket.encode(draft.buckets[number])))
  )
}

// The pages that one commit has looked at, with its changes so far.
type Draft { buckets: Map<PageNumber, Bucket> = Map(), changed: Set<PageNumber> = Set() }

fn Draft.load(edit self, edit pager: Pager, number: PageNumber) {
  if not @buckets.has(number) { @buckets[number] = read_bucket(edit pager, number) }
}

// Returns the item's page, and its position there.
fn Draft.locate(edit self, edit pager: Pager, label: Str) -> (PageNumber, Int)? {
  claim if succeeds { Medium.read never failed }

  first = page_for(pager, label, 0)
  @load(edit pager, first)
  for distance in 0..=Int(@buckets[first].reach) {
    number = page_for(pager, label, distance)
    @load(edit pager, number)
    if @buckets[number].find(label) is some(index) { return (number, index) }
  }

  none
}

fn Draft.put(edit self, edit pager: Pager, item: Item) {
  claim if succeeds { Medium.read never failed }

  if @locate(edit pager, item.label) is some((number, index)) {
    if @buckets[number].items[index] == item { return }
    @take_out(number, index)
    if @try_adding(number, item) { return }
  }

  first = page_for(pager, item.label, 0)
  for distance in 0..pager.page_count() {
    number = page_for(pager, item.label, distance)
    @load(edit pager, number)
    if not @try_adding(number, item) { continue }
    if distance > @buckets[first].reach {
      @buckets[first].reach = u16(distance)
      _ = @changed.add(first)
    }

    return
  }

  fail Refusal.no_room(item.label)
}

fn Draft.remove(edit self, edit pager: Pager, label: Str) {
  (number, index) = @locate(edit pager, label) else fail Refusal.not_found(label)
  @take_out(number, index)
}

fn Draft.try_adding(edit self, number: PageNumber, item: Item) -> Bool {
  if not @buckets[number].has_room_for(item) { return false }
  @buckets[number].items.push(item)
  _ = @changed.add(number)
  true
}

fn Draft.take_out(edit self, number: PageNumber, index: Int) {
  _ = @buckets[number].items.remove(index)
  _ = @changed.add(number)
}

// The page that's this far past the one that the label hashes to.
fn page_for(pager: Pager, label: Str, distance: Size) -> PageNumber {
  u16((first_page(label, pager.page_count()) + distance) % pager.page_count())
}

pub fn first_page(label: Str, page_count: Size) -> Size { Int(fnv.hash_32(label)) % page_count }

fn read_bucket(edit pager: Pager, number: PageNumber) -> Bucket {
  bucket.decode(pager.read(number)) else fail Damage.bad_page(number)
}
