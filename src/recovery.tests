import ./samples { entry, scan_of, version }

fn chain_of(spares: [Contents]) -> List<Serial> {
  Records(scan_of(spares)).chain().map(record => record.serial)
}

test "the chain follows links, wherever the entries are" {
  expect chain_of([
    entry(2, parent: 1, size: 2),
    :unused,
    :checkpoint(0),
    entry(2, parent: 1, size: 2),
    entry(1, parent: 0),
  ]) == [2, 1, 0]
}

test "commits from before the checkpoint are left out" {
  expect chain_of([:checkpoint(0), entry(1, parent: 0), :checkpoint(2), entry(3, parent: 2)])
    == [3, 2]
  expect chain_of([:checkpoint(0), entry(1, parent: 0), :checkpoint(2)]) == [2]
}

test "a commit that was cut short is left out, then and later" {
  expect chain_of([:checkpoint(0), entry(1, parent: 0), entry(2, parent: 1, size: 2)]) == [1, 0]
  expect chain_of([
    :checkpoint(0),
    entry(1, parent: 0),
    entry(2, parent: 1, size: 2),
    entry(3, parent: 1),
  ]) == [3, 1, 0]
}

test "a hole in the chain is damage, and not a reason to use an older chain" {
  expect chain_of([:checkpoint(0), entry(1, parent: 0), entry(3, parent: 2)]) fails :lost_record(2)
  expect chain_of([
    :checkpoint(0),
    entry(1, parent: 0, size: 2),
    entry(2, parent: 1),
  ]) fails :lost_record(1)
  expect chain_of([
    :checkpoint(0),
    entry(1, parent: 0, size: 2),
    entry(2, parent: 1, size: 2),
  ]) fails :lost_record(1)
  expect chain_of([:unused]) fails :no_journal
}

test "records that no pager writes are refused" {
  expect chain_of([entry(1, parent: 2), entry(2, parent: 1)]) fails :bad_record(1)
  expect chain_of([:checkpoint(1), :checkpoint(1)]) fails :bad_record(1)
  expect chain_of([
    :checkpoint(0),
    entry(1, parent: 0, size: 2),
    entry(1, parent: 0, size: 3),
  ]) fails :bad_record(1)
}

test "replay keeps each page's newest version" {
  pages = replay([version(4, 2), version(4, 3), version(5, 1), version(4, 1)])
  expect pages.values() == [version(4, 3), version(5, 1)]
}
