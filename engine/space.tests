import bitset { BitSet }

// Page 0 is the ledger's, 1 and 3 are in use, and 2, 4 and 5 are free.
fn saved_space() -> Space { Space(6, 2, [0, 1, 0, 2], BitSet.of([0])) }

test "only the free pages are handed out, lowest first" {
  var space = saved_space()
  expect space.available() == 3 and space.held_pages == 2
  expect [space.allocate(), space.allocate(), space.allocate()] == [2, 4, 5]
  expect space.available() == 0 and space.held_pages == 5
}

test "a page is freed by its last reference, and reused only after a commit" {
  var space = saved_space()
  space.drop_reference(3)
  expect space.count(3) == 1 and space.retired_pages() == 0
  space.drop_reference(3)
  expect space.count(3) == 0 and space.retired_pages() == 1 and space.available() == 3
  space.finish_commit()
  expect space.available() == 4 and space.allocate() == 3
}

test "a page that no commit has seen is reused at once" {
  var space = saved_space()
  page = space.allocate()
  space.drop_reference(page)
  expect space.allocate() == page
}

test "a page is private until it's shared or committed" {
  var space = saved_space()
  page = space.allocate()
  expect space.is_private(page) and not space.is_private(1)
  space.add_reference(page)
  expect not space.is_private(page)
  space.drop_reference(page)
  expect space.is_private(page)
  space.finish_commit()
  expect not space.is_private(page)
}

test "only a changed count marks its block" {
  var space = saved_space()
  space.retire_from_ledger(0)
  expect space.allocate_for_ledger() == 2 and space.changed_blocks.is_empty()
  space.add_reference(1)
  _ = space.allocate()
  expect space.changed_blocks.list() == [0, 2]
  space.finish_commit()
  expect space.changed_blocks.is_empty()
}

test "a page that's kept back is saved as such, and is never handed out again" {
  var space = saved_space()
  space.keep_back(1)
  expect space.changed_blocks.list() == [0]
  space.finish_commit()
  if each(false, true) {
    space = Space(6, 2, List.filled_by(4, page => space.saved_count(u32(page))), BitSet.of([0]))
  }

  expect space.kept_back_pages == 1 and space.held_pages == 1 and space.available() == 3
  expect [space.allocate(), space.allocate(), space.allocate()] == [2, 4, 5]
}
