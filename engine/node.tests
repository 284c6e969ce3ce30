// A page gets to the functions that read it only by way of this check, and so does a test's.
fn checked(body: [u8]) -> Node { Node.of(body) else panic("the node is malformed") }

type Letter = u8 where it <= 2
type Key = List<Letter> where it.size <= 8
type Step = insert(Key, u8) | remove(Key)

test "a node holds what a sorted list does" (steps: List<Step>, sought: Key) {
  var body = [u8(0); 508], model = List<(List<u8>, List<u8>)>()
  for step in steps {
    key = match step {
      :insert(letters, _) | :remove(letters) => letters.map(letter => u8(letter))
    }

    index = model.count(entry => entry.0 < key)
    is_found = model.any(entry => entry.0 == key)
    expect checked(body).search(key) == Position { index, is_found }
    if is_found {
      remove(edit body, index)
      model.remove(index)
    }

    :insert(_, byte) = step else continue
    value = List.filled(byte % 100, byte)
    added = new_cell(key, value, false)
    if checked(body).has_room(added) {
      insert(edit body, index, added)
      model.insert(index, (key, value))
    }
  }

  expect checked(body).cells().map(each => (copy key_of(each), copy payload_of(each))) == model
  expect checked(body).used_size() == size_of(checked(body).cells())
  key = sought.map(letter => u8(letter))
  expect checked(body).search(key).index == model.count(entry => entry.0 < key)
}

fn small_branch() -> [u8; 508] {
  var body = [u8(0); 508]
  build(edit body, :branch, 7, [branch_cell("g", 8), branch_cell("p", 9)])
  body
}

fn Node.child_for(self, key: [u8]) -> Page { @child(@search(key).child_index()) }

test "a key belongs under the last child whose lowest key isn't above it" {
  var body = small_branch()
  expect ["", "f", "g", "gg", "p", "z"].map(key => checked(body).child_for(key))
    == [7, 7, 8, 8, 9, 9]

  set_child(edit body, 0, 17)
  set_child(edit body, 2, 19)
  expect [0, 1, 2].map(place => checked(body).pointer(place)) == [17, 8, 19]
}

test "a branch finds the right child for any key" (sought: List<u8>) {
  expected = if sought.less("g") { 7 } else if sought.less("p") { 8 } else { 9 }
  expect checked(small_branch()).child_for(sought) == expected
}

fn expect_four_cells_fit(body_size: Size) {
  var body = List.filled(body_size, u8(0))
  added = new_cell("k", List.filled(max_cell_content(body_size) - 1, 0xff), false)
  for index in 0..4 { insert(edit body, index, added) }
  expect checked(body).cell(3) == added and not checked(body).has_room(added)
  for place in 0..5 { expect checked(body).pointer(place) is none }
}

test "four of the largest cells fit in a node, and none of them is a pointer" {
  expect_four_cells_fit(each(508, 4092, 32_764))
}

type BodySize = Int where 508 <= it <= 32_764

test "four of the largest cells fit in a node of any size" (body_size: BodySize) {
  expect_four_cells_fit(body_size)
}

const tied_keys: List<Text> = [
  "ab", "ab\0", "ab\0\0\0\0", "ab\0\0\0\0\0", "abcdef", "abcdef1", "abcdef2", "abz",
]

fn expect_placed_in_order(key: Text) {
  for first in 0..tied_keys.size {
    for end in first..=tied_keys.size {
      stored = tied_keys[first..end]
      var body = [u8(0); 508]
      for other in reverse stored { insert(edit body, 0, new_cell(other, "", false)) }
      index = stored.count(other => other < key)
      expect checked(body).search(key) == Position { index, is_found: stored.has(key) }
    }
  }
}

test "keys whose heads tie, or that lack the prefix, are still placed in order" {
  absent: List<Text> = ["", "a", "aa", "ab\0\0", "abcde", "abcdef11", "ac", "b"]
  for key in tied_keys + absent { expect_placed_in_order(key) }
}

test "any key is placed in order among keys whose heads tie" (key: Text) {
  expect_placed_in_order(key)
}

// Its three cells take 10 bytes each, and start at 498, 488 and 478.
fn small_leaf() -> [u8; 508] {
  var body = [u8(0); 508]
  build(
    edit body,
    :leaf,
    0,
    ["ka", "kb", "kc"].map(key => new_cell(key, "1234", false)).map(cell => cell[..]),
  )
  body
}

test "a node whose layout is wrong is refused" {
  var body = small_leaf()
  expect Node.of(body) is not none
  (at, number) = each(
    (kind_at, 3),
    (kind_at, 1),  // A branch, whose cells have no children.
    (kind_at, 2),  // An overflow page with cells.
    (link_at, 5),
    (count_at, 2),
    (count_at, 90),
    (cells_size_at, 31),
    (cells_size_at, 509),
    (prefix_size_at, 3),
    (slot_at(0), 488),  // Two slots have the same cell.
    (slot_at(0), 506),
    (488, 3),                 // A key runs into the next cell.
    (498, 3),                 // A key runs off the page.
    (490, pointer_flag + 4),  // A large value has no size.
  )

  body.store_le16(at, u16(number))
  expect Node.of(body) is none
}

test "a node that has a cell three times over is refused" {
  var body = small_leaf()
  body.store_le16(count_at, 5)
  for index in 3..5 { body.store_le16(slot_at(index), 478) }
  expect Node.of(body) is none
}

test "a cell that's too large to be sure of a split is refused" {
  var body = [u8(0); 508]
  (key_size, value_size) = each((max_key_size(508) + 1, 0), (1, max_cell_content(508)))
  insert(edit body, 0, new_cell(List.filled(key_size, 1), List.filled(value_size, 1), false))
  expect Node.of(body) is none
}

test "a node that passes the check with any one byte changed can be read and changed" {
  sample = each(small_leaf(), small_branch())
  var accepted = 0
  for at in 0..508 {
    if 30 <= at < 478 { continue }
    for byte in 0..256 {
      var body = copy sample
      body[at] = u8(byte)
      if Node.of(body) is none { continue }
      accepted += 1
      if checked(body).kind() is :overflow { continue }
      for key in ["", "kb", "kbb", "z"] {
        insert(
          edit body,
          checked(body).search(key).index,
          if checked(body).kind() is :leaf {
            new_cell(key, "", false)
          } else {
            branch_cell(key, 3)
          },
        )
      }

      while checked(body).count() > 0 { remove(edit body, checked(body).count() / 2) }
      expect checked(body).used_size() == 0
    }
  }

  expect accepted > 5000
}
