type Letter = u8 where it <= 2
type Key = List<Letter> where it.size <= 8
type Step = insert(Key, u8) | remove(Key)

test "a node holds what a sorted list does" (steps: List<Step>, sought: Key) {
  var body = [u8(0); 508], model = List<(List<u8>, List<u8>)>()
  for step in steps {
    key = match step {
      :insert(letters, _) | :remove(letters) => letters.map(letter => u8(letter))
    }

    index = model.count(entry => entry.0 < key)
    is_found = model.any(entry => entry.0 == key)
    expect Node(body).search(key) == Position { index, is_found }
    if is_found {
      remove(edit body, index)
      model.remove(index)
    }

    :insert(_, byte) = step else continue
    value = List.filled(byte % 100, byte)
    added = new_cell(key, value, false)
    if Node(body).has_room(added) {
      insert(edit body, index, added)
      model.insert(index, (key, value))
    }
  }

  expect Node(body).cells().map(each => (copy key_of(each), copy payload_of(each))) == model
  expect Node(body).used_size() == size_of(Node(body).cells())
  key = sought.map(letter => u8(letter))
  expect Node(body).search(key).index == model.count(entry => entry.0 < key)
}

test "a key belongs under the last child whose lowest key isn't above it" (sought: List<u8>) {
  var body = [u8(0); 508]
  build(edit body, :branch, 7, [branch_cell("g", 8), branch_cell("p", 9)])
  expect ["", "f", "g", "gg", "p", "z"].map(
    key => Node(body).child(Node(body).search(key).child_index())
  ) == [7, 7, 8, 8, 9, 9]

  expected = if sought.less("g") { 7 } else if sought.less("p") { 8 } else { 9 }
  expect Node(body).child(Node(body).search(sought).child_index()) == expected

  set_child(edit body, 0, 17)
  set_child(edit body, 2, 19)
  expect [0, 1, 2].map(place => Node(body).pointer(place)) == [17, 8, 19]
}

type BodySize = Int where 508 <= it <= 32_764

test "four of the largest cells fit in a node, and none of them is a pointer" (any_size: BodySize) {
  for body_size in [508, 4092, 32_764, any_size] {
    var body = List.filled(body_size, u8(0))
    added = new_cell("k", List.filled(max_cell_content(body_size) - 1, 0xff), false)
    for index in 0..4 { insert(edit body, index, added) }
    expect Node(body).cell(3) == added and not Node(body).has_room(added)
    for place in 0..5 { expect Node(body).pointer(place) is none }
  }
}

test "keys whose heads tie, or that lack the prefix, are still placed in order" (drawn: Text) {
  keys = ["ab", "ab\0", "ab\0\0\0\0", "ab\0\0\0\0\0", "abcdef", "abcdef1", "abcdef2", "abz"]
  absent = ["", "a", "aa", "ab\0\0", "abcde", "abcdef11", "ac", "b", drawn[..]]
  for first in 0..keys.size {
    for end in first..=keys.size {
      stored = keys[first..end]
      var body = [u8(0); 508]
      for key in reverse stored { insert(edit body, 0, new_cell(key, "", false)) }
      for key in keys.list() + absent.list() {
        index = stored.count(other => other < key)
        expect Node(body).search(key) == Position { index, is_found: stored.has(key) }
      }
    }
  }
}
