// The layout of a tree's pages. Numbers are little-endian.
//
//   node: kind u16, count u16, cells' size u16, link u32, prefix's size u16, slots, a gap, cells
//   slot: cell's offset u16, key's head u32
//   cell: key's size u16, payload's size u16, key, payload
//
// The slots are in key order. If the top bit of a payload's size is
// set, the payload begins with a page's number. A branch's link is its first child, and each of its
// cells has a child and the lowest key that may be under it. Zeros are an empty leaf.
//
// All of a node's keys begin with the same prefix, and a key's head is the four bytes after that,
// as a number that sorts as they do. So a search can stay in the slots, and touch few of the cells.
//
// An overflow page has a node's header, no cells, and then a piece of a large value. Its link is
// the page with the next piece.

import ./space { Page }

internal type Kind = leaf | branch | overflow

const kind_at = 0
const count_at = 2
const cells_size_at = 4
const link_at = 6
const prefix_size_at = 10
const header_size = 12
const slot_size = 6
const cell_header_size = 4
const pointer_flag = 0x8000

// Where a key is in a node, or else where it would go.
internal data Position { index: Size, is_found: Bool }

// In a branch, returns which child the key belongs under.
internal fn Position.child_index(self) -> Size { @index + Int(@is_found) }

// Cells

internal fn new_cell(key: [u8], payload: [u8], has_pointer: Bool) -> List<u8> {
  key_size = u16(key.size)
  payload_size = u16(payload.size + if has_pointer { pointer_flag } else { 0 })
  concat([key_size.le_bytes(), payload_size.le_bytes(), key, payload])
}

internal fn branch_cell(key: [u8], child: Page) -> List<u8> {
  new_cell(key, child.le_bytes(), true)
}

inline fn payload_start(cell: [u8]) -> Int { cell_header_size + Int(cell.load_le16(0)) }

internal inline fn key_of(cell: [u8]) -> [u8] { cell[cell_header_size..payload_start(cell)] }

internal inline fn payload_of(cell: [u8]) -> [u8] { cell[payload_start(cell)..] }

internal inline fn pointer_of(cell: [u8]) -> Page? {
  if cell.load_le16(2) >= pointer_flag { cell.load_le32(payload_start(cell)) } else { none }
}

// How much of a node these cells take up.
internal fn size_of(cells: [[u8]]) -> Int { cells.sum(cell => cell.size + slot_size) }

// How much a node of this size can hold.
internal fn capacity(body_size: Size) -> Int { body_size - header_size }

// The most that a cell's key and payload can add up to. Four such cells fit in a node, so both
// halves of a split always fit, and neither is empty.
internal fn max_cell_content(body_size: Size) -> Int {
  capacity(body_size) / 4 - slot_size - cell_header_size
}

// Reading a node

internal inline fn kind(body: [u8]) -> Kind { Kind.all[body.load_le16(kind_at)] }

internal inline fn count(body: [u8]) -> Size { body.load_le16(count_at) }

internal inline fn link(body: [u8]) -> Page { body.load_le32(link_at) }

inline fn cells_size(body: [u8]) -> Size { body.load_le16(cells_size_at) }

inline fn prefix_size(body: [u8]) -> Size { body.load_le16(prefix_size_at) }

inline fn slot_at(index: Int) -> Int { header_size + index * slot_size }

inline fn offset(body: [u8], index: Int) -> Size { body.load_le16(slot_at(index)) }

inline fn head_at(body: [u8], index: Int) -> u32 { body.load_le32(slot_at(index) + 2) }

// A key that ends sooner is padded with zeros.
inline fn head_of(key: [u8], prefix: Size) -> u32 {
  if prefix + 4 <= key.size { return key.load_be32(prefix) }
  var head: u32 = 0
  for at in prefix..key.size { head |= u32(key[at]) << (24 - 8 * (at - prefix)) }
  head
}

inline fn key_at(body: [u8], index: Int) -> [u8] { key_of(body[offset(body, index)..]) }

internal fn used_size(body: [u8]) -> Int { count(body) * slot_size + cells_size(body) }

internal fn is_sparse(body: [u8]) -> Bool { used_size(body) < capacity(body.size) / 4 }

internal inline fn cell(body: [u8], index: Int) -> [u8] {
  rest = body[offset(body, index)..]
  rest[..payload_start(rest) + rest.load_le16(2) % pointer_flag]
}

internal fn cells(body: [u8]) -> List<[u8]> {
  List.filled_by(count(body), index => cell(body, index))
}

internal fn search(body: [u8], key: [u8]) -> Position {
  size = count(body)
  if size == 0 { return Position { index: 0, is_found: false } }
  for at in 64..slot_at(size) by 64 { body.prefetch(at) }

  prefix = prefix_size(body)
  head = head_of(key, prefix)
  var low = heads_below(body, head), high = heads_below(body, Int(head) + 1)

  // That supposed that the key has the prefix. Any cell can tell, and this one is needed anyway.
  shared = key_at(body, min(low, size - 1))[..prefix]
  if not key.starts_with(shared) {
    return Position { index: if key.less(shared) { 0 } else { size }, is_found: false }
  }

  rest = key[prefix..]
  end = high
  while low < high {
    middle = (low + high) / 2
    if key_at(body, middle)[prefix..].less(rest) { low = middle + 1 } else { high = middle }
  }

  Position { index: low, is_found: low < end and key_at(body, low)[prefix..] == rest }
}

// A binary search without branches, as they'd be impossible to predict. The node can't be empty.
inline fn heads_below(body: [u8], limit: Int) -> Int {
  var base = 0, span = Int(count(body))
  while span > 1 {
    half = span / 2
    base += half * Int(head_at(body, base + half - 1) < limit)
    span -= half
  }

  base + Int(head_at(body, base) < limit)
}

// A branch has one child more than it has cells.
internal inline fn child(body: [u8], index: Int) -> Page { body.load_le32(child_at(body, index)) }

inline fn child_at(body: [u8], index: Int) -> Int {
  if index == 0 { return link_at }
  start = offset(body, index - 1)
  start + payload_start(body[start..])
}

// The places in a page that may hold a pointer are numbered from 0 to its count of cells.
internal inline fn pointer(body: [u8], place: Int) -> Page? {
  if place > 0 { return pointer_of(body[offset(body, place - 1)..]) }
  if link(body) == 0 { none } else { link(body) }
}

internal fn add_pointers(body: [u8], first_place: Int, edit out: List<Page>) {
  for place in first_place..=count(body) {
    if pointer(body, place) is some(page) { out.push(page) }
  }
}

internal fn overflow_piece(body: [u8]) -> [u8] { body[header_size..] }

// Changing a node

internal fn build(edit body: [u8], node_kind: Kind, first_child: Page, members: [[u8]]) {
  require size_of(members) <= capacity(body.size)

  body.fill(0)
  body.store_le16(kind_at, u16(Int(node_kind)))
  body.store_le32(link_at, first_child)
  for index, added in members { insert(edit body, index, added) }
}

// The page has to be blank.
internal fn build_overflow(edit body: [u8], piece: [u8], next: Page) {
  body.store_le16(kind_at, u16(Int(Kind.overflow)))
  body.store_le32(link_at, next)
  body[header_size..header_size + piece.size].copy_from(piece)
}

internal fn set_child(edit body: [u8], index: Int, page: Page) {
  body.store_le32(child_at(body, index), page)
}

internal fn has_room(body: [u8], added: [u8]) -> Bool {
  used_size(body) + slot_size + added.size <= capacity(body.size)
}

internal fn insert(edit body: [u8], index: Size, added: [u8]) {
  require index <= count(body), has_room(body, added)

  old_count = count(body)
  if index == 0 or index == old_count { fit_prefix(edit body, key_of(added)) }
  start = body.size - cells_size(body) - added.size
  body[start..start + added.size].copy_from(added)
  body.copy_items(slot_at(index), slot_at(index + 1), (old_count - index) * slot_size)
  body.store_le16(slot_at(index), u16(start))
  body.store_le32(slot_at(index) + 2, head_of(key_of(added), prefix_size(body)))
  body.store_le16(count_at, u16(old_count + 1))
  body.store_le16(cells_size_at, u16(body.size - start))
}

// Shortens the prefix to suit a new first or last key. One that goes between others already has it.
fn fit_prefix(edit body: [u8], key: [u8]) {
  if count(body) == 0 { return body.store_le16(prefix_size_at, u16(key.size)) }
  prefix = key.common_prefix(key_at(body, 0)[..prefix_size(body)]).size
  if prefix == prefix_size(body) { return }

  body.store_le16(prefix_size_at, u16(prefix))
  for index in 0..count(body) {
    body.store_le32(slot_at(index) + 2, head_of(key_at(body, index), prefix))
  }
}

// Closes the hole at once, so that all of a node's spare room is in its gap.
internal fn remove(edit body: [u8], index: Size) {
  require index < count(body)

  new_count = count(body) - 1
  hole = offset(body, index)
  hole_size = cell(body, index).size
  start = body.size - cells_size(body)
  body.copy_items(start, start + hole_size, hole - start)
  body.copy_items(slot_at(index + 1), slot_at(index), (new_count - index) * slot_size)
  for other in 0..new_count {
    at = offset(body, other)
    body.store_le16(slot_at(other), u16(at + Int(at < hole) * hole_size))
  }

  body.store_le16(count_at, u16(new_count))
  body.store_le16(cells_size_at, u16(body.size - start - hole_size))
}
