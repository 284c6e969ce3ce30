// The layout of a tree's pages. Numbers are little-endian.
//
//   node: kind u16, count u16, cells' size u16, link u32, prefix's size u16, slots, a gap, cells
//   slot: cell's offset u16, key's head u32
//   cell: key's size u16, payload's size u16, key, payload
//
// The slots are in key order. If the top bit of a payload's size is
// set, the payload begins with a page's number. A branch's link is its first child, and each of its
// cells has a child and the lowest key that may be under it. Zeros are an empty leaf.
//
// All of a node's keys begin with the same prefix, and a key's head is the four bytes after that,
// as a number that sorts as they do. So a search can stay in the slots, and touch few of the cells.
//
// An overflow page has a node's header, no cells, and then a piece of a large value. Its link is
// the page with the next piece.

import ./space { Page }

internal type Kind = leaf | branch | overflow

const kind_at = 0
const count_at = 2
const cells_size_at = 4
const link_at = 6
const prefix_size_at = 10
const header_size = 12
const slot_size = 6
const cell_header_size = 4
const pointer_flag = 0x8000
const max_body_size = 32_764

// The payload of a leaf's cell that points to a large value.
internal const chain_payload_size = 12

// Where a key is in a node, or else where it would go.
internal data Position { index: Size, is_found: Bool }

// In a branch, returns which child the key belongs under.
internal fn Position.child_index(self) -> Size { @index + Int(@is_found) }

// Cells

internal fn new_cell(key: [u8], payload: [u8], has_pointer: Bool) -> List<u8> {
  key_size = u16(key.size)
  payload_size = u16(payload.size + if has_pointer { pointer_flag } else { 0 })
  concat([key_size.le_bytes(), payload_size.le_bytes(), key, payload])
}

internal fn branch_cell(key: [u8], child: Page) -> List<u8> {
  new_cell(key, child.le_bytes(), true)
}

inline fn payload_start(cell: [u8]) -> Int { cell_header_size + Int(cell.load_le16(0)) }

internal inline fn key_of(cell: [u8]) -> [u8] { cell[cell_header_size..payload_start(cell)] }

internal inline fn payload_of(cell: [u8]) -> [u8] { cell[payload_start(cell)..] }

internal inline fn pointer_of(cell: [u8]) -> Page? {
  if cell.load_le16(2) >= pointer_flag { cell.load_le32(payload_start(cell)) } else { none }
}

fn is_cell(bytes: [u8]) -> Bool {
  bytes.size >= cell_header_size
    and bytes.size == payload_start(bytes) + bytes.load_le16(2) % pointer_flag
}

// How much of a node these cells take up.
internal fn size_of(cells: [[u8]]) -> Int { cells.sum(cell => cell.size + slot_size) }

// How much a node of this size can hold.
internal fn capacity(body_size: Size) -> Int { body_size - header_size }

// The most that a cell's key and payload can add up to. Four such cells fit in a node, so both
// halves of a split always fit, and neither is empty.
internal fn max_cell_content(body_size: Size) -> Int {
  capacity(body_size) / 4 - slot_size - cell_header_size
}

internal fn max_key_size(body_size: Size) -> Int {
  max_cell_content(body_size) - chain_payload_size
}

// Reading a node

// A page's body, for reading only.
pub type Node { pub readonly body: [u8] }

// This is for a body that has passed Node.of, and since then has only been changed by this module.
internal inline fn Node.new(body: [u8]) -> Node { Node { body } }

// Returns none unless the body is laid out well enough for every function here. Its keys may still
// be out of order, which gives wrong answers, and its pointers may lead anywhere.
internal fn Node.of(body: [u8]) -> Node? {
  claim never panics

  if body.size < header_size or body.size > max_body_size { return none }
  found = Node(body)
  has_right_link = match try Kind.all.get(body.load_le16(kind_at)) {
    :leaf => found.link() == 0
    :branch => found.link() != 0
    :overflow => found.count() == 0
  }

  if has_right_link and found.has_whole_cells() { found } else { none }
}

// Whether each cell suits this kind of node, and they fill their space with no gap or overlap.
fn Node.has_whole_cells(self) -> Bool {
  require header_size <= @body.size <= max_body_size

  if @used_size() > capacity(@body.size) { return false }
  is_branch = @body.load_le16(kind_at) == Int(Kind.branch)
  pointer_payload = pointer_flag + if is_branch { 4 } else { chain_payload_size }
  first = @body.size - @cells_size()

  // If every edge is met an even number of times, each byte is in an odd number of cells. The total
  // of their sizes then shows that it's in just one.
  var edges = [u64(0); max_body_size / 64 + 1], total = 0
  flip(edit edges, first)
  flip(edit edges, @body.size)
  for index in 0..@count() {
    start = @offset(index)
    if start > @body.size - cell_header_size { return false }
    key_size = Int(@body.load_le16(start))
    payload = Int(@body.load_le16(start + 2))
    if (is_branch or payload >= pointer_flag) and payload != pointer_payload { return false }
    if key_size < @prefix_size() or key_size > max_key_size(@body.size) { return false }

    content_size = key_size + payload % pointer_flag
    end = start + cell_header_size + content_size
    if content_size > max_cell_content(@body.size) or end > @body.size { return false }
    flip(edit edges, start)
    flip(edit edges, end)
    total += end - start
  }

  total == @cells_size() and edges[..@body.size / 64 + 1].all(word => word == 0)
}

inline fn flip(edit bits: [u64], at: Int) { bits[at / 64] ^= 1 << (at % 64) }

// A copy of a node, which stays as it is when other pages are read or changed.
pub type Snapshot { pub readonly body: List<u8> }

internal fn Node.snapshot(self) -> Snapshot { Snapshot { body: @body } }

internal inline fn Snapshot.node(self) -> Node { Node(@body) }

internal inline fn Node.kind(self) -> Kind { Kind.all[@body.load_le16(kind_at)] }

internal inline fn Node.count(self) -> Size { @body.load_le16(count_at) }

internal inline fn Node.link(self) -> Page { @body.load_le32(link_at) }

inline fn Node.cells_size(self) -> Size { @body.load_le16(cells_size_at) }

inline fn Node.prefix_size(self) -> Size { @body.load_le16(prefix_size_at) }

inline fn slot_at(index: Int) -> Int { header_size + index * slot_size }

inline fn Node.offset(self, index: Int) -> Size { @body.load_le16(slot_at(index)) }

inline fn Node.head_at(self, index: Int) -> u32 { @body.load_le32(slot_at(index) + 2) }

// A key that ends sooner is padded with zeros.
inline fn head_of(key: [u8], prefix: Size) -> u32 {
  if prefix + 4 <= key.size { return key.load_be32(prefix) }
  var head: u32 = 0
  for at in prefix..key.size { head |= u32(key[at]) << (24 - 8 * (at - prefix)) }
  head
}

inline fn Node.key_at(self, index: Int) -> [u8] { key_of(@body[@offset(index)..]) }

internal inline fn Node.used_size(self) -> Int { @count() * slot_size + @cells_size() }

internal inline fn Node.size_of_cell(self, index: Int) -> Int { @cell(index).size + slot_size }

internal inline fn Node.cell(self, index: Int) -> [u8] {
  rest = @body[@offset(index)..]
  rest[..payload_start(rest) + rest.load_le16(2) % pointer_flag]
}

internal fn Node.cells(self) -> List<[u8]> { List.filled_by(@count(), index => @cell(index)) }

internal fn Node.search(self, key: [u8]) -> Position {
  size = @count()
  if size == 0 { return Position { index: 0, is_found: false } }
  for at in 64..slot_at(size) by 64 { @body.prefetch(at) }

  prefix = @prefix_size()
  head = head_of(key, prefix)
  var low = @heads_below(head), high = @heads_below(Int(head) + 1)

  // That supposed that the key has the prefix. Any cell can tell, and this one is needed anyway.
  shared = @key_at(min(low, size - 1))[..prefix]
  if not key.starts_with(shared) {
    return Position { index: if key.less(shared) { 0 } else { size }, is_found: false }
  }

  rest = key[prefix..]
  end = high
  while low < high {
    middle = (low + high) / 2
    if @key_at(middle)[prefix..].less(rest) { low = middle + 1 } else { high = middle }
  }

  Position { index: low, is_found: low < end and @key_at(low)[prefix..] == rest }
}

// A binary search without branches, as they'd be impossible to predict. The node can't be empty.
inline fn Node.heads_below(self, limit: Int) -> Int {
  var base = 0, span = Int(@count())
  while span > 1 {
    half = span / 2
    base += half * Int(@head_at(base + half - 1) < limit)
    span -= half
  }

  base + Int(@head_at(base) < limit)
}

// A branch has one child more than it has cells.
internal inline fn Node.child(self, index: Int) -> Page { @body.load_le32(@child_at(index)) }

inline fn Node.child_at(self, index: Int) -> Int {
  if index == 0 { return link_at }
  start = @offset(index - 1)
  start + payload_start(@body[start..])
}

// The places in a page that may hold a pointer are numbered from 0 to its count of cells.
internal inline fn Node.pointer(self, place: Int) -> Page? {
  claim result == pointer_at(@body, place)

  if place > 0 { return pointer_of(@body[@offset(place - 1)..]) }
  if @link() == 0 { none } else { @link() }
}

internal fn Node.add_pointers(self, first_place: Int, edit out: List<Page>) {
  for place in first_place..=@count() {
    if @pointer(place) is some(page) { out.push(page) }
  }
}

internal fn Node.overflow_piece(self) -> [u8] { @body[header_size..] }

internal fn Node.has_room(self, added: [u8]) -> Bool {
  @used_size() + slot_size + added.size <= capacity(@body.size)
}

// Changing a node

internal fn build(edit body: [u8], node_kind: Kind, first_child: Page, members: [[u8]]) {
  require size_of(members) <= capacity(body.size)

  body.fill(0)
  body.store_le16(kind_at, u16(Int(node_kind)))
  body.store_le32(link_at, first_child)
  for index, added in members { insert(edit body, index, added) }
}

// The page has to be blank.
internal fn build_overflow(edit body: [u8], piece: [u8], next: Page) {
  body.store_le16(kind_at, u16(Int(Kind.overflow)))
  body.store_le32(link_at, next)
  body[header_size..header_size + piece.size].copy_from(piece)
}

internal fn set_child(edit body: [u8], index: Int, page: Page) {
  body.store_le32(Node(body).child_at(index), page)
}

internal fn insert(edit body: [u8], index: Size, added: [u8]) {
  require index <= Node(body).count(), Node(body).has_room(added), is_cell(added)

  old_count = Node(body).count()
  if index == 0 or index == old_count or key_of(added).size < Node(body).prefix_size() {
    fit_prefix(edit body, key_of(added))
  }

  start = body.size - Node(body).cells_size() - added.size
  body[start..start + added.size].copy_from(added)
  body.copy_items(slot_at(index), slot_at(index + 1), (old_count - index) * slot_size)
  body.store_le16(slot_at(index), u16(start))
  body.store_le32(slot_at(index) + 2, head_of(key_of(added), Node(body).prefix_size()))
  body.store_le16(count_at, u16(old_count + 1))
  body.store_le16(cells_size_at, u16(body.size - start))
}

// Shortens the prefix to suit a new first or last key. One that goes between others already has it,
// unless a forged page has put it out of order.
fn fit_prefix(edit body: [u8], key: [u8]) {
  if Node(body).count() == 0 { return body.store_le16(prefix_size_at, u16(key.size)) }
  prefix = key.common_prefix(Node(body).key_at(0)[..Node(body).prefix_size()]).size
  if prefix == Node(body).prefix_size() { return }

  body.store_le16(prefix_size_at, u16(prefix))
  for index in 0..Node(body).count() {
    body.store_le32(slot_at(index) + 2, head_of(Node(body).key_at(index), prefix))
  }
}

// Closes the hole at once, so that all of a node's spare room is in its gap.
internal fn remove(edit body: [u8], index: Size) {
  require index < Node(body).count()

  new_count = Node(body).count() - 1
  hole = Node(body).offset(index)
  hole_size = Node(body).cell(index).size
  start = body.size - Node(body).cells_size()
  body.copy_items(start, start + hole_size, hole - start)
  body.copy_items(slot_at(index + 1), slot_at(index), (new_count - index) * slot_size)
  for other in 0..new_count {
    at = Node(body).offset(other)
    body.store_le16(slot_at(other), u16(at + Int(at < hole) * hole_size))
  }

  body.store_le16(count_at, u16(new_count))
  body.store_le16(cells_size_at, u16(body.size - start - hole_size))
}

// The terms of claims about pointers. They're written from the layout above, and not from the code.

spec fn number_at(body: [u8], at: Int, size: Int) -> Int {
  if 0 <= at and 0 <= size and at + size <= body.size {
    little_endian(body[at..at + size])
  } else {
    0
  }
}

pub spec fn place_count(body: [u8]) -> Int { number_at(body, 2, 2) + 1 }

pub spec fn pointer_at(body: [u8], place: Int) -> Int? {
  if place <= 0 {
    return if number_at(body, 6, 4) == 0 { none } else { number_at(body, 6, 4) }
  }

  cell = number_at(body, 12 + 6 * (place - 1), 2)
  if number_at(body, cell + 2, 2) < 0x8000 { return none }
  number_at(body, cell + 4 + number_at(body, cell, 2), 4)
}

// The number of places in first..end that point to a page.
pub spec fn pointers_to(page: Int, body: [u8], first: Int, end: Int) -> Int {
  range_list(first, end).count(place => pointer_at(body, place) == page)
}
