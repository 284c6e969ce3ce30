// How a leaf holds a value. A small one is its cell's payload. A large one is in a chain of
// overflow pages, and the payload is the first page's number (u32) and the value's size (u64).
//
// A chain is never changed, so clones share it by its first page's count, like any subtree. So do
// copied entries, which makes it the only thing that one table can have several pointers to.

import ../disk { PageDisk }
import ./errors { Error }
import ./node
import ./pool { Pool }
import ./release { release_now }
import ./space { Page }
import ./visits { Visits }

pub fn max_key_size(body_size: Size) -> Int { node.max_key_size(body_size) }

fn is_small(body_size: Size, key: [u8], value_size: u64) -> Bool {
  value_size <= node.max_cell_content(body_size) - key.size
}

pub fn overflow_pages(body_size: Size, key: [u8], value: [u8]) -> Int {
  if is_small(body_size, key, u64(value.size)) { return 0 }
  value.size.ceil_div(node.capacity(body_size))
}

// Returns the cell for an entry, after writing its overflow pages if it needs any.
pub fn store<D: PageDisk>(edit pool: Pool<D>, key: [u8], value: [u8]) -> List<u8> fails Error {
  require key.size <= max_key_size(pool.device.body_size)
  claim if fails { fails :damaged(_) | :disk_failed(_) }

  body_size = pool.device.body_size
  if overflow_pages(body_size, key, value) == 0 { return node.new_cell(key, value, false) }

  first = pool.allocate()
  var page = first, rest = value
  while not rest.is_empty() {
    piece = rest.first_items(node.capacity(body_size))
    rest = rest[piece.size..]

    // The next page could push this one out of the cache, and reading it back could find damage.
    pool.pin(page)
    next = if rest.is_empty() { 0 } else { pool.allocate() }
    node.build_overflow(edit pool.change(page), piece, next)
    pool.unpin_last()
    page = next
  }

  node.new_cell(key, concat([first.le_bytes(), u64(value.size).le_bytes()]), true)
}

// Returns a cell that gives another key this cell's large value, and the first page of its chain.
// It's none if the value is small beside either key.
pub fn shared_cell(body_size: Size, cell: [u8], key: [u8]) -> (List<u8>, Page)? {
  require key.size <= max_key_size(body_size)

  first = try node.pointer_of(cell)
  payload = node.payload_of(cell)
  if is_small(body_size, key, payload.load_le64(4)) { return none }
  (node.new_cell(key, payload, true), first)
}

pub fn value_of<D: PageDisk>(edit pool: Pool<D>, edit seen: Visits, cell: [u8]) -> List<u8>
    fails Error {
  payload = node.payload_of(cell)
  if node.pointer_of(cell) is none { payload } else { load(edit pool, edit seen, payload) }
}

// Reads a large value, given its cell's payload.
pub fn load<D: PageDisk>(edit pool: Pool<D>, edit seen: Visits, payload: [u8]) -> List<u8>
    fails Error {
  var page = payload.load_le32(0)
  size = Size.of(payload.load_le64(4)) else fail Error.damaged(page)
  var value = List<u8>(), afresh = Visits()
  edit visits = if seen.comes_back_to(page, pool.space.count(page)) { afresh } else { seen }
  while value.size < size {
    visits.add(page)
    page = pool.read(page, found => {
      if found.kind() is not :overflow { fail Error.damaged(page) }
      value.extend(found.overflow_piece().first_items(size - value.size))
      found.link()
    })
  }

  value
}

// Whether two cells with the same key have the same value, or are both missing. It reads large
// values only if they have the same size and aren't shared, and then only until they differ.
//
// A value that it finds damaged counts as different, unless that's b and `needs_b`, when it fails.
pub fn are_equal<D: PageDisk>(
  edit pool: Pool<D>,
  edit seen: Visits,
  a: [u8]?,
  b: [u8]?,
  needs_b: Bool,
) -> Bool fails Error {
  if a == b { return true }

  // A key's value is small or large by its size alone, so one of each can't be equal.
  (a_cell, b_cell) = (a else return false, b else return false)
  var a_page = node.pointer_of(a_cell) else return false
  var b_page = node.pointer_of(b_cell) else return false
  size = node.payload_of(a_cell).load_le64(4)
  if size != node.payload_of(b_cell).load_le64(4) { return false }

  var left = Size.of(size) else fail Error.damaged(a_page), afresh = Visits()
  edit visits = if seen.comes_back_to(a_page, pool.space.count(a_page)) { afresh } else { seen }
  while left > 0 {
    visits.add(a_page)
    b_piece = next_piece(edit pool, edit b_page, left) catch :damaged(page) {
      if needs_b { fail Error.damaged(page) }
      return false
    }

    a_piece = next_piece(edit pool, edit a_page, left) catch :damaged(_) { return false }
    if a_piece != b_piece { return false }
    left -= a_piece.size
  }

  true
}

// Returns up to `limit` bytes from a chain's page, and moves on to the next page.
fn next_piece<D: PageDisk>(edit pool: Pool<D>, edit page: Page, limit: Size) -> List<u8>
    fails Error {
  (piece, next) = pool.read(page, found => {
    if found.kind() is not :overflow { fail Error.damaged(page) }
    (copy found.overflow_piece().first_items(limit), found.link())
  })

  page = next
  piece
}

// Gives up a reference to a chain, and frees all of it at once if that was the last, or as much
// as comes before a damaged page.
pub fn release<D: PageDisk>(edit pool: Pool<D>, first: Page) fails Error {
  release_now(edit pool, first, is_value: true)
}
