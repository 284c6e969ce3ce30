// How a leaf holds a value. A small one is its cell's payload. A large one is in a chain of
// overflow pages, and the payload is the first page's number (u32) and the value's size (u64).
//
// A chain is never changed, so clones share it by its first page's count, like any subtree.

import ../disk { PageDisk }
import ./errors { Error }
import ./node
import ./pool { Pool }
import ./release { Release }
import ./space { Page }
import ./visits { Visits }

pub fn max_key_size(body_size: Size) -> Int { node.max_key_size(body_size) }

pub fn overflow_pages(body_size: Size, key: [u8], value: [u8]) -> Int {
  if key.size + value.size <= node.max_cell_content(body_size) { return 0 }
  value.size.ceil_div(node.capacity(body_size))
}

// Returns the cell for an entry, after writing its overflow pages if it needs any.
pub fn store<D: PageDisk>(edit pool: Pool<D>, key: [u8], value: [u8]) -> List<u8> fails Error {
  require key.size <= max_key_size(pool.device.body_size)

  body_size = pool.device.body_size
  if overflow_pages(body_size, key, value) == 0 { return node.new_cell(key, value, false) }

  first = pool.allocate()
  var page = first, rest = value
  while not rest.is_empty() {
    piece = rest.first_items(node.capacity(body_size))
    rest = rest[piece.size..]
    next = if rest.is_empty() { 0 } else { pool.allocate() }
    node.build_overflow(edit pool.change(page), piece, next)
    page = next
  }

  node.new_cell(key, concat([first.le_bytes(), u64(value.size).le_bytes()]), true)
}

// Reads a large value, given its cell's payload.
pub fn load<D: PageDisk>(edit pool: Pool<D>, edit seen: Visits, payload: [u8]) -> List<u8>
    fails Error {
  var page = payload.load_le32(0)
  size = Size.of(payload.load_le64(4)) else fail Error.damaged(page)
  var value = List<u8>()
  while value.size < size {
    seen.add(page)
    page = pool.read(page, found => {
      if found.kind() is not :overflow { fail Error.damaged(page) }
      value.extend(found.overflow_piece().first_items(size - value.size))
      found.link()
    })
  }

  value
}

// Gives up a reference to a chain, and frees all of it at once if that was the last, or as much
// as comes before a damaged page.
pub fn release<D: PageDisk>(edit pool: Pool<D>, first: Page) fails Error {
  var walk = Release {}
  walk.add(edit pool, first)
  while walk.remnants.last()?.page is some(page) {
    kind = pool.read(page, found => found.kind()) catch :damaged(_) {
      walk.keep_back(edit pool)
      continue
    }

    // Otherwise a forged chain could free a node that's in the middle of being changed.
    if kind is not :overflow { fail Error.damaged(page) }
    walk.step(edit pool)
  }
}
