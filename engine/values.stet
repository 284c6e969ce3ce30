// How a leaf holds a value. A small one is its cell's payload. A large one is in a chain of
// overflow pages, and the payload is the first page's number (u32) and the value's size (u64).
//
// A chain is never changed, so clones share it by its first page's count, like any subtree. So do
// copied entries, which makes it the only thing that one table can have several pointers to.

import ../disk { PageDisk }
import ./errors { Error }
import ./node
import ./pool { Pool }
import ./release { release_now }
import ./space { Page }
import ./visits { Visits }

// Where a large value is. Its size comes from the disk, so it may be absurd.
type Chain { start: Page, size: u64 }

// Returns none if the cell's value is small.
inline fn chain_of(cell: [u8]) -> Chain? {
  Chain { start: try node.pointer_of(cell), size: node.payload_of(cell).load_le64(4) }
}

pub fn max_key_size(body_size: Size) -> Int { node.max_key_size(body_size) }

fn is_small(body_size: Size, key: [u8], value_size: u64) -> Bool {
  value_size <= node.max_cell_content(body_size) - key.size
}

pub fn overflow_pages(body_size: Size, key: [u8], value: [u8]) -> Int {
  if is_small(body_size, key, u64(value.size)) { return 0 }
  value.size.ceil_div(node.capacity(body_size))
}

// Returns the cell for an entry, after writing its overflow pages if it needs any.
pub fn store<D: PageDisk>(edit pool: Pool<D>, key: [u8], value: [u8]) -> List<u8> fails Error {
  require key.size <= max_key_size(pool.device.body_size)
  claim if fails { fails :damaged(_) | :disk_failed(_) }

  body_size = pool.device.body_size
  if overflow_pages(body_size, key, value) == 0 { return node.new_cell(key, value, false) }

  first = pool.allocate()
  var page = first, rest = value
  while not rest.is_empty() {
    piece = rest.first_items(node.capacity(body_size))
    rest = rest[piece.size..]

    // The next page could push this one out of the cache, and reading it back could find damage.
    pool.pin(page)
    next = if rest.is_empty() { 0 } else { pool.allocate() }
    node.build_overflow(edit pool.change(page), piece, next)
    pool.unpin_last()
    page = next
  }

  node.new_cell(key, concat([first.le_bytes(), u64(value.size).le_bytes()]), true)
}

// Returns a cell that gives another key this cell's large value, and the first page of its chain.
// It's none if the value is small beside either key.
pub fn shared_cell(body_size: Size, cell: [u8], key: [u8]) -> (List<u8>, Page)? {
  require key.size <= max_key_size(body_size)

  chain = try chain_of(cell)
  if is_small(body_size, key, chain.size) { return none }
  (node.new_cell(key, node.payload_of(cell), true), chain.start)
}

// What a leaf has of a value. It stays good after the leaf has left the cache.
pub type Stored = small(List<u8>) | large(Chain)

pub inline fn stored_in(cell: [u8]) -> Stored {
  if chain_of(cell) is some(chain) { :large(chain) } else { :small(node.payload_of(cell)) }
}

// Returns the whole value.
pub inline fn Stored.load<D: PageDisk>(take self, edit pool: Pool<D>, edit seen: Visits) -> List<u8>
    fails Error {
  match take self {
    :small(value) => value
    :large(chain) => chain.load(edit pool, edit seen)
  }
}

fn Chain.load<D: PageDisk>(self, edit pool: Pool<D>, edit seen: Visits) -> List<u8> fails Error {
  size = Size.of(@size) else fail Error.damaged(@start)
  var value = List<u8>(), page = @start, afresh = Visits()
  edit visits = if seen.comes_back_to(page, pool.space.count(page)) { afresh } else { seen }
  while value.size < size {
    visits.add(page)
    page = read_piece(edit pool, page, size - value.size, edit value)
  }

  value
}

pub type Comparison = equal | different | first_damaged(Page) | second_damaged

// Compares the values of two cells with the same key, where two that are missing are equal.
//
// It reads large values only if they have the same size and aren't shared. It then reads a page of
// the first and a page of the second in turn, and stops at any difference or damage. Noting the
// second's pages in `seen` is enough to end both walks.
pub fn compare<D: PageDisk>(
  edit pool: Pool<D>,
  edit seen: Visits,
  first: [u8]?,
  second: [u8]?,
) -> Comparison fails Error {
  if first == second { return :equal }

  // A key's value is small or large by its size alone, so one of each can't be equal.
  first_chain = chain_of(first else return :different) else return :different
  second_chain = chain_of(second else return :different) else return :different
  if first_chain.size != second_chain.size { return :different }

  var first_at = first_chain.start, second_at = second_chain.start
  var left = Size.of(second_chain.size) else fail Error.damaged(second_at), afresh = Visits()
  edit visits = if seen.comes_back_to(second_at, pool.space.count(second_at)) {
    afresh
  } else {
    seen
  }

  while left > 0 {
    visits.add(second_at)
    var first_piece = List<u8>(), second_piece = List<u8>()
    first_at = read_piece(edit pool, first_at, left, edit first_piece) catch :damaged(page) {
      return :first_damaged(page)
    }

    second_at = read_piece(edit pool, second_at, left, edit second_piece) catch :damaged(_) {
      return :second_damaged
    }

    if first_piece != second_piece { return :different }
    left -= first_piece.size
  }

  :equal
}

// Adds up to `limit` bytes from a chain's page to `out`, and returns the next page.
inline fn read_piece<D: PageDisk>(
  edit pool: Pool<D>,
  page: Page,
  limit: Size,
  edit out: List<u8>,
) -> Page fails Error {
  pool.read(page, found => {
    if found.kind() is not :overflow { fail Error.damaged(page) }
    out.extend(found.overflow_piece().first_items(limit))
    found.link()
  })
}

// Gives up a reference to a chain, and frees all of it at once if that was the last, or as much
// as comes before a damaged page.
pub fn release<D: PageDisk>(edit pool: Pool<D>, first: Page) fails Error {
  release_now(edit pool, first, is_value: true)
}
