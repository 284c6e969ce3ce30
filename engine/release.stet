// Gives up a reference to a page, and frees all that only it kept alive, a step at a time.
//
// The walk never enters a shared page, since lowering that page's count is all there is to do. It
// changes no page and allocates none, so it works on a full disk.

import ../disk { PageDisk }
import ./errors { Error }
import ./node { Node }
import ./pool { Pool }
import ./space { Page }
import ./tree { max_height }

// There is at most one for each level of the tree, and one for a large value.
pub const max_remnants = max_height + 1

// A page that's being taken apart. The walk holds its only reference, and its pointers before
// next_place have already been given up.
pub data Remnant { page: Page, next_place: u16 }

// All that's needed to resume the walk.
pub data Release { remnants: List<Remnant> = [] }

pub fn Release.is_done(self) -> Bool { @remnants.is_empty() }

// Takes over one reference to a page.
pub fn Release.add<D: PageDisk>(edit self, edit pool: Pool<D>, page: Page) fails Error {
  if pool.space.count(page) == 1 {
    @remnants.push(Remnant { page, next_place: 0 })
  } else {
    pool.drop_reference(page)
  }
}

// Reads at most one page, frees at most one, and gives up at most one of its pointers. If it
// fails, it has changed nothing.
pub fn Release.step<D: PageDisk>(edit self, edit pool: Pool<D>) fails Error {
  require not @is_done()
  claim old pool.space.held_pages - 1 <= pool.space.held_pages <= old pool.space.held_pages
  claim pool.space.available() >= (old pool.space).available()
  claim if fails { self == old self and identical(pool.space, old pool.space) }

  top = @remnants.size - 1
  page = @remnants[top].page
  next = pool.read(page, found => next_pointer(found, @remnants[top].next_place))
    else fail Error.damaged(page)
  if next.child is some(child) {
    is_too_deep = @remnants.size >= max_remnants and not next.is_last
    if child == page or pool.space.count(child) == 0 or is_too_deep { fail Error.damaged(page) }
  }

  // A page goes with its last pointer, so a long chain doesn't pile up remnants.
  if next.is_last {
    pool.free(page)
    @remnants.pop()
  } else {
    @remnants[top].next_place = u16(next.place + 1)
  }

  if next.child is some(child) { @add(edit pool, child) }
}

data Pointer { place: Size, is_last: Bool, child: Page? }

// Finds the first place from this one on that has a pointer, or else the last place.
fn next_pointer(found: Node, first_place: Size) -> Pointer? {
  if first_place > found.count() { return none }
  var place = first_place
  while place < found.count() and found.pointer(place) is none { place += 1 }
  Pointer { place, is_last: place == found.count(), child: found.pointer(place) }
}
