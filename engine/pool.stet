// The pages that all of a store's trees share, and the copying that keeps the trees apart.

import ../disk { PageDisk }
import ./cache { Cache }
import ./errors { Error }
import ./node
import ./space { Page, Space }

pub type Pool<D: PageDisk> { pub cache: Cache<D>, pub space: Space }

pub inline fn Pool.read(edit self, page: Page) -> edit [u8] fails Error { @cache.read(page) }

// Every change to a tree goes through here, so none can reach a page that's shared or committed.
pub fn Pool.change(edit self, page: Page) -> edit [u8] fails Error {
  require @space.is_private(page)

  @cache.change(page)
}

// Returns a private page that's an empty leaf.
pub fn Pool.allocate(edit self) -> Page fails Error {
  page = @space.allocate()
  _ = @cache.blank(page)
  page
}

// Trades one reference to a page for a private page with the same contents.
//
// This is where counts are pushed down. Copying a shared page gives each of its children a second
// parent, so their counts go up now, and those further down wait until they're needed.
pub fn Pool.make_private(edit self, page: Page) -> Page fails Error {
  if @space.is_private(page) { return page }

  shadow = @space.allocate()
  if @space.count(page) == 1 {
    // Only the last commit needs the original, and it has that on the disk.
    @cache.move(page, shadow)
  } else {
    body = copy @cache.read(page)
    @cache.blank(shadow).copy_from(body)
    for place in 0..=node.count(body) {
      if node.pointer(body, place) is some(child) { @space.add_reference(child) }
    }
  }

  @space.drop_reference(page)
  shadow
}

// Frees a page whose one reference is going. Its own pointers have to be gone or moved by now.
pub fn Pool.free(edit self, page: Page) {
  require @space.count(page) == 1

  @space.drop_reference(page)
  @cache.forget(page)
}
