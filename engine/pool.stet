// The pages that all of a store's trees share, and the copying that keeps the trees apart.
//
// Once a store is open, only this module can change its disk, its cache or its counts. A page
// number may come from a forged page, so one whose count doesn't suit the call is reported as
// damaged.

import ../disk { PageDisk, SimulatedDisk }
import ./cache { Cache, CacheSize }
import ./device { Device }
import ./errors { Error }
import ./header { Header }
import ./node { Node, Snapshot }
import ./space { Page, Space }

pub type Pool<D: PageDisk> {
  pub readonly device: Device<D>,
  pub readonly cache: Cache,
  pub readonly space: Space,
}

pub fn Pool.new(take device: Device<D>, take space: Space, cache_pages: CacheSize) -> Pool<D> {
  Pool { cache: Cache(device.body_size, cache_pages), device, space }
}

pub fn Pool.close(take self) -> D { take @device.disk }

pub fn cut_power_after(edit pool: Pool<SimulatedDisk>, operations: Size) {
  pool.device.disk.cut_power_after(operations)
}

// The trees' pages

// Shows a page to a closure. A function that returned the page would let its caller change it.
pub inline fn Pool.read<D: PageDisk, R: Owned, E>(
  edit self,
  page: Page,
  look: fn(Node) -> R fails E,
) -> R fails Error | E {
  @load(page)
  look(Node(@cache.read(page)))
}

inline fn Pool.load(edit self, page: Page) fails Error {
  if not @cache.touch(page) { @fetch(page) }
}

// A checksum only catches accidents, so a page's layout is checked too.
fn Pool.fetch(edit self, page: Page) fails Error {
  if @space.count(page) == 0 { fail Error.damaged(page) }
  @cache.fetch(edit @device, page)
  if Node.of(@cache.read(page)) is none {
    @cache.forget(page)
    fail Error.damaged(page)
  }
}

pub fn Pool.snapshot(edit self, page: Page) -> Snapshot fails Error {
  @read(page, found => found.snapshot())
}

// Every change to a tree goes through here, so none can reach a page that's shared or committed.
pub fn Pool.change(edit self, page: Page) -> edit [u8] fails Error {
  if not @space.is_private(page) { fail Error.damaged(page) }
  @load(page)
  @cache.change(page)
}

// Returns a private page that's an empty leaf.
pub fn Pool.allocate(edit self) -> Page fails Error {
  page = @space.allocate()
  @cache.put(edit @device, page, [])
  page
}

// Trades one reference to a page for a private page with the same contents.
//
// This is where counts are pushed down. Copying a shared page gives each of its children a second
// parent, so their counts go up now, and those further down wait until they're needed.
pub fn Pool.make_private(edit self, page: Page) -> Page fails Error {
  if @space.is_private(page) { return page }

  if @space.count(page) == 1 { @move_out_of_commit(page) } else { @copy_shared(page) }
}

// Only the last commit needs the original, and it has that on the disk.
fn Pool.move_out_of_commit(edit self, page: Page) -> Page fails Error {
  @load(page)
  shadow = @space.allocate()
  @cache.move(page, shadow)
  @space.drop_reference(page)
  shadow
}

fn Pool.copy_shared(edit self, page: Page) -> Page fails Error {
  snapshot = @snapshot(page)
  original = snapshot.node()
  for place in 0..=original.count() {
    if original.pointer(place) is some(child) { @add_reference(child) }
  }

  shadow = @space.allocate()
  @cache.put(edit @device, shadow, original.body)
  @space.drop_reference(page)
  shadow
}

pub fn Pool.add_reference(edit self, page: Page) fails Error {
  if @space.count(page) == 0 or @space.count(page) == u32.max_value() { fail Error.damaged(page) }
  @space.add_reference(page)
}

// Gives up one of several references to a page.
pub fn Pool.drop_reference(edit self, page: Page) fails Error {
  if @space.count(page) < 2 { fail Error.damaged(page) }
  @space.drop_reference(page)
}

// Frees a page whose one reference is going. Its own pointers have to be gone or moved by now.
pub fn Pool.free(edit self, page: Page) fails Error {
  if @space.count(page) != 1 { fail Error.damaged(page) }
  @space.drop_reference(page)
  @cache.forget(page)
}

// The store's own records, which are written once and so aren't cached

// Writes a new page for the next commit's ledger.
pub fn Pool.add_to_ledger(edit self, body: [u8]) -> Page fails Error {
  page = @space.allocate_for_ledger()
  @device.write(page, body)
  page
}

pub fn Pool.retire_from_ledger(edit self, page: Page) { @space.retire_from_ledger(page) }

// Makes all that has changed durable, and only then the header that points to it.
pub fn Pool.commit(edit self, next: Header) fails Error {
  @cache.flush(edit @device)
  @device.sync()
  next.write(edit @device)
  @space.finish_commit()
}
