// The pages that all of a store's trees share, and the copying that keeps the trees apart.
//
// Once a store is open, only this module can change its disk, its cache or its counts. A page
// number may come from a forged page, so one whose count doesn't suit the call is reported as
// damaged.

import ../disk { PageDisk, SimulatedDisk }
import ./cache { Cache, CacheSize }
import ./device as devices { Device }
import ./errors { Error }
import ./former_headers
import ./header { Header, header_pages, write_steps }
import ./node { Node, Snapshot, place_count, pointers_to }
import ./space { Page, Space, max_count }

pub type Pool<D: PageDisk> {
  pub readonly device: Device<D>,
  pub readonly cache: Cache,
  pub readonly space: Space,
}
  claim @cache.body_size == @device.body_size
  claim @space.is_in_ledger(0) and @space.is_in_ledger(1)
  claim every page: Page {
    @cache.agrees(@device, page) and if @cache.entry(page) is not none { @space.count(page) > 0 }
  }
  claim every page: Page {
    if @cache.is_unwritten(page) { not @space.is_committed(page) }
  }

  // Only a commit overwrites anything that the last commit uses, and then just the header.
  claim every method except [commit, change] { @spares_commit(old self) }

  // Only `change` alters the bytes of a page that's in use. The law in proved.stet covers that.
  claim every method except [change] { @keeps_pages_in_use(old self) }

pub fn Pool.new(take device: Device<D>, take space: Space, cache_pages: CacheSize) -> Pool<D> {
  proved require space.is_in_ledger(0) and space.is_in_ledger(1)

  Pool { cache: Cache(device.body_size, cache_pages), device, space }
}

pub fn Pool.close(take self) -> D { (take @device).close() }

pub fn cut_power_after(edit pool: Pool<SimulatedDisk>, operations: Size) {
  devices.cut_power_after(edit pool.device, operations)
}

// The trees' pages

// Shows a page to a closure. A function that returned the page would let its caller change it.
pub inline fn Pool.read<D: PageDisk, R: Owned, E>(
  edit self,
  page: Page,
  look: fn(Node) -> R fails E,
) -> R fails Error | E {
  @load(page)
  look(Node(@cache.read(page)))
}

inline fn Pool.load(edit self, page: Page) fails Error {
  claim if fails { fails :damaged(_) | :disk_failed(_) }
  claim identical(@space, old @space)
  claim if succeeds { @cache.entry(page) is not none }
  claim @device.has_failed == (old @device.has_failed or (fails and not fails :damaged(_)))

  if not @cache.touch(page) { @fetch(page) }
}

// A checksum only catches accidents, so a page's layout is checked too.
fn Pool.fetch(edit self, page: Page) fails Error {
  if @space.count(page) == 0 { fail Error.damaged(page) }
  @cache.fetch(edit @device, page)
  if Node.of(@cache.read(page)) is none {
    @cache.forget(page)
    fail Error.damaged(page)
  }
}

pub fn Pool.snapshot(edit self, page: Page) -> Snapshot fails Error {
  claim if fails { fails :damaged(_) | :disk_failed(_) }
  claim identical(@space, old @space)
  claim if succeeds { @space.count(page) > 0 and @contents(page) == result.body }

  @read(page, found => found.snapshot())
}

// Reads a page, and keeps it in memory, or the private copy that takes its place. Any read from the
// disk may find damage, so a change pins all that it needs before it begins.
pub inline fn Pool.pin(edit self, page: Page) fails Error {
  @load(page)
  @cache.pin(page)
}

pub fn Pool.unpin_last(edit self) { @cache.unpin_last() }

pub inline fn Pool.unpin_all(edit self) { @cache.unpin_all() }

// Every change to a tree goes through here, so none can reach a page that's shared or committed.
pub fn Pool.change(edit self, page: Page) -> edit [u8] fails Error {
  if not @space.is_private(page) { fail Error.damaged(page) }
  @load(page)
  @cache.change(page)
}

// Returns a private page that's an empty leaf.
pub fn Pool.allocate(edit self) -> Page fails Error {
  claim if fails { fails :damaged(_) | :disk_failed(_) }

  page = @space.allocate()
  @cache.put(edit @device, page, [])
  page
}

// Trades one reference to a page for a private page with the same contents.
//
// This is where counts are pushed down. Copying a shared page gives each of its children a second
// parent, so their counts go up now, and those further down wait until they're needed.
pub fn Pool.make_private(edit self, page: Page) -> Page fails Error {
  claim if fails { fails :damaged(_) | :disk_failed(_) }
  claim if (old @space).is_private(page) {
    succeeds and result == page and identical(self, old self)
  }

  claim if succeeds and not (old @space).is_private(page) { @is_shadow(result, page, old self) }

  if @space.is_private(page) { return page }

  shadow = if @space.count(page) == 1 { @move_out_of_commit(page) } else { @copy_shared(page) }
  @cache.move_pin(page, shadow)
  shadow
}

// Only the last commit needs the original, and it has that on the disk.
fn Pool.move_out_of_commit(edit self, page: Page) -> Page fails Error {
  proved require @space.count(page) == 1 and @space.is_committed(page)
  claim if fails { fails :damaged(_) | :disk_failed(_) }
  claim if succeeds { @is_shadow(result, page, old self) }

  @load(page)
  shadow = @space.allocate()
  @cache.move(page, shadow)
  @space.drop_reference(page)
  shadow
}

fn Pool.copy_shared(edit self, page: Page) -> Page fails Error {
  proved require @space.count(page) != 1
  claim if fails { fails :damaged(_) | :disk_failed(_) }
  claim if succeeds { @is_shadow(result, page, old self) }

  snapshot = @snapshot(page)
  original = snapshot.node()
  @share_children(original)
  shadow = @space.allocate()
  @cache.put(edit @device, shadow, original.body)
  @space.drop_reference(page)
  shadow
}

fn Pool.share_children(edit self, parent: Node) fails Error {
  claim if fails { fails :damaged(_) | :disk_failed(_) }
  claim identical(@cache, old @cache) and identical(@device, old @device)
  claim every page: Page {
    @space.count(page) >= (old @space).count(page)
      and (@space.count(page) == 0) == ((old @space).count(page) == 0)
      and @space.is_committed(page) == (old @space).is_committed(page)
  }

  claim if succeeds {
    every page: Page {
      @space.count(page)
        == (old @space).count(page) + pointers_to(page, parent.body, 0, place_count(parent.body))
    }
  }

  for place in 0..parent.count() + 1 {
    invariant every page: Page {
      @space.count(page) >= (old @space).count(page)
        and (@space.count(page) == 0) == ((old @space).count(page) == 0)
        and @space.is_committed(page) == (old @space).is_committed(page)
    }

    invariant every page: Page {
      @space.count(page) == (old @space).count(page) + pointers_to(page, parent.body, 0, place)
    }

    if parent.pointer(place) is some(child) { @add_reference(child) }
  }
}

pub fn Pool.add_reference(edit self, page: Page) fails Error {
  if @space.count(page) == 0 or @space.count(page) == max_count { fail Error.damaged(page) }
  @space.add_reference(page)
}

// Gives up one of several references to a page.
pub fn Pool.drop_reference(edit self, page: Page) fails Error {
  if @space.count(page) < 2 { fail Error.damaged(page) }
  @space.drop_reference(page)
}

// Frees a page whose one reference is going. Its own pointers have to be gone or moved by now.
pub fn Pool.free(edit self, page: Page) fails Error {
  if @space.count(page) != 1 { fail Error.damaged(page) }
  @space.drop_reference(page)
  @cache.forget(page)
}

// Gives up the one reference to a damaged page. Its pointers can't be trusted, so they stay
// counted.
pub fn Pool.keep_back(edit self, page: Page) {
  require @space.count(page) == 1

  @space.keep_back(page)
  @cache.forget(page)
}

// Trials, which change a new clone of a tree and may then be undone

pub fn Pool.start_trial(edit self) { @space.start_trial() }

pub fn Pool.keep_trial(edit self) { _ = @space.end_trial() }

// Takes back the references that the trial added, which frees its new pages. It reads nothing, so
// it works wherever a change stopped, and whichever pages are damaged.
pub fn Pool.undo_trial(edit self) fails Error {
  claim identical(@device, old @device)
  claim if succeeds {
    every page: Page { @space.count(page) == (old @space).count_before_trial(page) }
  }

  noted = @space.end_trial()
  for page, count in noted {
    invariant identical(@device, old @device) and @spares_commit(old self)
    invariant @keeps_pages_in_use(old self)
    invariant every other: Page {
      @space.count(other) <= (old @space).count(other)
        and (_rest.has(other) or @space.count(other) == (old @space).count_before_trial(other))
    }

    @lower_count(page, count)
  }
}

fn Pool.lower_count(edit self, page: Page, count: u32) fails Error {
  claim identical(@device, old @device)
  claim if succeeds { @space.count(page) == count }
  claim @space.count(page) <= (old @space).count(page)
  claim every other: Page {
    other == page or @space.count(other) == (old @space).count(other)
  }

  // A clone gives up only the references that it added, unless a page was forged.
  if @space.count(page) < count { fail Error.damaged(page) }
  while @space.count(page) > count {
    invariant identical(@device, old @device) and @spares_commit(old self)
    invariant @keeps_pages_in_use(old self)
    invariant count <= @space.count(page) <= (old @space).count(page)
    invariant every other: Page {
      other == page or @space.count(other) == (old @space).count(other)
    }

    if @space.count(page) == 1 { @free(page) } else { @drop_reference(page) }
  }
}

// The store's own records, which are written once and so aren't cached

// Writes a new page for the next commit's ledger.
pub fn Pool.add_to_ledger(edit self, body: [u8]) -> Page fails Error {
  page = @space.allocate_for_ledger()
  @device.write(page, body)
  page
}

pub fn Pool.retire_from_ledger(edit self, page: Page) {
  require page >= header_pages.size

  @space.retire_from_ledger(page)
}

// A header of another page size can only have lasted in pages that this store has never written.
// The store's own header hides them all meanwhile, so they can wait for the commit's sync.
pub fn Pool.erase_former_headers(edit self) fails Error {
  claim @only_saved_records(old self)

  former_headers.erase_all(
    edit @device,
    @space.capacity,
    page => @space.is_free(page),
    syncs_each: false,
  )
}

// Makes all that has changed durable, and only then the header that points to it.
pub fn Pool.commit(edit self, next: Header) fails Error {
  claim @is_commit_from(old self, succeeds)
  claim if succeeds and (old self).is_all_written() { @device.log.size == old @device.log.size + 5 }
  claim if succeeds {
    every block: Size { not @space.changed_blocks.has(block) }
  }

  @cache.flush(edit @device)
  @device.sync()
  next.write(edit @device)
  @space.finish_commit()
}

// The terms of the claims above.

pub spec fn Pool.contents(self, page: Page) -> List<u8>? { @cache.contents(@device, page) }

// A page has the bytes that it had, unless the disk has given back others than it was given.
pub spec fn Pool.keeps(self, before: Pool<D>, page: Page) -> Bool {
  if @device.is_faithful {
    before.device.is_faithful and if before.contents(page) is some(body) { @contents(page) == body }
  }
}

pub spec fn Pool.keeps_pages_in_use(self, before: Pool<D>) -> Bool {
  every page: Page {
    if before.space.count(page) > 0 and @space.count(page) > 0 { @keeps(before, page) }
  }
}

// The shadow was free, and is now a private copy of the original, which has one reference fewer. If
// that was shared, each of its pointers has given a child one more. No other count has changed.
spec fn Pool.is_shadow(self, shadow: Page, original: Page, before: Pool<D>) -> Bool {
  body = @contents(shadow) else return false
  before.space.count(shadow) == 0
    and not before.space.is_committed(shadow)
    and @space.is_private(shadow)
    and @contents(original) == body
    and @keeps(before, original)
    and every page: Page {
      gained = if before.space.count(original) > 1 {
        pointers_to(page, body, 0, place_count(body))
      } else {
        0
      }

      @space.count(page)
        == before.space.count(page) + gained + Int(page == shadow) - Int(page == original)
    }
}

// A commit begins by writing pages that the last one doesn't use. Once no change is left unwritten,
// it syncs, and then writes and syncs each copy of the header. One that fails stops where it is.
pub spec fn Pool.is_commit_from(self, before: Pool<D>, is_finished: Bool) -> Bool {
  (log, start) = (@device.log, before.device.log.size)
  before.device.log.is_prefix_of(log)
    and (every at in start..log.size {
      if every earlier in start..at { log[earlier] is :write(_) } {
        match log[at] {
          :write(page) => not before.space.is_committed(page)
          :sync => @is_all_written() and log[at + 1..].is_prefix_of(write_steps())
        }
      }
    })
    and if is_finished {
      log.size >= start + 5 and log[log.size - 5..] == [:sync] + write_steps() and @is_all_written()
    }
}

pub spec fn Pool.is_all_written(self) -> Bool {
  every page: Page { not @cache.is_unwritten(page) }
}

// All that was protected still is, and the disk has only had writes to other pages.
pub spec fn Pool.spares_commit(self, before: Pool<D>) -> Bool {
  (every page: Page {
    if before.space.is_committed(page) { @space.is_committed(page) }
  })
    and before.device.log.is_prefix_of(@device.log)
    and every at in before.device.log.size..@device.log.size {
      @device.log[at] is :write(page) and not before.space.is_committed(page)
    }
}

// Nothing has happened but writes to pages that were free.
pub spec fn Pool.only_saved_records(self, before: Pool<D>) -> Bool {
  @spares_commit(before)
    and @keeps_pages_in_use(before)
    and identical(@cache, before.cache)
    and every page: Page { @space.count(page) == before.space.count(page) }
}
