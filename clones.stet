// Tables that can be cloned in constant time, whatever their size.
//
// A table is a sorted map from bytes to bytes. A clone starts out sharing all of its source's
// pages, and each of the two copies a page only when it writes to it.

pub module

import ./disk { PageDisk }
import ./engine/budget
import ./engine/cache
import ./engine/device { Device, Operation }
import ./engine/diff
import ./engine/errors
import ./engine/ledger { Ledger }
import ./engine/merge
import ./engine/pool { Pool }
import ./engine/release
import ./engine/report
import ./engine/roots { Roots, Slot }
import ./engine/startup { Loaded }
import ./engine/tree { Path, Tree }
import ./engine/values
import ./engine/visits { Visits }

pub type Error = errors.Error
pub type Difference = diff.Difference
pub type OnConflict = merge.OnConflict
pub type Conflicts = merge.Conflicts
pub type Merged = merge.Merged
pub type Holding = report.Holding
pub type Report = report.Report
pub type SimulatedDisk = disk.SimulatedDisk
pub type CacheSize = cache.CacheSize

pub const max_name_size = roots.max_name_size
pub const default_cache_pages = 16_384

// How open and format fail. They can neither copy a disk nor make one, so this is the one that they
// were given. After :disk_failed, it may need a restart.
pub data OpenError<D: PageDisk> { error: Error, disk: D }

OpenError<D: PageDisk> is Shown {
  fn text(self) -> Text { "{@error}" }
}

// The pool's other methods are proved to spare the last commit, so no other call can harm it.
claim never uses Pool.commit except [Store.commit]

// All the tables on one disk. Changes can be read at once, but only a commit makes them durable.
//
// A call that's refused, or that fails for a damaged page, changes nothing. But once the disk has
// failed, or a change has run into a forged page partway, later calls fail with :must_reopen.
pub unique type Store<D: PageDisk> {
  pool: Pool<D>,
  roots: Roots,
  ledger: Ledger,
  is_mid_change: Bool = false,
}

// Makes an empty store, in place of whatever was on the disk. If that was a store, a power failure
// leaves either all of it or the empty one, or perhaps neither if it had another page size.
pub fn Store.format(take device: D, cache_pages: CacheSize = default_cache_pages) -> Store<D>
    fails OpenError<D> {
  Store.start(Device(device), cache_pages, startup.format)
}

// Opens the store as of its last commit. This is all the recovery that a power failure needs. It
// also repairs a damaged page of the store's own records.
pub fn Store.open(take device: D, cache_pages: CacheSize = default_cache_pages) -> Store<D>
    fails OpenError<D> {
  Store.start(Device(device), cache_pages, startup.open)
}

fn Store.start(
  take device: Device<D>,
  cache_pages: CacheSize,
  load: fn(edit Device<D>) -> Loaded fails Error,
) -> Store<D> fails OpenError<D> {
  loaded = load(edit device) catch error { fail OpenError { error, disk: device.close() } }
  Store {
    pool: Pool(device, take loaded.space, cache_pages),
    roots: take loaded.roots,
    ledger: take loaded.ledger,
  }
}

// Makes all the changes to all the tables durable, as one. There is always room for it. If the disk
// fails, opening the store again shows either all of them or none.
pub fn Store.commit(edit self) fails Error {
  // It keeps the order that recovery relies on, even if it fails, and changes no page or count.
  claim @pool.is_commit_from(old @pool, succeeds)
  claim @pool.keeps_pages_in_use(old @pool)
  claim every page: u32 { @pool.space.count(page) == (old @pool.space).count(page) }
  claim if succeeds { @is_saved() }
  claim if succeeds and (old @ledger).is_nearly_saved(old @pool, old @roots) {
    @log().size == (old self).log().size + 11
  }

  @check_whole()
  @is_mid_change = true
  @ledger.commit(edit @pool, edit @roots)
  @is_mid_change = false
}

// Gives the disk back, and drops whatever wasn't committed.
pub fn Store.close(take self) -> D { (take @pool).close() }

pub fn Store.disk(self) -> read D { @pool.device.disk }

// Lets this many more reads, writes and syncs succeed. To recover, close the store, restart the
// disk and open it again.
pub fn cut_power_after(edit store: Store<SimulatedDisk>, operations: Size) {
  pool.cut_power_after(edit store.pool, operations)
}

// Tables

// Returns the tables' names, sorted.
pub fn Store.tables(self) -> List<Text> fails Error {
  @check_whole()
  @roots.names()
}

pub fn Store.create(edit self, name: Str) fails Error {
  @check_new_table(name, new_pages: 1)
  @is_mid_change = true
  @roots.add(name, Tree(edit @pool))
  @is_mid_change = false
}

// Makes a new table that has what the source has now. It reads and copies no pages.
pub fn Store.clone(edit self, source: Str, name: Str) fails Error {
  // It leaves the disk and the cache alone, and changes one count.
  claim identical(@pool.device, old @pool.device) and identical(@pool.cache, old @pool.cache)
  claim if succeeds {
    (old @roots).find(source) is some(slot)
      and @roots.find(name) is some(new_slot)
      and @roots.tree(new_slot) == (old @roots).tree(slot)
  }

  claim if succeeds {
    (old @roots).find(source) is some(slot) and every page: u32 {
      is_root = page == (old @roots).tree(slot).root
      @pool.space.count(page) == (old @pool.space).count(page) + Int(is_root)
    }
  }

  claim if succeeds and (old self).is_saved() { @ledger.is_nearly_saved(@pool, @roots) }

  original = @roots.tree(@slot(source))
  @check_new_table(name, new_pages: 0)
  @roots.add(name, original.clone(edit @pool))
}

// Removes a table at once, which frees its name. Its pages are left for reclaim.
pub fn Store.delete(edit self, name: Str) fails Error { @roots.delete(@slot(name)) }

// Works on freeing the pages of deleted tables, and returns true when there's nothing left to do.
//
// A step reads at most one page, frees at most one, and needs no room on the disk. Any other call
// can come between two of these. A commit saves the progress, so a restart carries on from there.
//
// A damaged page is kept back and never used again, and the pages below it stay in use.
pub fn Store.reclaim(edit self, max_steps: Size) -> ignorable Bool fails Error {
  // Nothing that's on the disk can stop it, and nor can a lack of room.
  claim if fails { @pool.device.has_failed or old @is_mid_change }

  @check_whole()
  for _ in 0..max_steps {
    if not @roots.has_deleted() { break }
    @roots.release_step(edit @pool)
  }

  not @roots.has_deleted()
}

// Entries

// The longest key that fits in this disk's pages. A value can have any size.
pub fn Store.max_key_size(self) -> Int { values.max_key_size(@pool.device.body_size) }

// Returns the number of entries in a table.
pub fn Store.size(self, name: Str) -> Size fails Error { @roots.tree(@slot(name)).size }

pub fn Store.get(edit self, name: Str, key: [u8]) -> List<u8>? fails Error {
  @roots.tree(@slot(name)).find(edit @pool, key).value(edit @pool)
}

// Calls visit with each key and value, in order from the first key that isn't below `first`, until
// it returns false.
pub fn Store.scan<D: PageDisk, E>(
  edit self,
  name: Str,
  first: [u8],
  visit: fn([u8], [u8]) -> Bool fails E,
) fails Error | E {
  var path = @roots.tree(@slot(name)).find(edit @pool, first)
  path.scan(edit @pool, visit)
}

// Adds an entry, or replaces its value.
pub fn Store.put(edit self, name: Str, key: [u8], value: [u8]) fails Error {
  claim if fails :no_such_table(_) | :key_too_long(_) | :disk_full { @is_untouched(old self) }
  claim @roots.differs_only_in(old @roots, name)

  slot = @slot(name)
  @check_key(key)
  var path = @roots.tree(slot).find(edit @pool, key)
  overflow_pages = values.overflow_pages(@pool.device.body_size, key, value)
  @change_entry(slot, edit path, :put(key, value), extra_room: overflow_pages + @removal_reserve())
}

// Gives the target key the source key's value, as a put would, and returns true. If the source key
// is missing, it changes nothing and returns false. The two tables may be the same.
//
// A large value is shared, and isn't read.
pub fn Store.copy_entry(
  edit self,
  source: Str,
  source_key: [u8],
  target: Str,
  target_key: [u8],
) -> ignorable Bool fails Error {
  // One that's refused, or that has nothing to do, changes no root or count and takes no page.
  spec is_onto_itself = source == target and source_key == target_key
  spec is_refused = fails :no_such_table(_) | :key_too_long(_) | :disk_full
  claim if is_refused or is_onto_itself or (succeeds and not result) { @is_untouched(old self) }
  claim if is_onto_itself { never fails :disk_full }
  claim if target_key.size > @max_key_size() { fails }

  // It adds no table, and gives no table but the target another root.
  claim @roots.differs_only_in(old @roots, target)

  (source_slot, slot) = (@slot(source), @slot(target))
  @check_key(target_key)
  original =
    @roots.tree(source_slot).find(edit @pool, source_key).cell(edit @pool) else return false
  if source_slot == slot and source_key == target_key { return true }

  // The two keys may differ in size, so the value may be large beside just one of them.
  (cell, chain) = values.shared_cell(@pool.device.body_size, original, target_key) else {
    var seen = Visits()
    @put(target, target_key, values.stored_in(original).load(edit @pool, edit seen))
    return true
  }

  var path = @roots.tree(slot).find(edit @pool, target_key)
  @change_entry(slot, edit path, :share(cell, chain), extra_room: @removal_reserve())
  true
}

// Removes an entry, and returns whether there was one. If that would leave its page nearly empty,
// it needs a neighboring page too, and fails if that's damaged.
pub fn Store.remove(edit self, name: Str, key: [u8]) -> ignorable Bool fails Error {
  slot = @slot(name)
  var path = @roots.tree(slot).find(edit @pool, key)
  if not path.is_found { return false }
  @change_entry(slot, edit path, :remove, extra_room: 0)
  true
}

type EntryChange =
  | put([u8], [u8])       // With the key and the value.
  | share(List<u8>, u32)  // With a cell, and the first page of the large value that it points to.
  | remove

// Changes the entry that a path was found for, if there's room for the path's new pages and
// `extra_room` more.
//
// A tree that's half changed can't be put back, so whatever may refuse the change or find damage
// has to come before is_mid_change is set.
inline fn Store.change_entry(
  edit self,
  slot: Slot,
  edit path: Path,
  take change: EntryChange,
  extra_room: Int,
) fails Error {
  @check_room(path.max_new_pages() + extra_room)
  if change is :remove { path.pin_for_removal(edit @pool) } else { path.pin(edit @pool) }
  if change is :share(_, chain) { @pool.add_reference(chain) }

  @is_mid_change = true
  var changed = @roots.tree(slot)
  match take change {
    :put(key, value) => changed.put(edit @pool, edit path, key, value)
    :share(cell, _) => changed.put_cell(edit @pool, edit path, cell)
    :remove => changed.remove(edit @pool, edit path)
  }

  @roots.set_tree(slot, changed)
  @pool.unpin_all()
  @is_mid_change = false
}

// Comparing and merging tables

// Calls visit with each key on which two tables differ, in order from the first key that isn't
// below `first`, until it returns false. It reads no leaf or branch that the two share.
pub fn Store.diff<D: PageDisk, E>(
  edit self,
  old_name: Str,
  new_name: Str,
  first: [u8],
  visit: fn([u8], Difference) -> Bool fails E,
) fails Error | E {
  claim identical(@roots, old @roots) and identical(@pool.space, old @pool.space)

  (old_tree, new_tree) = (@roots.tree(@slot(old_name)), @roots.tree(@slot(new_name)))
  diff.list(edit @pool, old_tree, new_tree, first, visit)
}

// Makes each change that leads from the base to the source in the target too. A key that the target
// has changed in another way is a conflict. Any of the three may be the same table.
//
// A large value of the base or the target that it finds damaged counts as different from every
// value that isn't shared with it.
//
// If it fails for conflicts, a full disk or a damaged page, it has changed nothing.
pub fn Store.merge(
  edit self,
  base: Str,
  source: Str,
  target: Str,
  on_conflict: OnConflict = :refuse,
) -> ignorable Merged fails Error | Conflicts {
  // If it fails and the store can still be used, no table's root or page's count has changed.
  claim if fails and not @is_mid_change {
    identical(@roots, old @roots)
      and every page: u32 { @pool.space.count(page) == (old @pool.space).count(page) }
  }

  // One that's refused, or that changes no entry, takes no page and leaves the store usable.
  claim if fails Conflicts or (succeeds and result.added + result.changed + result.removed == 0) {
    identical(@roots, old @roots) and identical(@pool.space, old @pool.space) and not @is_mid_change
  }

  // It adds no table, and gives no table but the target another root.
  claim @roots.differs_only_in(old @roots, target)

  (base_tree, source_tree) = (@roots.tree(@slot(base)), @roots.tree(@slot(source)))
  slot = @slot(target)
  original = @roots.tree(slot)
  planned = merge.plan(edit @pool, base_tree, source_tree, original, on_conflict)
  if planned.changes.is_empty() { return planned.outcome }
  only_removes = planned.outcome.removed == planned.changes.size
  room = @room() - if only_removes { 0 } else { @removal_reserve() }

  @is_mid_change = true
  @pool.start_trial()
  changed = merge.changed_clone(edit @pool, original, planned.changes, room) catch error {
    @pool.undo_trial()
    @is_mid_change = false
    fail error
  }

  @pool.keep_trial()
  @roots.set_tree(slot, changed)
  release.release_now(edit @pool, original.root, is_value: false)
  @is_mid_change = false
  planned.outcome
}

// Who holds which pages

// Returns the pages that no other table can reach, in ascending order. It reads just those.
pub fn Store.own_pages(edit self, name: Str) -> List<u32> fails Error {
  var seen = Visits()
  report.own_pages(edit @pool, edit seen, @roots.tree(@slot(name)).root, is_deleted: false)
}

pub fn Store.report(edit self) -> Report fails Error {
  var seen = Visits()
  holdings = @tables().map(name => {
    root = @roots.tree(@slot(name)).root
    Holding { name, own_pages: report.own_pages(edit @pool, edit seen, root, is_deleted: false) }
  })

  deleted = @roots.deleted_roots().map(root => {
    own_pages = if root.status is :releasing {
      report.pages_left(edit @pool, edit seen, @roots.release)
    } else {
      report.own_pages(edit @pool, edit seen, root.tree.root, is_deleted: true)
    }

    Holding { name: root.name, own_pages }
  })

  listed_pages =
    holdings.sum(each => each.own_pages.size) + deleted.sum(each => each.own_pages.size)
  Report {
    shared_pages: @pool.space.held_pages - listed_pages,
    damaged_pages: @pool.space.kept_back_pages,
    ledger_pages: @ledger.page_count(),
    free_pages: @pool.space.available() + @pool.space.retired_pages(),
    tables: holdings,
    deleted,
  }
}

// Checks

fn Store.check_whole(self) fails Error {
  if @is_mid_change or @pool.device.has_failed { fail :must_reopen }
}

fn Store.slot(self, name: Str) -> Slot fails Error {
  @check_whole()
  @roots.find(name) else fail :no_such_table(name)
}

fn Store.check_key(self, key: [u8]) fails Error {
  if key.size > @max_key_size() { fail :key_too_long(@max_key_size()) }
}

fn Store.check_new_table(self, name: Str, new_pages: Int) fails Error {
  @check_whole()
  if name.size > max_name_size { fail :name_too_long(max_name_size) }
  if @roots.find(name) is not none { fail :name_taken(name) }
  if @roots.block_count(1) > budget.max_blocks(@pool.device.body_size) { fail :too_many_tables }
  @check_room(new_pages + @removal_reserve(), new_tables: 1)
}

fn Store.check_room(self, pages: Int, new_tables: Size = 0) fails Error {
  if pages > @room(new_tables) { fail :disk_full }
}

// What's left for the trees, once a commit's needs are set aside.
fn Store.room(self, new_tables: Size = 0) -> Int {
  @ledger.room(@pool.space, @pool.device.body_size, @roots.block_count(new_tables))
}

// Even a removal needs new pages, so additions leave enough for one.
fn Store.removal_reserve(self) -> Int { tree.max_new_pages_on_disk(@pool.space.capacity) }

// The terms of the claims above, and of those in proved.stet.

internal spec fn Store.is_saved(self) -> Bool { @ledger.is_saved(@pool, @roots) }

// No root or count has changed, no page has been taken, and no change was left partway.
spec fn Store.is_untouched(self, before: Store<D>) -> Bool {
  identical(@roots, before.roots)
    and identical(@pool.space, before.pool.space)
    and @is_mid_change == before.is_mid_change
}

// The writes and syncs that the store has asked of its disk.
internal spec fn Store.log(self) -> [Operation] { @pool.device.log }
