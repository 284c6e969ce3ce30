// Saves the reference counts and the list of roots together, and loads them again.
//
// A commit writes only to pages that the last one doesn't use, and then replaces the header. So a
// power failure leaves one whole commit or the other, and the counts always match the roots.

import bitset { BitSet }
import ../disk { PageDisk }
import ./budget { max_page_count, parity_reserve, records_reserve }
import ./counts { counts_per_block, read_counts, write_counts }
import ./device { Device }
import ./errors { Error }
import ./former_headers
import ./header { Header, header_pages, parity_list, max_directories }
import ./parity { Group, Groups, ParityPages, Repair, group_count }
import ./pool { Pool }
import ./roots { Roots }
import ./shelf { Shelf, blocks_per_directory, pages_for, written }
import ./space { BlockSize, Page, Space }
import ./visits { Visits }

pub type Ledger {
  count_shelf: Shelf,
  root_shelf: Shelf,
  groups: Groups,
  parity_pages: ParityPages?,  // Header.parity says when there are none.

  // The versions that saved no parity didn't erase these either, so the next commit has to.
  may_have_former_headers: Bool,
}

// What the last commit recorded.
pub data Loaded { space: Space, roots: Roots, ledger: Ledger }

// Commits an empty store.
pub fn format<D: PageDisk>(edit device: Device<D>) -> Loaded fails Error {
  claim if succeeds {
    result.space.is_in_ledger(0) and result.space.is_in_ledger(1)
  }

  page_count = device.disk.page_count()
  limit = max_page_count(device.body_size)
  if page_count > limit { fail Error.disk_too_large(limit) }

  // This leaves out parity_reserve, since an empty store can commit without parity. A disk that has
  // no room for that refuses every table, and so never has anything to protect.
  if page_count < records_reserve(page_count, 0, device.body_size) { fail Error.disk_full }

  // An old store may have just one good copy of its header, which a power failure could now tear.
  var has_store = true
  _ = Header.recover(edit device) catch :not_a_store { has_store = false }

  // That header is replaced as a commit would replace it. Any other has to be erased.
  first_page = if has_store { header_pages.size } else { 0 }
  former_headers.erase_all(edit device, page_count, page => page >= first_page, syncs_each: true)

  Header { page_count }.write(edit device)
  var empty = load(edit device)
  empty.ledger.may_have_former_headers = false
  empty
}

pub fn load<D: PageDisk>(edit device: Device<D>) -> Loaded fails Error {
  claim if succeeds {
    result.space.is_in_ledger(0) and result.space.is_in_ledger(1)
  }

  // Whatever the records say, the memory for the pages' counts is in proportion to their own size.
  claim if succeeds {
    result.space.tracked_pages() <= result.ledger.page_count() * (result.space.block_size + 2)
  }

  saved = Header.recover(edit device)
  if device.disk.page_count() < saved.page_count { fail Error.damaged(device.disk.page_count()) }
  is_possible = header_pages.size <= saved.page_count <= max_page_count(device.body_size)
  if not is_possible or not saved.fits(device.body_size) { fail Error.damaged(0) }

  var seen = Visits(), repairs = List<Repair>()
  ledger = Ledger.read(edit device, saved, edit seen, edit repairs)

  block_size = counts_per_block(device.body_size)
  var count_blocks = List<(Size, List<u8>)>(), list = Roots(device.body_size, saved.release)
  for (block, page) in ledger.count_shelf.written_blocks() {
    if block * block_size >= saved.page_count { fail Error.damaged(page) }
    count_blocks.push((block, copy ledger.groups.blocks.body(page)))
  }

  for (block, page) in ledger.root_shelf.written_blocks() {
    list.read_block(block, page, ledger.groups.blocks.body(page))
  }

  pages = saved_space(saved.page_count, block_size, count_blocks, seen.pages.keys(), ledger)
  least_room = if saved.parity() is none { -parity_reserve } else { 0 }
  if not list.agrees_with_release()
      or ledger.room(pages, device.body_size, list.block_count(0)) < least_room {
    fail Error.damaged(0)
  }

  // These pages are no use as they are, so a power failure that tears one loses nothing.
  for repair in repairs {
    device.write(repair.page, repair.body)
    device.sync()
  }

  Loaded { space: pages, roots: list, ledger }
}

// Reads the pages that a header leads to, and adds them to `seen`, with the header's own.
fn Ledger.read<D: PageDisk>(
  edit device: Device<D>,
  saved: Header,
  edit seen: Visits,
  edit repairs: List<Repair>,
) -> Ledger fails Error {
  claim if succeeds { seen.pages.has(0) and seen.pages.has(1) }

  seen.add(0)
  seen.add(1)
  directories = Group.load(
    edit device,
    written(saved.count_directories + saved.root_directories),
    saved.parity()?.directories,
    saved.page_count,
    edit seen,
    edit repairs,
  )

  count_shelf = Shelf.of(saved.count_directories, directories, device.body_size)
  root_shelf = Shelf.of(saved.root_directories, directories, device.body_size)
  blocks = Group.load(
    edit device,
    written(count_shelf.blocks + root_shelf.blocks),
    saved.parity()?.blocks,
    saved.page_count,
    edit seen,
    edit repairs,
  )

  Ledger {
    count_shelf,
    root_shelf,
    groups: Groups { directories, blocks },
    parity_pages: saved.parity(),
    may_have_former_headers: saved.parity() is none,
  }
}

fn saved_space(
  capacity: u32,
  block_size: BlockSize,
  take count_blocks: List<(Size, List<u8>)>,
  own_pages: [Page],
  ledger: Ledger,
) -> Space fails Error {
  proved require capacity >= 2 and own_pages.has(0) and own_pages.has(1)
  claim if succeeds {
    result.is_in_ledger(0)
      and result.is_in_ledger(1)
      and result.block_size == block_size
      and result.tracked_pages() <= ledger.page_count() * (block_size + 2)
  }

  last_own_page = own_pages.max() else panic("the headers are among them")
  counted_pages = if count_blocks.last() is some((last, _)) { (last + 1) * block_size } else { 0 }
  used_pages = min(max(Int(last_own_page) + 1, counted_pages), capacity)

  // A store goes further up its disk only when no lower page is free. So each page that it has used
  // is in a saved block of counts, or was one of the ledger's two copies during some commit.
  if used_pages > ledger.page_count() * (block_size + 2) { fail Error.damaged(0) }

  var counts = List<u32>()
  for (block, body) in take count_blocks { read_counts(edit counts, block, body) }
  counts.grow_to(used_pages, 0)
  counts.truncate(used_pages)
  Space(capacity, block_size, counts, BitSet.of(own_pages.map(page => Size(page))))
}

pub fn Ledger.commit<D: PageDisk>(edit self, edit pool: Pool<D>, edit list: Roots) fails Error {
  claim pool.is_commit_from(old pool, succeeds)
  claim pool.keeps_pages_in_use(old pool)
  claim every page: u32 { pool.space.count(page) == (old pool.space).count(page) }
  claim if succeeds { @is_saved(pool, list) }
  claim if succeeds and (old self).is_nearly_saved(old pool, old list) {
    pool.device.log.size == old pool.device.log.size + 11
  }

  has_changed = not (pool.space.changed_blocks.is_empty() and list.changed_blocks.is_empty())
  has_room = @room(pool.space, pool.device.body_size, list.block_count(0)) >= 0
  if replace(edit @may_have_former_headers, false) { pool.erase_former_headers() }

  @count_shelf.save(edit pool, edit @groups, in_order(pool.space.changed_blocks), write_counts)
  @root_shelf.save(
    edit pool,
    edit @groups,
    in_order(list.changed_blocks),
    (_, block, edit body) => { list.write_block(block, edit body) },
  )

  if has_changed or @parity_pages is none { @save_parity(edit pool, has_room) }

  next = Header {
    page_count: pool.space.capacity,
    count_directories: @count_shelf.directories,
    root_directories: @root_shelf.directories,
    release: list.release,
    parity_pages: parity_list(@parity_pages),
  }

  pool.commit(next)
  list.finish_commit()
}

fn Ledger.save_parity<D: PageDisk>(edit self, edit pool: Pool<D>, has_room: Bool) fails Error {
  claim pool.only_saved_records(old pool)
  claim if succeeds and has_room { pool.device.log.size == old pool.device.log.size + 2 }

  if @parity_pages.take() is some(stale) {
    pool.retire_from_ledger(stale.blocks)
    pool.retire_from_ledger(stale.directories)
  }

  if not has_room { return }
  @parity_pages = ParityPages {
    directories: pool.add_to_ledger(@groups.directories.parity),
    blocks: pool.add_to_ledger(@groups.blocks.parity),
  }
}

fn in_order(blocks: BitSet) -> List<Size> {
  claim if has_just_one(blocks) { result.size == 1 }

  blocks.list()
}

pub fn Ledger.page_count(self) -> Int {
  parity_count = if @parity_pages is none { 0 } else { group_count }
  header_pages.size + @count_shelf.page_count + @root_shelf.page_count + parity_count
}

// The number of pages that trees can take, while leaving enough for any commit. It's below zero
// only if the disk is tiny or an earlier version filled it, and then a commit leaves out the
// parity.
pub fn Ledger.room(self, pages: Space, body_size: Size, root_blocks: Int) -> Int {
  kept = records_reserve(pages.capacity, root_blocks, body_size) + parity_reserve
  pages.available() + @page_count() - kept
}

// The terms of the claims above.

// No page is waiting for a commit to write it.
pub spec fn Ledger.is_saved<D: PageDisk>(self, pool: Pool<D>, list: Roots) -> Bool {
  pool.is_all_written() and not @may_have_former_headers and every block: Size {
    not pool.space.changed_blocks.has(block) and not list.changed_blocks.has(block)
  }
}

// Only one block of counts and one of roots are waiting, and there's room for the parity.
pub spec fn Ledger.is_nearly_saved<D: PageDisk>(self, pool: Pool<D>, list: Roots) -> Bool {
  pool.is_all_written()
    and not @may_have_former_headers
    and has_just_one(pool.space.changed_blocks)
    and has_just_one(list.changed_blocks)
    and @room(pool.space, pool.device.body_size, list.block_count(0)) >= 0
}

spec fn has_just_one(blocks: BitSet) -> Bool {
  any only: Size {
    blocks.has(only) and every block: Size {
      if blocks.has(block) { block == only }
    }
  }
}
