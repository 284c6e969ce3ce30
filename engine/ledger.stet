// Saves the reference counts and the list of roots together, and reads their pages back.
//
// A commit writes only to pages that the last one doesn't use, and then replaces the header. So a
// power failure leaves one whole commit or the other, and the counts always match the roots.

import bitset { BitSet }
import ../disk { PageDisk }
import ./budget { parity_reserve, records_reserve }
import ./counts { write_counts }
import ./device { Device }
import ./errors { Error }
import ./header { Header, header_pages, parity_list }
import ./parity { Group, Groups, ParityPages, Repair, group_count }
import ./pool { Pool }
import ./roots { Roots }
import ./shelf { Shelf, written }
import ./space { Page, Space }
import ./visits { Visits }

pub type Ledger {
  pub readonly count_shelf: Shelf,
  pub readonly root_shelf: Shelf,
  groups: Groups,
  parity_pages: ParityPages?,     // Header.parity says when there are none.
  may_have_former_headers: Bool,  // If so, the next commit erases them.
}

// Reads the pages that a header leads to, and adds them to `seen`, with the header's own.
pub fn Ledger.read<D: PageDisk>(
  edit device: Device<D>,
  saved: Header,
  may_have_former_headers: Bool,
  edit seen: Visits,
  edit repairs: List<Repair>,
) -> Ledger fails Error {
  claim if succeeds { seen.pages.has(0) and seen.pages.has(1) }

  seen.add(0)
  seen.add(1)
  directories = Group.load(
    edit device,
    written(saved.count_directories + saved.root_directories),
    saved.parity()?.directories,
    saved.page_count,
    edit seen,
    edit repairs,
  )

  count_shelf = Shelf.of(saved.count_directories, directories, device.body_size)
  root_shelf = Shelf.of(saved.root_directories, directories, device.body_size)
  blocks = Group.load(
    edit device,
    written(count_shelf.blocks + root_shelf.blocks),
    saved.parity()?.blocks,
    saved.page_count,
    edit seen,
    edit repairs,
  )

  Ledger {
    count_shelf,
    root_shelf,
    groups: Groups { directories, blocks },
    parity_pages: saved.parity(),
    may_have_former_headers,
  }
}

pub fn Ledger.block_in(self, page: Page) -> [u8] { @groups.blocks.body(page) }

pub fn Ledger.commit<D: PageDisk>(edit self, edit pool: Pool<D>, edit list: Roots) fails Error {
  claim pool.is_commit_from(old pool, succeeds)
  claim pool.keeps_pages_in_use(old pool)
  claim every page: u32 { pool.space.count(page) == (old pool.space).count(page) }
  claim if succeeds { @is_saved(pool, list) }
  claim if succeeds and (old self).is_nearly_saved(old pool, old list) {
    pool.device.log.size == old pool.device.log.size + 11
  }

  has_changed = not (pool.space.changed_blocks.is_empty() and list.changed_blocks.is_empty())
  has_room = @room(pool.space, pool.device.body_size, list.block_count(0)) >= 0
  if replace(edit @may_have_former_headers, false) { pool.erase_former_headers() }

  @count_shelf.save(edit pool, edit @groups, in_order(pool.space.changed_blocks), write_counts)
  @root_shelf.save(
    edit pool,
    edit @groups,
    in_order(list.changed_blocks),
    (_, block, edit body) => { list.write_block(block, edit body) },
  )

  // A store that has no parity gets it from the first commit with room, even if nothing changed.
  if has_changed or @parity_pages is none { @save_parity(edit pool, has_room) }

  next = Header {
    page_count: pool.space.capacity,
    count_directories: @count_shelf.directories,
    root_directories: @root_shelf.directories,
    release: list.release,
    parity_pages: parity_list(@parity_pages),
  }

  pool.commit(next)
  list.finish_commit()
}

fn Ledger.save_parity<D: PageDisk>(edit self, edit pool: Pool<D>, has_room: Bool) fails Error {
  claim pool.only_saved_records(old pool)
  claim if succeeds and has_room { pool.device.log.size == old pool.device.log.size + 2 }

  if @parity_pages.take() is some(stale) {
    pool.retire_from_ledger(stale.blocks)
    pool.retire_from_ledger(stale.directories)
  }

  if not has_room { return }
  @parity_pages = ParityPages {
    directories: pool.add_to_ledger(@groups.directories.parity),
    blocks: pool.add_to_ledger(@groups.blocks.parity),
  }
}

fn in_order(blocks: BitSet) -> List<Size> {
  claim if has_just_one(blocks) { result.size == 1 }

  blocks.list()
}

pub fn Ledger.page_count(self) -> Int {
  parity_count = if @parity_pages is none { 0 } else { group_count }
  header_pages.size + @count_shelf.page_count + @root_shelf.page_count + parity_count
}

// The number of pages that trees can take, while leaving enough for any commit. It's below zero
// only if the disk is tiny or an earlier version filled it, and then a commit leaves out the
// parity.
pub fn Ledger.room(self, pages: Space, body_size: Size, root_blocks: Int) -> Int {
  @spare_pages(pages, body_size, root_blocks) - parity_reserve
}

// Every genuine commit leaves room to save as much again, with its parity if it saved that.
pub fn Ledger.can_be_saved_again(self, pages: Space, body_size: Size, root_blocks: Int) -> Bool {
  @spare_pages(pages, body_size, root_blocks)
    >= if @parity_pages is none { 0 } else { parity_reserve }
}

// What's left for trees and parity.
fn Ledger.spare_pages(self, pages: Space, body_size: Size, root_blocks: Int) -> Int {
  pages.available() + @page_count() - records_reserve(pages.capacity, root_blocks, body_size)
}

// The terms of the claims above.

// No page is waiting for a commit to write it.
pub spec fn Ledger.is_saved<D: PageDisk>(self, pool: Pool<D>, list: Roots) -> Bool {
  pool.is_all_written() and not @may_have_former_headers and every block: Size {
    not pool.space.changed_blocks.has(block) and not list.changed_blocks.has(block)
  }
}

// Only one block of counts and one of roots are waiting, and there's room for the parity.
pub spec fn Ledger.is_nearly_saved<D: PageDisk>(self, pool: Pool<D>, list: Roots) -> Bool {
  pool.is_all_written()
    and not @may_have_former_headers
    and has_just_one(pool.space.changed_blocks)
    and has_just_one(list.changed_blocks)
    and @room(pool.space, pool.device.body_size, list.block_count(0)) >= 0
}

spec fn has_just_one(blocks: BitSet) -> Bool {
  any only: Size {
    blocks.has(only) and every block: Size {
      if blocks.has(block) { block == only }
    }
  }
}
