// Formats a disk, or recovers its last commit. Both end by loading the store's own records, which
// are checked against each other since they may be forged.

import bitset { BitSet }
import ../disk { PageDisk }
import ./budget { max_page_count, records_reserve }
import ./counts { counts_per_block, read_counts }
import ./device { Device }
import ./errors { Error }
import ./former_headers
import ./header { Header, header_pages }
import ./ledger { Ledger }
import ./parity { Repair }
import ./roots { Roots }
import ./space { BlockSize, Page, Space }
import ./visits { Visits }

// What the last commit recorded.
pub data Loaded { space: Space, roots: Roots, ledger: Ledger }

// Commits an empty store.
pub fn format<D: PageDisk>(edit device: Device<D>) -> Loaded fails Error {
  claim if succeeds {
    result.space.is_in_ledger(0) and result.space.is_in_ledger(1)
  }

  page_count = device.disk.page_count()
  limit = max_page_count(device.body_size)
  if page_count > limit { fail Error.disk_too_large(limit) }

  // This leaves out parity_reserve, since an empty store can commit without parity. A disk that has
  // no room for that refuses every table, and so never has anything to protect.
  if page_count < records_reserve(page_count, 0, device.body_size) { fail Error.disk_full }

  // An old store may have just one good copy of its header, which a power failure could now tear.
  var has_store = true
  _ = Header.recover(edit device) catch :not_a_store { has_store = false }

  // That header is replaced as a commit would replace it. Any other has to be erased.
  first_page = if has_store { header_pages.size } else { 0 }
  former_headers.erase_all(edit device, page_count, page => page >= first_page, syncs_each: true)

  Header { page_count }.write(edit device)
  written = Header.recover(edit device)
  load(edit device, written, may_have_former_headers: false)
}

pub fn open<D: PageDisk>(edit device: Device<D>) -> Loaded fails Error {
  claim if succeeds {
    result.space.is_in_ledger(0) and result.space.is_in_ledger(1)
  }

  // Whatever the records say, the memory for the pages' counts is in proportion to their own size.
  claim if succeeds {
    result.space.tracked_pages() <= result.ledger.page_count() * (result.space.block_size + 2)
  }

  saved = Header.recover(edit device)

  // The versions that left former headers saved no parity. Other stores may lack it too, and then
  // the search for those just finds none.
  load(edit device, saved, may_have_former_headers: saved.parity() is none)
}

fn load<D: PageDisk>(edit device: Device<D>, saved: Header, may_have_former_headers: Bool) -> Loaded
    fails Error {
  if device.disk.page_count() < saved.page_count { fail Error.damaged(device.disk.page_count()) }
  is_possible = header_pages.size <= saved.page_count <= max_page_count(device.body_size)
  if not is_possible or not saved.fits(device.body_size) { fail Error.damaged(0) }

  var seen = Visits(), repairs = List<Repair>()
  ledger = Ledger.read(edit device, saved, may_have_former_headers, edit seen, edit repairs)

  block_size = counts_per_block(device.body_size)
  var count_blocks = List<(Size, List<u8>)>(), list = Roots(device.body_size, saved.release)
  for (block, page) in ledger.count_shelf.written_blocks() {
    if block * block_size >= saved.page_count { fail Error.damaged(page) }
    count_blocks.push((block, copy ledger.block_in(page)))
  }

  for (block, page) in ledger.root_shelf.written_blocks() {
    list.read_block(block, page, ledger.block_in(page))
  }

  pages = saved_space(saved.page_count, block_size, count_blocks, seen.pages.keys(), ledger)
  if not list.agrees_with_release()
      or not ledger.can_be_saved_again(pages, device.body_size, list.block_count(0)) {
    fail Error.damaged(0)
  }

  // These pages are no use as they are, so a power failure that tears one loses nothing.
  for repair in repairs {
    device.write(repair.page, repair.body)
    device.sync()
  }

  Loaded { space: pages, roots: list, ledger }
}

fn saved_space(
  capacity: u32,
  block_size: BlockSize,
  take count_blocks: List<(Size, List<u8>)>,
  own_pages: [Page],
  ledger: Ledger,
) -> Space fails Error {
  proved require capacity >= 2 and own_pages.has(0) and own_pages.has(1)
  claim if succeeds {
    result.is_in_ledger(0)
      and result.is_in_ledger(1)
      and result.block_size == block_size
      and result.tracked_pages() <= ledger.page_count() * (block_size + 2)
  }

  last_own_page = own_pages.max() else panic("the headers are among them")
  counted_pages = if count_blocks.last() is some((last, _)) { (last + 1) * block_size } else { 0 }
  used_pages = min(max(Int(last_own_page) + 1, counted_pages), capacity)

  // A store goes further up its disk only when no lower page is free. So each page that it has used
  // is in a saved block of counts, or was one of the ledger's two copies during some commit.
  if used_pages > ledger.page_count() * (block_size + 2) { fail Error.damaged(0) }

  var counts = List<u32>()
  for (block, body) in take count_blocks { read_counts(edit counts, block, body) }
  counts.grow_to(used_pages, 0)
  counts.truncate(used_pages)
  Space(capacity, block_size, counts, BitSet.of(own_pages.map(page => Size(page))))
}
