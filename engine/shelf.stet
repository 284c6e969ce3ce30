// An array of page-sized blocks on the disk, which is saved by shadowing. The counts are kept in
// one, and the list of roots in another.
//
// The store's header points to directory pages, and those point to the blocks. The depth is fixed,
// so changing a block costs two writes however large the array is.

import ../disk { PageDisk }
import ./device { Device }
import ./errors { Error }
import ./pool { Pool }
import ./space { Page, Space }
import ./visits { Visits }

// Stands for a block or a directory that has never been written, and so is all zeros.
const no_page: Page = 0

pub type Shelf {
  pub readonly directories: List<Page> = [],
  blocks: List<Page> = [],
  pub readonly page_count: Size = 0,
}

pub fn Shelf.new() -> Shelf { Shelf {} }

pub fn blocks_per_directory(body_size: Size) -> Int { body_size / 4 }

// The number of pages in a shelf that has all of these blocks.
pub fn pages_for(block_count: Int, body_size: Size) -> Int {
  block_count + block_count.ceil_div(blocks_per_directory(body_size))
}

// Reads a shelf, and calls visit with the number, page and contents of each block, in order. Its
// pages are added to `seen`, and mustn't be there already.
pub fn Shelf.load<D: PageDisk>(
  edit device: Device<D>,
  directories: [Page],
  disk_pages: u32,
  edit seen: Visits,
  visit: fn(Size, Page, [u8]) fails Error,
) -> Shelf fails Error {
  claim every page: Page {
    if (old seen).pages.has(page) { seen.pages.has(page) }
  }

  span = blocks_per_directory(device.body_size)
  var blocks = List<Page>()
  for directory in directories {
    if directory == no_page {
      blocks.grow_by(span, no_page)
    } else {
      listed = read_once(edit device, directory, disk_pages, edit seen)[..4 * span]
        .load_le32s(page => page)
      if listed.all(page => page == no_page) { fail Error.damaged(directory) }
      blocks.extend(listed)
    }
  }

  for block, page in blocks {
    if page != no_page {
      visit(block, page, read_once(edit device, page, disk_pages, edit seen))
    }
  }

  page_count = directories.count(page => page != no_page) + blocks.count(page => page != no_page)
  Shelf { directories, blocks, page_count }
}

fn read_once<D: PageDisk>(
  edit device: Device<D>,
  page: Page,
  disk_pages: u32,
  edit seen: Visits,
) -> List<u8> fails Error {
  if page >= disk_pages { fail Error.damaged(page) }
  seen.add(page)
  device.read(page)
}

// Writes the changed blocks and their directories to new pages. fill is given a block's number and
// a blank page to put it in.
pub fn Shelf.save<D: PageDisk>(
  edit self,
  edit pool: Pool<D>,
  changed: [Size],
  fill: fn(Space, Size, edit [u8]),
) fails Error {
  claim pool.only_saved_records(old pool)
  claim if succeeds and changed.size == 1 { pool.device.log.size == old pool.device.log.size + 2 }

  span = blocks_per_directory(pool.device.body_size)
  var body = List.filled(pool.device.body_size, u8(0))
  groups = changed.chunks_by(block => block / span)
  for groups_done, group in groups {
    invariant if changed.size == 1 {
      pool.device.log.size == old pool.device.log.size + 2 * groups_done
    }

    directory = group[0] / span
    @directories.grow_to(directory + 1, no_page)
    @blocks.grow_to((directory + 1) * span, no_page)
    for done, block in group {
      invariant if changed.size == 1 { pool.device.log.size == old pool.device.log.size + done }

      body.fill(0)
      fill(pool.space, block, edit body)
      @blocks[block] = @replacement(edit pool, @blocks[block], body)
    }

    body.fill(0)
    for index, page in @blocks.chunk(directory, span) { body.store_le32(4 * index, page) }
    @directories[directory] = @replacement(edit pool, @directories[directory], body)
  }
}

fn Shelf.replacement<D: PageDisk>(edit self, edit pool: Pool<D>, page: Page, body: [u8]) -> Page
    fails Error {
  claim pool.only_saved_records(old pool)
  claim if succeeds { pool.device.log.size == old pool.device.log.size + 1 }

  if page == no_page { @page_count += 1 } else { pool.retire_from_ledger(page) }
  pool.add_to_ledger(body)
}
