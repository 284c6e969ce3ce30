// An array of page-sized blocks on the disk, which is saved by shadowing. The counts are kept in
// one, and the list of roots in another.
//
// The store's header points to directory pages, and those point to the blocks. The depth is fixed,
// so changing a block costs two writes however large the array is.

import ../disk { PageDisk }
import ./errors { Error }
import ./parity { Group, Groups }
import ./pool { Pool }
import ./space { Page, Space }

// Stands for a block or a directory that has never been written, and so is all zeros.
const no_page: Page = 0

pub type Shelf {
  pub readonly directories: List<Page> = [],
  pub readonly blocks: List<Page> = [],
  pub readonly page_count: Size = 0,
}

pub fn Shelf.new() -> Shelf { Shelf {} }

pub fn blocks_per_directory(body_size: Size) -> Int { body_size / 4 }

// The number of pages in a shelf that has all of these blocks.
pub fn pages_for(block_count: Int, body_size: Size) -> Int {
  block_count + block_count.ceil_div(blocks_per_directory(body_size))
}

// Leaves out the gaps in a list of blocks or directories.
pub fn written(pages: [Page]) -> List<Page> { pages.filter(page => page != no_page) }

// The shelf that has these directories, which have been read into the group.
pub fn Shelf.of(directories: [Page], group: Group, body_size: Size) -> Shelf fails Error {
  span = blocks_per_directory(body_size)
  var blocks = List<Page>()
  for directory in directories {
    if directory == no_page {
      blocks.grow_by(span, no_page)
    } else {
      listed = group.body(directory)[..4 * span].load_le32s(page => page)
      if listed.all(page => page == no_page) { fail Error.damaged(directory) }
      blocks.extend(listed)
    }
  }

  page_count = directories.count(page => page != no_page) + blocks.count(page => page != no_page)
  Shelf { directories, blocks, page_count }
}

// The number and page of each block that has been written, in order.
pub fn Shelf.written_blocks(self) -> List<(Size, Page)> {
  var found = List<(Size, Page)>()
  for block, page in @blocks {
    if page != no_page { found.push((block, page)) }
  }

  found
}

// Writes the changed blocks and their directories to new pages. fill is given a block's number and
// a blank page to put it in.
pub fn Shelf.save<D: PageDisk>(
  edit self,
  edit pool: Pool<D>,
  edit groups: Groups,
  changed: [Size],
  fill: fn(Space, Size, edit [u8]),
) fails Error {
  claim pool.only_saved_records(old pool)
  claim if succeeds and changed.size == 1 { pool.device.log.size == old pool.device.log.size + 2 }

  span = blocks_per_directory(pool.device.body_size)
  var body = List.filled(pool.device.body_size, u8(0))
  batches = changed.chunks_by(block => block / span)
  for batches_done, batch in batches {
    invariant if changed.size == 1 {
      pool.device.log.size == old pool.device.log.size + 2 * batches_done
    }

    directory = batch[0] / span
    @directories.grow_to(directory + 1, no_page)
    @blocks.grow_to((directory + 1) * span, no_page)
    for done, block in batch {
      invariant if changed.size == 1 { pool.device.log.size == old pool.device.log.size + done }

      body.fill(0)
      fill(pool.space, block, edit body)
      @blocks[block] = @replacement(edit pool, edit groups.blocks, @blocks[block], body)
    }

    body.fill(0)
    for index, page in @blocks.chunk(directory, span) { body.store_le32(4 * index, page) }
    @directories[directory] =
      @replacement(edit pool, edit groups.directories, @directories[directory], body)
  }
}

fn Shelf.replacement<D: PageDisk>(
  edit self,
  edit pool: Pool<D>,
  edit group: Group,
  page: Page,
  body: [u8],
) -> Page fails Error {
  claim pool.only_saved_records(old pool)
  claim if succeeds { pool.device.log.size == old pool.device.log.size + 1 }

  if page == no_page {
    @page_count += 1
  } else {
    pool.retire_from_ledger(page)
    group.remove(page)
  }

  added = pool.add_to_ledger(body)
  group.add(added, body)
  added
}
