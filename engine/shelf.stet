// An array of page-sized blocks on the disk, which is saved by shadowing. The counts are kept in
// one, and the list of roots in another.
//
// The store's header points to directory pages, and those point to the blocks. The depth is fixed,
// so changing a block costs two writes however large the array is.

import ../disk { PageDisk }
import ./device { Device }
import ./errors { Error }
import ./pool { Pool }
import ./space { Page, Space }

// Stands for a block or a directory that has never been written, and so is all zeros.
const no_page: Page = 0

pub type Shelf {
  pub readonly directories: List<Page> = [],
  blocks: List<Page> = [],
  pub readonly page_count: Size = 0,
}

pub fn Shelf.new() -> Shelf { Shelf {} }

pub fn blocks_per_directory(body_size: Size) -> Int { body_size / 4 }

// The number of pages in a shelf that has all of these blocks.
pub fn pages_for(block_count: Int, body_size: Size) -> Int {
  block_count + block_count.ceil_div(blocks_per_directory(body_size))
}

// Reads a shelf, and calls visit with the number, page and contents of each block, in order.
pub fn Shelf.load<D: PageDisk>(
  edit device: Device<D>,
  directories: [Page],
  visit: fn(Size, Page, [u8]) fails Error,
) -> Shelf fails Error {
  var blocks = List<Page>()
  for directory in directories {
    if directory == no_page {
      blocks.grow_by(blocks_per_directory(device.body_size), no_page)
    } else {
      body = device.read(directory)
      for index in 0..blocks_per_directory(body.size) { blocks.push(body.load_le32(4 * index)) }
    }
  }

  for block, page in blocks {
    if page != no_page { visit(block, page, device.read(page)) }
  }

  page_count = directories.count(page => page != no_page) + blocks.count(page => page != no_page)
  Shelf { directories, blocks, page_count }
}

pub fn Shelf.pages(self) -> List<Page> { (@directories + @blocks).filter(page => page != no_page) }

// Writes the changed blocks and their directories to new pages. fill is given a block's number and
// a blank page to put it in.
pub fn Shelf.save<D: PageDisk>(
  edit self,
  edit pool: Pool<D>,
  changed: [Size],
  fill: fn(Space, Size, edit [u8]),
) fails Error {
  span = blocks_per_directory(pool.device.body_size)
  var body = List.filled(pool.device.body_size, u8(0))
  for group in changed.chunks_by(block => block / span) {
    directory = group[0] / span
    @directories.grow_to(directory + 1, no_page)
    @blocks.grow_to((directory + 1) * span, no_page)
    for block in group {
      body.fill(0)
      fill(pool.space, block, edit body)
      @blocks[block] = @replacement(edit pool, @blocks[block], body)
    }

    body.fill(0)
    for index, page in @blocks.chunk(directory, span) { body.store_le32(4 * index, page) }
    @directories[directory] = @replacement(edit pool, @directories[directory], body)
  }
}

fn Shelf.replacement<D: PageDisk>(edit self, edit pool: Pool<D>, page: Page, body: [u8]) -> Page
    fails Error {
  if page == no_page { @page_count += 1 } else { pool.retire_from_ledger(page) }
  pool.add_to_ledger(body)
}
