// The layout of the saved reference counts. A block has a little-endian u32 for each page in a run.

import ./space { Page, Space }

pub fn counts_per_block(body_size: Size) -> Int { body_size / 4 }

pub fn write_counts(pages: Space, block: Size, edit body: [u8]) {
  require 4 * pages.block_size <= body.size, block <= pages.capacity
  claim never panics
  claim every index in 0..pages.block_size {
    page = block * pages.block_size + index
    number = body.load_le32(4 * index)
    if page <= u32.max_value() { pages.is_saved_as(u32(page), number) } else { number == 0 }
  }

  // The last block of the largest disk runs past the highest page number.
  for index in 0..pages.block_size {
    page = Page.of(block * pages.block_size + index)
    body.store_le32(4 * index, page.map(number => pages.saved_count(number)) else 0)
  }
}

// Blocks come in order, and one that's missing is all zeros.
pub fn read_counts(edit counts: List<u32>, block: Size, body: [u8]) {
  require counts.size <= block * counts_per_block(body.size)
  spec first = block * (body.size / 4)
  claim counts.size == first + body.size / 4 and (old counts).is_prefix_of(counts)
  claim every page in old counts.size..first { counts[page] == 0 }
  claim every index in 0..body.size / 4 { counts[first + index] == body.load_le32(4 * index) }

  block_size = counts_per_block(body.size)
  counts.grow_to(block * block_size, 0)
  for index in 0..block_size { counts.push(body.load_le32(4 * index)) }
}
