// How large the store's own records can grow, and how many pages are set aside for them.

import ./counts { counts_per_block }
import ./header { header_pages, max_directories }
import ./parity { group_count }
import ./shelf { blocks_per_directory, pages_for }

// The most blocks that a shelf can have, which is all that the header can point to.
pub fn max_blocks(body_size: Size) -> Int {
  max_directories(body_size) * blocks_per_directory(body_size)
}

pub fn max_page_count(body_size: Size) -> Int {
  max_blocks(body_size) * counts_per_block(body_size)
}

// The pages that a store can't do without. They're for the header and for both shelves, which may
// be on the disk twice during a commit.
pub fn records_reserve(page_count: u32, root_blocks: Int, body_size: Size) -> Int {
  count_blocks = Int(page_count).ceil_div(counts_per_block(body_size))
  header_pages.size + 2 * (pages_for(count_blocks, body_size) + pages_for(root_blocks, body_size))
}

// The further pages for the old parity and the new. A commit that lacks them saves no parity.
pub const parity_reserve = 2 * group_count
