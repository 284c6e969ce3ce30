// Laws about several calls in a row, which are made here so that they can be proved.

import ./disk { PageDisk }
import ./engine/errors { Error }
import ./engine/pool { Pool }

// Whatever a tree writes into a page that it's changing, no other pointer leads to that page, the
// last commit doesn't use it, and no other page's bytes or count change.
pub fn change_a_page<D: PageDisk>(edit pool: Pool<D>, page: u32, bytes: [u8]) fails Error {
  claim if succeeds {
    pool.space.count(page) == 1
      and not pool.space.is_committed(page)
      and pool.contents(page) == bytes
  }

  claim every other: u32 { other == page or pool.keeps(old pool, other) }
  claim identical(pool.space, old pool.space) and pool.spares_commit(old pool)

  pool.change(page).copy_from(bytes)
}
