// Laws about several calls in a row, which are made here so that they can be proved.

import ./clones { Store }
import ./disk { PageDisk }
import ./engine/errors { Error }
import ./engine/pool { Pool }

// From a store with nothing to commit, whatever is in it, a clone and its commit write six pages.
pub fn commit_a_clone<D: PageDisk>(edit store: Store<D>, source: Str, name: Str) fails Error {
  claim if succeeds and (old store).is_saved() {
    store.log()[(old store).log().size..]
      is [:write(_), :write(_), :write(_), :write(_), :sync, :write(0), :sync, :write(1), :sync]
  }

  store.clone(source, name)
  store.commit()
}

// Whatever a tree writes into a page that it's changing, no other pointer leads to that page, the
// last commit doesn't use it, and no other page's bytes or count change.
pub fn change_a_page<D: PageDisk>(edit pool: Pool<D>, page: u32, bytes: [u8]) fails Error {
  claim if succeeds {
    pool.space.count(page) == 1
      and not pool.space.is_committed(page)
      and pool.contents(page) == bytes
  }

  claim every other: u32 { other == page or pool.keeps(old pool, other) }
  claim identical(pool.space, old pool.space) and pool.spares_commit(old pool)

  pool.change(page).copy_from(bytes)
}
