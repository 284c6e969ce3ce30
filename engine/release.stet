// Gives up a reference to a page, and frees all that only it kept alive, a step at a time.
//
// The walk never enters a shared page, since lowering that page's count is all there is to do. It
// changes no page and allocates none, so it works on a full disk. A damaged page is kept back, with
// the references that it still holds, and the walk goes on without it.

import ../disk { PageDisk }
import ./errors { Error }
import ./node { Node, place_count, pointer_at }
import ./pool { Pool }
import ./space { Page, Space }
import ./tree { max_height }

// There is at most one for each level of the tree, and one for a large value.
pub const max_remnants = max_height + 1

// A page that's being taken apart. The walk holds its only reference, and its pointers before
// next_place have already been given up.
pub data Remnant { page: Page, next_place: u16 }

// All that's needed to resume the walk.
pub data Release { remnants: List<Remnant> = [] }

pub fn Release.is_done(self) -> Bool { @remnants.is_empty() }

// Gives up one reference to a tree or to a large value, and takes all the steps at once.
pub fn release_now<D: PageDisk>(edit pool: Pool<D>, first: Page, is_value: Bool) fails Error {
  claim if fails { fails :damaged(_) | :disk_failed(_) }

  var walk = Release {}, leads_to_value = is_value
  walk.add(edit pool, first)
  while walk.remnants.last() is some(last) {
    kind = pool.read(last.page, found => found.kind()) catch :damaged(_) {
      walk.keep_back(edit pool)
      continue
    }

    // Otherwise a forged chain could free a node that a table uses, or is in the middle of
    // changing.
    is_just_entered = last.next_place == 0
    if is_just_entered and leads_to_value and kind is not :overflow {
      fail Error.damaged(last.page)
    }

    leads_to_value = kind is not :branch
    walk.step(edit pool)
  }
}

// Takes over one reference to a page.
pub fn Release.add<D: PageDisk>(edit self, edit pool: Pool<D>, page: Page) fails Error {
  claim if fails { fails :damaged(_) | :disk_failed(_) }
  spec count = (old pool.space).count(page)
  claim fails == (count == 0)
  claim @remnants
    == if count == 1 { old @remnants + [Remnant { page, next_place: 0 }] } else { old @remnants }
  claim every other: Page {
    pool.space.count(other) == (old pool.space).count(other) - Int(other == page and count > 1)
  }

  if pool.space.count(page) == 1 {
    @remnants.push(Remnant { page, next_place: 0 })
  } else {
    pool.drop_reference(page)
  }
}

// Moves on in the walk's last page, or keeps that page back if it's damaged.
pub fn Release.step<D: PageDisk>(edit self, edit pool: Pool<D>) fails Error {
  require not @is_done()
  claim if fails { fails :damaged(_) | :disk_failed(_) }
  claim old pool.space.held_pages - 1 <= pool.space.held_pages <= old pool.space.held_pages
  claim pool.space.available() >= (old pool.space).available()
  claim pool.keeps_pages_in_use(old pool) and pool.spares_commit(old pool)
  claim if succeeds and pool.device.is_faithful {
    @has_moved_on(old self, pool, old pool) or @has_left_page(old self, pool.space, old pool.space)
  }

  // Only a failure of the disk stops it, and that keeps nothing back.
  claim pool.device.has_failed == (old pool.device.has_failed or fails)
  claim if fails { self == old self and identical(pool.space, old pool.space) }

  @pass_pointer(edit pool) catch :damaged(_) { @keep_back(edit pool) }
}

// Leaves the walk's last page, which is damaged, without following any more of its pointers.
pub fn Release.keep_back<D: PageDisk>(edit self, edit pool: Pool<D>) {
  require not @is_done()
  claim @has_left_page(old self, pool.space, old pool.space)

  // With any other count, a forged record led the walk here, and the page isn't its to give up.
  last = @remnants.pop() else panic("the walk isn't done")
  if pool.space.count(last.page) == 1 { pool.keep_back(last.page) }
}

// Reads at most one page, frees at most one, and gives up at most one of its pointers. If it
// fails, it has changed nothing.
fn Release.pass_pointer<D: PageDisk>(edit self, edit pool: Pool<D>) fails Error {
  require not @is_done()
  claim if fails { fails :damaged(_) | :disk_failed(_) }
  claim old pool.space.held_pages - 1 <= pool.space.held_pages <= old pool.space.held_pages
  claim pool.space.available() >= (old pool.space).available()
  claim if fails { self == old self and identical(pool.space, old pool.space) }
  claim pool.device.has_failed == (old pool.device.has_failed or (fails and not fails :damaged(_)))
  claim pool.keeps_pages_in_use(old pool) and pool.spares_commit(old pool)
  claim if succeeds and pool.device.is_faithful { @has_moved_on(old self, pool, old pool) }

  top = @remnants.size - 1
  page = @remnants[top].page
  next = pool.read(page, found => next_pointer(found, @remnants[top].next_place))
    else fail Error.damaged(page)

  // Freeing the page may drop it from the cache, so its bytes are pinned down first.
  spec body = pool.contents(page) else []
  prove if pool.device.is_faithful {
    ((old pool).contents(page) else pool.device.bodies.get(page)) == body
  }

  if next.child is some(child) {
    is_too_deep = @remnants.size >= max_remnants and not next.is_last
    if child == page or pool.space.count(child) == 0 or is_too_deep { fail Error.damaged(page) }
  }

  // A page goes with its last pointer, so a long chain doesn't pile up remnants.
  if next.is_last {
    pool.free(page)
    @remnants.pop()
  } else {
    @remnants[top].next_place = u16(next.place + 1)
  }

  if next.child is some(child) { @add(edit pool, child) }
}

data Pointer { place: Size, is_last: Bool, child: Page? }

// Finds the first place from this one on that has a pointer, or else the last place.
fn next_pointer(found: Node, first_place: Size) -> Pointer? {
  claim (result is none) == (first_place >= place_count(found.body))
  claim if result is some(next) {
    first_place <= next.place < place_count(found.body)
      and next.is_last == (next.place + 1 == place_count(found.body))
      and next.child == pointer_at(found.body, next.place)
      and every place in first_place..next.place { pointer_at(found.body, place) is none }
  }

  if first_place > found.count() { return none }
  var place = first_place
  while place < found.count() and found.pointer(place) is none { place += 1 }
  Pointer { place, is_last: place == found.count(), child: found.pointer(place) }
}

// The terms of the claims above.

// The walk has left its last page, and has kept it back if it held the only reference. It has freed
// nothing, and has taken no reference from any other page.
spec fn Release.has_left_page(self, before: Release, counts: Space, earlier: Space) -> Bool {
  last = before.remnants.last() else return false
  is_kept = earlier.count(last.page) == 1
  @remnants == before.remnants[..before.remnants.size - 1]
    and counts.available() == earlier.available()
    and counts.kept_back_pages == earlier.kept_back_pages + Int(is_kept)
    and every page: Page {
      if is_kept and page == last.page {
        counts.is_kept_back(page)
      } else {
        counts.count(page) == earlier.count(page)
      }
    }
}

// The page's bytes are those that it was known to have, or else those that were just read.
spec fn Release.has_moved_on<D: PageDisk>(
  self,
  before: Release,
  pool: Pool<D>,
  earlier: Pool<D>,
) -> Bool {
  last = before.remnants.last() else return false
  bytes = earlier.contents(last.page) else pool.device.bodies.get(last.page)
  bytes is some(body) and @is_one_step_after(before, body, pool.space, earlier.space)
}

// The walk has moved on in its last page, whose bytes are `body`, and has freed it if that reached
// its end. It has passed at most one pointer, and has dropped or taken over just that reference.
spec fn Release.is_one_step_after(
  self,
  before: Release,
  body: [u8],
  counts: Space,
  earlier: Space,
) -> Bool {
  top = before.remnants.size - 1
  last = before.remnants.get(top) else return false
  is_freed = counts.count(last.page) == 0
  if not is_freed and @remnants.size <= top { return false }
  end = if is_freed { place_count(body) } else { Int(@remnants[top].next_place) }
  child = pointer_at(body, end - 1)
  kept = top + Int(not is_freed)
  is_entered = @remnants.size > kept

  last.next_place < end
    and (is_freed or (end < place_count(body) and @remnants[top].page == last.page))
    and (if is_freed { earlier.count(last.page) == 1 })
    and (every place in last.next_place..end - 1 { pointer_at(body, place) is none })
    and @remnants.size == kept + Int(is_entered)
    and @remnants[..top] == before.remnants[..top]
    and (if is_entered {
      entered = @remnants[kept]
      child == entered.page and earlier.count(entered.page) == 1 and entered.next_place == 0
    })
    and every page: Page {
      is_dropped = child == page and not is_entered
      counts.count(page)
          == earlier.count(page) - Int(is_dropped) - Int(is_freed and page == last.page)
        and if is_dropped { counts.count(page) > 0 }
    }
}
