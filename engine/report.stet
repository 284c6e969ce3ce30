// Which pages each table alone holds.

import unicode
import ../disk { PageDisk }
import ./errors { Error }
import ./pool { Pool }
import ./release { Release }
import ./space { Page, Space }
import ./visits { Visits }

pub data Holding {
  name: Text,
  own_pages: List<u32>,  // Those that no other table can reach, in ascending order.
}

// Each of the disk's pages is in just one of these.
pub data Report {
  tables: List<Holding>,   // Sorted by name.
  deleted: List<Holding>,  // Those that haven't been fully reclaimed, the next in line first.

  // With a deleted table's damaged page until it's kept back, and the pages below it for good.
  shared_pages: Int,
  damaged_pages: Int,  // Those that have been kept back, and will never be used again.
  ledger_pages: Int,   // The header, the counts, the list of roots and their parity.
  free_pages: Int,     // With those that were freed since the last commit.
}

Report is Shown {
  fn text(self) -> Text {
    var rows: List<List<Text>> = [["held by", "pages"]]
    for holding in @tables {
      rows.push(["{holding.name} alone", holding.own_pages.size.with_commas()])
    }

    for holding in @deleted {
      rows.push(["{holding.name} alone (deleted)", holding.own_pages.size.with_commas()])
    }

    rows.push(["several tables", @shared_pages.with_commas()])
    if @damaged_pages > 0 { rows.push(["damaged", @damaged_pages.with_commas()]) }
    rows.push(["the store itself", @ledger_pages.with_commas()])
    rows.push(["nothing (free)", @free_pages.with_commas()])
    unicode.format_table(rows, [:left, :right])
  }
}

// Nothing needs a deleted table's damaged page, so that doesn't fail a report. It's left out, along
// with the pages below it, as reclaim won't free those.
pub fn own_pages<D: PageDisk>(
  edit pool: Pool<D>,
  edit seen: Visits,
  root: Page,
  is_deleted: Bool,
) -> List<Page> fails Error {
  unshared_pages(edit pool, edit seen, Pointers { others: [root] }, is_deleted).sorted()
}

// The pages that a release has still to free.
pub fn pages_left<D: PageDisk>(
  edit pool: Pool<D>,
  edit seen: Visits,
  release: Release,
) -> List<Page> fails Error {
  var left = List<Page>(), pointers = Pointers {}
  for remnant in release.remnants {
    seen.add(remnant.page)
    if follow(edit pool, remnant.page, remnant.next_place, edit pointers, is_deleted: true) {
      left.push(remnant.page)
    }
  }

  (left + unshared_pages(edit pool, edit seen, pointers, is_deleted: true)).sorted()
}

// The references that a tree's own pages hold, and that haven't been followed. Only those from its
// leaves can lead to the same page, so the others are spared the cost of a tally.
type Pointers {
  from_leaves: List<Page> = [],
  others: List<Page> = [],
  tally: Map<Page, Int> = Map(),  // Of those that have led to each shared large value.
}

// Returns a page that has no references but the tree's own.
fn Pointers.next_own_page(edit self, counts: Space) -> Page? {
  while @from_leaves.pop() is some(page) {
    if counts.count(page) <= 1 { return page }
    @tally.increment(page)
    if @tally[page] >= counts.count(page) { return page }
  }

  while @others.pop() is some(page) {
    if counts.count(page) <= 1 { return page }
  }

  none
}

// A count of 1 doesn't make a page a tree's own, since counts are lazy and a page above it may be
// shared. Each page on the way from the root has to be its own too. So this reads no shared page.
fn unshared_pages<D: PageDisk>(
  edit pool: Pool<D>,
  edit seen: Visits,
  take pointers: Pointers,
  is_deleted: Bool,
) -> List<Page> fails Error {
  var owned = List<Page>()
  while pointers.next_own_page(pool.space) is some(page) {
    seen.add(page)
    if follow(edit pool, page, 0, edit pointers, is_deleted) { owned.push(page) }
  }

  owned
}

// Adds a page's pointers from this place on, or returns false if it's a deleted table's damaged
// page.
fn follow<D: PageDisk>(
  edit pool: Pool<D>,
  page: Page,
  first_place: Size,
  edit pointers: Pointers,
  is_deleted: Bool,
) -> Bool fails Error {
  pool.read(page, found => {
    edit out = if found.kind() is :leaf { pointers.from_leaves } else { pointers.others }
    found.add_pointers(first_place, edit out)
  }) catch :damaged(_) {
    // If it has no references, the fault is in the forged page that led here, which is already
    // listed.
    if is_deleted and pool.space.count(page) > 0 { return false }
    fail Error.damaged(page)
  }

  true
}
