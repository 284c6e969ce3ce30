// Which pages each table alone holds.

import unicode
import ../disk { PageDisk }
import ./errors { Error }
import ./node
import ./pool { Pool }
import ./space { Page }

pub data Holding {
  name: Text,
  own_pages: List<u32>,  // Those that no other table can reach, in ascending order.
}

// Each of the disk's pages is in just one of these.
pub data Report {
  tables: List<Holding>,  // Sorted by name.
  shared_pages: Int,
  ledger_pages: Int,  // The header, the counts and the list of roots.
  free_pages: Int,    // With those that were freed since the last commit.
}

Report is Shown {
  fn text(self) -> Text {
    var rows: List<List<Text>> = [["held by", "pages"]]
    for holding in @tables {
      rows.push(["{holding.name} alone", holding.own_pages.size.with_commas()])
    }

    rows.push(["several tables", @shared_pages.with_commas()])
    rows.push(["the store itself", @ledger_pages.with_commas()])
    rows.push(["nothing (free)", @free_pages.with_commas()])
    unicode.format_table(rows, [:left, :right])
  }
}

// A count of 1 doesn't make a page a tree's own, since counts are lazy and a page above it may be
// shared. It has to be 1 all the way from the root. So this reads only the pages that it returns.
pub fn own_pages<D: PageDisk>(edit pool: Pool<D>, root: Page) -> List<Page> fails Error {
  var pointers: List<Page> = [root], owned = List<Page>()
  while pointers.pop() is some(page) {
    if pool.space.count(page) > 1 { continue }
    owned.push(page)
    node.add_pointers(pool.read(page), 0, edit pointers)
  }

  owned.sorted()
}
