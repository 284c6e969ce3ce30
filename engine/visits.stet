// Keeps a walk over the disk from going around in circles, or over the same pages many times.
//
// A table has just one way to each of its nodes, and no two tables can each hold a page alone. So a
// call that meets a page twice has followed a forged pointer or count, unless it has come back to a
// large value that several entries share.

import ./errors { Error }
import ./space { Page }

pub type Visits {
  pub readonly pages: Set<Page>,
  returns: Map<Page, Int> = Map(),  // How often the walk has come back to each large value.
}

pub fn Visits.new() -> Visits { Visits { pages: Set() } }

pub fn Visits.add(edit self, page: Page) fails Error {
  claim fails == (old @pages).has(page)
  claim every other: Page {
    @pages.has(other) == (other == page or (old @pages).has(other))
  }

  if not @pages.add(page) { fail Error.damaged(page) }
}

// Whether the walk has been to a large value's first page before. It may come once for each of that
// page's references. When it comes back, it needs new Visits for the value's pages.
pub fn Visits.comes_back_to(edit self, first: Page, references: u32) -> Bool fails Error {
  if not @pages.has(first) { return false }
  @returns.increment(first)
  if @returns[first] >= references { fail Error.damaged(first) }
  true
}
