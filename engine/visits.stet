// Keeps a walk over the disk from going around in circles, or over the same pages many times.
//
// A table has just one way to each of its pages, and no two tables can each hold a page alone. So a
// call that meets a page twice has followed a forged pointer or count.

import ./errors { Error }
import ./space { Page }

pub type Visits { pub readonly pages: Set<Page> }

pub fn Visits.new() -> Visits { Visits { pages: Set() } }

pub fn Visits.add(edit self, page: Page) fails Error {
  claim fails == (old @pages).has(page)
  claim every other: Page {
    @pages.has(other) == (other == page or (old @pages).has(other))
  }

  if not @pages.add(page) { fail Error.damaged(page) }
}
