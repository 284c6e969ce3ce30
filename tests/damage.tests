// Flips a bit in some pages, and then gives up the references to them.

import ../clones { SimulatedDisk, Store }
import ./helpers { TestStore, damaged, restarted }

fn new_store() -> TestStore { Store.format(SimulatedDisk(200)) }

fn shared_and_damaged(edit store: TestStore) -> (Int, Int) {
  report = store.report()
  (report.shared_pages, report.damaged_pages)
}

test "a damaged page stops neither its own table's deletion nor the next" {
  var store = new_store()
  for name in ["a", "b"] {
    store.create(name)
    store.put(name, "key", "value")
  }

  (a_pages, b_pages) = (store.own_pages("a"), store.own_pages("b"))
  store = damaged(store, a_pages)
  for name in ["a", "b"] { store.delete(name) }
  expect store.report().deleted.map(holding => holding.own_pages) == [[], b_pages]
  expect b_pages.size == 1 and shared_and_damaged(edit store) == (1, 0)

  expect store.reclaim(100)
  store.commit()
  store = restarted(store)
  expect store.tables().is_empty() and store.report().deleted.is_empty()
  expect shared_and_damaged(edit store) == (0, 1)
}
