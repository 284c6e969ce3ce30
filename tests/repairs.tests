// Merges tables that have damaged large values.

import ../clones { Conflicts, Merged, SimulatedDisk, Store }
import ./helpers { TestStore, damaged }

fn film(mark: Int) -> List<u8> {
  List.filled_by(40_000, at => u8.wrap(at / 30_000 * mark + at))
}

// The three tables share one film, whose pages are returned in order.
fn store_with_film() -> (TestStore, List<u32>) {
  var store = Store.format(SimulatedDisk(1000))
  store.create("films")
  store.put("films", "film", film(0))
  pages = copy store.own_pages("films")[1..]
  for name in ["base", "run"] { store.clone("films", name) }
  (store, pages)
}

fn store_with_repaired_run() -> TestStore {
  var (store, pages) = store_with_film()
  store = damaged(store, [pages[4]])
  store.put("run", "film", film(0))
  store.put("run", "a", "1")
  store
}

test "a value that was repaired in the run is merged back" {
  var store = store_with_repaired_run()
  expect store.merge("base", "run", "films") == Merged { added: 1, changed: 1 }
  expect store.get("films", "film") == film(0)
  expect store.diff("base", "run", "", (_, _) => true) fails :damaged(_)
}

test "it's no change if the target made the same repair, and a conflict if it made another" {
  var store = store_with_repaired_run()
  store.put("films", "film", film(1))
  expect store.merge("base", "run", "films") fails Conflicts { keys } and keys == ["film".bytes]
  store.put("films", "film", film(0))
  expect store.merge("base", "run", "films") == Merged { added: 1 }
}

test "damage that's found in the source's value still fails the merge" {
  var store = store_with_film().0
  store.put("run", "film", film(0))
  first = store.own_pages("run")[0]
  store = damaged(store, [first])
  expect store.merge("base", "run", "films") fails :damaged(page) and page == first
  expect store.get("films", "film") == film(0) and store.commit() succeeds
}
