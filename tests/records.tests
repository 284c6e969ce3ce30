// Damages the pages of the store's own records.

import ../clones { Store }
import ./audit { record_pages }
import ./helpers { flipped, store_with_catalog }
import ./model { expect_no_leak }

test "a store outlasts damage to any page of its records, and then to another" {
  set_time_limit(120s)
  var store = store_with_catalog()
  store.clone("catalog", "run")
  store.put("run", "a", "1")
  store.commit()
  (report, first) = (store.report(), store.close())
  for page in record_pages(first) {
    store = Store.open(flipped(first, [page]))
    expect store.size("catalog") == 1000 and store.size("run") == 1001 and store.report() == report
    store.put("run", "b", "2")
    store.commit()
    second = store.close()
    for other in record_pages(second) {
      store = Store.open(flipped(second, [other]))
      expect store.size("catalog") == 1000 and store.size("run") == 1002
      expect_no_leak(edit store)
      expect store.report().shared_pages == 0
    }
  }
}
