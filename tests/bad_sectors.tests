// Has the disk say that one page is unreadable.

import ../clones { SimulatedDisk, Store }
import ./audit { record_pages }
import ./helpers { entries, store_with_catalog }

fn unreadable(take disk: SimulatedDisk, page: u32) -> SimulatedDisk {
  disk.make_unreadable(page)
  disk
}

const second_leaf: u32 = 3

fn disk_with_two_tables() -> SimulatedDisk {
  var store = store_with_catalog()
  store.create("other")
  store.put("other", "a", "1")
  store.commit()
  store.close()
}

test "an unreadable leaf is reported as damaged, and stops no deletion" {
  var store = Store.open(unreadable(disk_with_two_tables(), second_leaf))
  expect store.get("catalog", "0040") fails :damaged(page) and page == second_leaf
  expect store.get("catalog", "0000") is not none
  for name in ["catalog", "other"] { store.delete(name) }
  expect store.reclaim(1000)
  expect store.report().damaged_pages == 1 and store.report().shared_pages == 0
}

test "a store opens, and can be formatted, whichever page of its records is unreadable" {
  start = store_with_catalog().close()
  disk = unreadable(start, each(record_pages(start)))
  var store = Store.open(disk)
  expect entries(edit store, "catalog").size == 1000
  expect Store.open(Store.format(disk).close()).tables().is_empty()
}
