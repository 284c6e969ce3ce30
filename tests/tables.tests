import ../clones { SimulatedDisk, Store, cut_power_after }
import ./helpers { add_catalog, asset, entries, small_store }

test "writing to a clone changes neither its source nor its siblings" {
  var store = small_store()
  add_catalog(edit store, 300)
  original = entries(edit store, "catalog")
  for name in ["a", "b", "c"] { store.clone("catalog", name) }
  store.put("a", asset(7), "changed")
  store.put("a", "new", "added")
  expect store.remove("b", asset(7))

  expect store.get("a", asset(7)) == "changed".bytes and store.get("b", asset(7)) is none
  expect entries(edit store, "catalog") == original and entries(edit store, "c") == original
  expect ["a", "b", "c"].map(name => store.size(name)) == [301, 299, 300]
  expect store.tables() == ["a", "b", "c", "catalog"]
}

test "writing to the source doesn't change a clone, or a clone of that" {
  var store = small_store()
  add_catalog(edit store, 300)
  original = entries(edit store, "catalog")
  store.clone("catalog", "child")
  store.clone("child", "grandchild")
  for number in 0..300 { store.remove("catalog", asset(number)) }
  for number in 0..300 { store.put("child", asset(number), "") }
  expect entries(edit store, "catalog").is_empty() and entries(edit store, "grandchild") == original
}

test "a name has to be known, or else new and short enough" {
  var store = small_store()
  store.create("a")
  expect store.create("a") fails :name_taken("a")
  expect store.clone("a", "a") fails :name_taken("a")
  expect store.clone("b", "c") fails :no_such_table("b")
  expect store.get("b", "key") fails :no_such_table("b")
  expect store.clone("a", "x".repeat(241)) fails :name_too_long(240)
  store.clone("a", "x".repeat(240))
  expect store.tables() == ["a", "x".repeat(240)]
}

test "a key can be empty, or as long as the page size allows" {
  (page_size, limit) = each((512, 102), (4096, 998), (32_768, 8166))
  var store = Store.format(SimulatedDisk(1000, page_size))
  store.create("t")
  expect store.max_key_size() == limit
  expect store.put("t", "k".repeat(limit + 1), "") fails :key_too_long(limit)
  expect store.get("t", "k".repeat(limit + 1)) is none

  store.put("t", "", "empty")
  for number in 0..60 { store.put("t", number.zero_pad(limit), "v".repeat(number)) }
  expect store.get("t", "") == "empty".bytes and store.size("t") == 61
  for number in 0..60 {
    expect store.get("t", number.zero_pad(limit)) == "v".repeat(number).bytes
  }
}

data Enough {}

test "a scan passes on its closure's failure" {
  var store = small_store()
  add_catalog(edit store, 3)
  expect store.scan("catalog", "", (_, value) => if value == "v1".bytes {
    fail Enough {}
  } else {
    true
  }) fails Enough {}

  expect store.size("catalog") == 3
}

test "a change that the disk interrupts stops all further use" {
  var store = small_store()
  add_catalog(edit store, 3)
  cut_power_after(edit store, 0)
  expect store.put("catalog", "big", [7; 9000]) fails :disk_failed("the power is off")
  cut_power_after(edit store, 99)
  expect store.get("catalog", "big") fails :must_reopen
  expect store.create("other") fails :must_reopen
  expect store.tables() fails :must_reopen
}

test "a read that fails stops all further use, since the disk may have lost earlier writes" {
  var store = small_store()
  add_catalog(edit store, 300)
  cut_power_after(edit store, 0)
  expect store.get("catalog", asset(0)) fails :disk_failed("the power is off")
  cut_power_after(edit store, 999)
  expect store.commit() fails :must_reopen
  expect store.reclaim(1) fails :must_reopen
}
