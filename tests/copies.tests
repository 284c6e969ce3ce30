// Copies one entry to another key or table.

import ../clones { SimulatedDisk, Store }
import ../disk { PageDisk }
import ./helpers { TestStore, listed, restarted }
import ./model { expect_sound, model_of }

fn two_tables() -> TestStore {
  var store = Store.format(SimulatedDisk(100))
  for name in ["catalog", "run"] { store.create(name) }
  store.put("catalog", "a", "1")
  store.put("catalog", "e", "")
  store
}

test "a copy adds or replaces the target's entry, unless the source key is missing" {
  var store = two_tables()
  expect store.copy_entry("catalog", "a", "run", "b") and listed(edit store, "run") == "b=1"
  expect not store.copy_entry("catalog", "z", "run", "b") and listed(edit store, "run") == "b=1"
  expect store.copy_entry("catalog", "e", "run", "b") and listed(edit store, "run") == "b="
  expect store.size("run") == 1 and listed(edit store, "catalog") == "a=1 e="
}

test "a copy in the same table keeps its value when the original is replaced" {
  var store = Store.format(SimulatedDisk(100))
  store.create("t")
  store.put("t", "a", "1")
  store.copy_entry("t", "a", "t", "b")
  store.put("t", "a", "2")
  expect listed(edit store, "t") == "a=2 b=1" and store.size("t") == 2
}

test "a copy needs both of its tables, and a target key that's short enough" {
  var store = two_tables()
  (key, report) = (each("a", "z"), store.report())
  expect store.copy_entry("x", key, "run", "b") fails :no_such_table("x")
  expect store.copy_entry("catalog", key, "y", "b") fails :no_such_table("y")
  expect store.copy_entry("catalog", key, "run", "k".repeat(999)) fails :key_too_long(998)
  expect store.copy_entry("run", "k".repeat(999), "run", "k".repeat(999)) fails :key_too_long(998)
  expect not store.copy_entry("catalog", "k".repeat(999), "run", "b")
  expect store.report() == report and store.size("run") == 0

  expect store.copy_entry("catalog", "a", "run", "k".repeat(998))
  expect listed(edit store, "run") == "{"k".repeat(998)}=1"
}

test "a full disk refuses a copy, unless it's onto itself or from a missing key" {
  var store = two_tables(), refused = "00000"
  loop {
    store.put("run", refused, [9; 100]) catch :disk_full { break }
    refused = store.size("run").zero_pad(5)
  }

  (model, report) = (model_of(edit store), store.report())
  expect store.copy_entry("run", "00000", "run", refused) fails :disk_full
  expect store.copy_entry("catalog", "a", "catalog", "a")
  expect not store.copy_entry("catalog", "z", "run", refused)
  expect not store.copy_entry("catalog", "z", "catalog", "z")
  expect model_of(edit store) == model and store.report() == report
  store.commit()
  expect_sound(edit store, model)
}

test "a copy is durable only after a commit" {
  var store = two_tables()
  store.commit()
  store.copy_entry("catalog", "a", "run", "b")
  is_committed = each(false, true)
  if is_committed { store.commit() }
  store = restarted(store)
  expect listed(edit store, "run") == if is_committed { "b=1" } else { "" }
}
