// Each number that a commit saves is taken past what one byte holds, and two if it can be.

import ../clones { SimulatedDisk, Store }
import ./audit { audit }
import ./helpers { add_catalog, entries, restarted }
import ./model { Model, expect_no_leak, expect_sound }

test "a page with hundreds or thousands of references keeps them all through a restart" {
  clones = each(300, 66_000)
  var store = Store.format(SimulatedDisk(20_000))
  add_catalog(edit store, 100)
  original = entries(edit store, "catalog")
  pages = store.own_pages("catalog")
  for run in 0..clones { store.clone("catalog", "{run}") }
  store.commit()

  // With too low a count, the catalog's pages would go early, and with too high a one, never.
  store = restarted(store)
  for run in 1..clones { store.delete("{run}") }
  expect store.reclaim(clones) and store.own_pages("catalog").is_empty()
  store.delete("0")
  expect store.reclaim(1) and store.own_pages("catalog") == pages
  store.commit()
  expect audit(store.disk()).tables == Map.of_pairs([("catalog", original)])
}

test "a deletion resumes at the right place in a page with hundreds of pointers" {
  var store = Store.format(SimulatedDisk(1000, 32_768))
  store.create("catalog")
  for number in 0..300 { store.put("catalog", "{number}", [u8.wrap(number); 9000]) }

  // Now each table has a leaf of its own, and the two share all the large values.
  store.clone("catalog", "run")
  store.put("run", "note", "")
  store.delete("run")
  steps = each(256, 257, 290)
  expect not store.reclaim(1 + steps)
  store.commit()

  store = restarted(store)
  expect audit(store.disk()).own_pages.get("catalog")?.size == 1 + steps
  expect store.report().deleted[0].own_pages.size == 1
  expect not store.reclaim(300 - steps) and store.reclaim(1)
  store.commit()
  expect audit(store.disk()).tree_pages.size == 301 and store.own_pages("catalog").size == 301
}

test "a branch with hundreds of children is searched, copied and released at each of them" {
  var store = Store.format(SimulatedDisk(2000, 8192)), rows = Map<List<u8>, List<u8>>()
  store.create("catalog")
  for number in 0..1200 {
    rows[u16(number).be_bytes()] = List.filled(2000, u8.wrap(number))
    store.put("catalog", u16(number).be_bytes(), [u8.wrap(number); 2000])
  }

  // That's a root and 400 leaves. The run copies all of them but the first.
  expect store.own_pages("catalog").size == 401
  var model: Model = Map.of_pairs([("catalog", rows)])
  store.clone("catalog", "run")
  for number in 3..1200 {
    rows[u16(number).be_bytes()] = []
    store.put("run", u16(number).be_bytes(), [])
  }

  model["run"] = rows
  store.commit()
  expect_sound(edit store, model)

  store.delete("catalog")
  _ = model.swap_remove("catalog")
  expect not store.reclaim(700)
  store.commit()
  store = restarted(store)
  expect_sound(edit store, model)
  expect_no_leak(edit store)
}

test "a table's size outlasts a restart" {
  var store = Store.format(SimulatedDisk(10_000))
  store.create("t")
  for number in 0..66_000 { store.put("t", u32(number).be_bytes(), "") }
  store.commit()
  store = restarted(store)
  expect store.size("t") == 66_000 and audit(store.disk()).tables.get("t")?.size == 66_000
}

test "a root, a deletion's place and the store's own records outlast a restart, high up on the disk" {
  var store = Store.format(SimulatedDisk(100_000, 512))
  store.create("filler")
  store.put("filler", "film", List.filled(66_000 * 496, 1))
  add_catalog(edit store, 100)
  original = entries(edit store, "catalog")
  store.clone("catalog", "run")
  store.put("run", "film", [2; 3000])
  store.delete("run")
  expect not store.reclaim(2)
  store.commit()
  before = store.report()
  expect before.tables[0].own_pages[0] > 65_536 and before.deleted[0].own_pages[0] > 65_536

  store = restarted(store)
  expect store.report() == before and store.reclaim(100)
  expect entries(edit store, "catalog") == original
}

test "the longest name outlasts a restart" {
  var store = Store.format(SimulatedDisk(100, each(512, 4096, 32_768)))
  names = List.filled_by(30, number => "é".repeat(119) + number.zero_pad(2))
  store.create(names[0])
  for name in names[1..] { store.clone(names[0], name) }
  store.commit()
  expect restarted(store).tables() == names
}
