// Copies one entry to another key or table.

import ../clones { Merged, SimulatedDisk, Store }
import ../disk { PageDisk }
import ./audit { Damage, audit }
import ./helpers {
  TestStore, add_catalog, asset, differences, entries, fill, listed, restarted, small_store,
  store_with_catalog, with_bad_checksums,
}
import ./model { contents, expect_no_leak, expect_sound, model_of }
import ./outages { Outage, cuts_in_work, expect_all_or_none }

fn two_tables() -> TestStore {
  var store = Store.format(SimulatedDisk(100))
  for name in ["catalog", "run"] { store.create(name) }
  store.put("catalog", "a", "1")
  store.put("catalog", "e", "")
  store
}

test "a copy adds or replaces the target's entry, unless the source key is missing" {
  var store = two_tables()
  expect store.copy_entry("catalog", "a", "run", "b") and listed(edit store, "run") == "b=1"
  expect not store.copy_entry("catalog", "z", "run", "b") and listed(edit store, "run") == "b=1"
  expect store.copy_entry("catalog", "e", "run", "b") and listed(edit store, "run") == "b="
  expect store.size("run") == 1 and listed(edit store, "catalog") == "a=1 e="
}

test "a copy in the same table keeps its value when the original is replaced" {
  var store = Store.format(SimulatedDisk(100))
  store.create("t")
  store.put("t", "a", "1")
  store.copy_entry("t", "a", "t", "b")
  store.put("t", "a", "2")
  expect listed(edit store, "t") == "a=2 b=1" and store.size("t") == 2
}

test "a copy needs both of its tables, and a target key that's short enough" {
  var store = two_tables()
  (key, report) = (each("a", "z"), store.report())
  expect store.copy_entry("x", key, "run", "b") fails :no_such_table("x")
  expect store.copy_entry("catalog", key, "y", "b") fails :no_such_table("y")
  expect store.copy_entry("catalog", key, "run", "k".repeat(999)) fails :key_too_long(998)
  expect store.copy_entry("run", "k".repeat(999), "run", "k".repeat(999)) fails :key_too_long(998)
  expect not store.copy_entry("catalog", "k".repeat(999), "run", "b")
  expect store.report() == report and store.size("run") == 0

  expect store.copy_entry("catalog", "a", "run", "k".repeat(998))
  expect listed(edit store, "run") == "{"k".repeat(998)}=1"
}

test "a copy checks its source table, then its target table, and then its target key" {
  var store = store_with_catalog()
  expect store.copy_entry("x", "0000", "y", "k".repeat(999)) fails :no_such_table("x")
  expect store.copy_entry("catalog", "0000", "y", "k".repeat(999)) fails :no_such_table("y")
}

test "a full disk refuses a copy, unless it's onto itself or from a missing key" {
  var store = two_tables(), refused = "00000"
  store.put("catalog", "film", [1; 9000])
  loop {
    store.put("run", refused, [9; 100]) catch :disk_full { break }
    refused = store.size("run").zero_pad(5)
  }

  (model, report) = (model_of(edit store), store.report())
  expect store.copy_entry("run", "00000", "run", refused) fails :disk_full
  expect store.copy_entry("catalog", "film", "run", refused) fails :disk_full
  for key in ["a", "film"] { expect store.copy_entry("catalog", key, "catalog", key) }
  expect not store.copy_entry("catalog", "z", "run", refused)
  expect not store.copy_entry("catalog", "z", "catalog", "z")
  expect model_of(edit store) == model and store.report() == report
  store.commit()
  expect_sound(edit store, model)
}

test "a copy is durable only after a commit" {
  var store = two_tables()
  store.commit()
  store.copy_entry("catalog", "a", "run", "b")
  is_committed = each(false, true)
  if is_committed { store.commit() }
  store = restarted(store)
  expect listed(edit store, "run") == if is_committed { "b=1" } else { "" }
}

// No two of its pages are alike.
fn footage(size: Size) -> List<u8> { List.filled_by(size, at => u8.wrap(at % 251 + at / 4001)) }

// Two unrelated tables, a film of 981 pages, and just 100 pages to spare.
fn crowded_disk() -> SimulatedDisk {
  var store = Store.format(SimulatedDisk(1200))
  for name in ["catalog", "run"] {
    store.create(name)
    for number in 0..1000 {
      store.put(name, "key {number.zero_pad(4)}", [name.bytes[0]; 100])
    }
  }

  store.put("catalog", "film", footage(4_000_000))
  fill(edit store, free_pages: 100)
  expect store.report().free_pages == 100
  store.commit()
  store.close()
}

test "a large value is copied with few reads and little room, and outlives its source" {
  var store = Store.open(crowded_disk())
  reads = store.disk().reads
  expect store.copy_entry("catalog", "film", "run", "intro") and store.disk().reads - reads < 20
  expect store.size("run") == 1001 and store.get("run", "intro") == footage(4_000_000)

  store.delete("catalog")
  expect store.reclaim(10_000)
  store.commit()
  expect store.get("run", "intro") == footage(4_000_000)
  free_pages = store.report().free_pages
  expect store.remove("run", "intro") and store.report().free_pages == free_pages + 981
}

// The table has a leaf, and a value of five pages that three keys share.
fn store_with_stand_ins() -> TestStore {
  var store = small_store()
  store.create("t")
  store.put("t", "a", footage(2000))
  for key in ["b", "c"] { store.copy_entry("t", "a", "t", key) }
  store
}

test "a table whose entries share a large value can be scanned, compared and merged" {
  var store = store_with_stand_ins()
  for name in ["empty", "twin"] { store.create(name) }
  rows = ["a", "b", "c"].map(key => (copy key.bytes, footage(2000)))
  for (key, value) in rows { store.put("twin", key, value) }
  expect entries(edit store, "t") == rows
  expect differences(edit store, "t", "twin").is_empty()
  expect differences(edit store, "twin", "t").is_empty()

  // Each of these has the shared value second in another of a merge's three comparisons.
  expect store.merge("t", "twin", "empty") == Merged {}
  expect store.merge("empty", "twin", "t") == Merged {}
  expect store.merge("twin", "empty", "t") == Merged { removed: 3 }
  expect_no_leak(edit store)
}

test "a large value that only one table's entries share is that table's own" {
  var store = store_with_stand_ins()
  pages = store.own_pages("t")
  expect pages.size == 6 and store.report().shared_pages == 0

  store.create("other")
  store.copy_entry("t", "b", "other", "d")
  expect store.own_pages("t").size == 1 and store.report().shared_pages == 5
  store.remove("other", "d")

  // At each step of its deletion, the report lists all that's left of it.
  store.delete("t")
  expect store.report().deleted[0].own_pages == pages
  while not store.reclaim(1) { expect store.report().shared_pages == 0 }
  expect_no_leak(edit store)
}

test "replacing or removing any entry that shares a large value leaves the others alone" {
  var store = store_with_stand_ins()
  if each(false, true) { store.clone("t", "run") }
  if each(false, true) { store.commit() }
  var model = model_of(edit store)
  (first, change) = (each(0..3), each(0..3))
  for step in 0..3 {
    key = ["a", "b", "c"][(first + step) % 3]

    // The key gets the value that it already shares, which mustn't be freed on the way.
    store.copy_entry("t", "c", "t", key)
    if change == 0 {
      store.remove("t", key)
      _ = model["t"].swap_remove(key.bytes)
    } else {
      model["t"][key.bytes] = if change == 1 { footage(10) } else { List.filled(2000, 7) }
      store.put("t", key, model["t"][key.bytes])
    }

    store.commit()
    expect_sound(edit store, model)
  }
}

test "a value is stored as a put would store it, whichever key makes it large" {
  var store = small_store()
  for name in ["source", "copied", "put"] { store.create(name) }
  (from, to) = ("f".repeat(each(0, 1, 50, 102)), "t".repeat(each(0, 1, 50, 102)))

  // A leaf's cell holds up to 114 bytes of key and value.
  value = footage(each(12, 13, 64, 65, 113, 114, 115))
  store.put("source", from, value)
  store.put("put", to, value)
  expect store.copy_entry("source", from, "copied", to) and store.get("copied", to) == value
  expect store.merge("copied", "put", "source") == Merged {}
  expect store.report().shared_pages == Int(min(from.size, to.size) + value.size > 114)

  store.delete("source")
  expect store.reclaim(10) and store.own_pages("copied").size == store.own_pages("put").size
  store.commit()
  expect_sound(edit store, model_of(edit store))
}

test "wherever the power fails in a copy and its commit, all of it is left or none" {
  set_time_limit(120s)
  start = crowded_disk()
  var store = Store.open(start)
  before = model_of(edit store)
  var after = copy before
  after["run"]["intro".bytes] = footage(4_000_000)
  cuts = cuts_in_work(start, cache_pages: 4, work: (edit opened) => {
    opened.copy_entry("catalog", "film", "run", "intro")
    opened.commit()
  })

  expect cuts.interrupted.size > 12
  expect_all_or_none(cuts, each(Outage.all), before, after)
}

test "wherever the disk fills, a copy is refused just when a put would be, and changes nothing" {
  set_time_limit(120s)

  // Beside the longer key, the first value stays small, the second grows large, and the third is.
  (size, key) = (each(10, 100, 2000), "{asset(20)}+")
  var refusals = 0
  for page_count in 40..60 {
    var stores = List.filled_by(2, _ => {
      var store = small_store(u32(page_count), cache_pages: 4)
      store.create("source")
      store.put("source", "a", footage(size))
      add_catalog(edit store, 40) catch :disk_full {}
      store.commit()
      store
    })

    was_put = stores[1].put("catalog", key, footage(if size == 2000 { 10 } else { size })) succeeds
    edit store = stores[0]
    var (model, report) = (model_of(edit store), store.report())
    if was_put {
      expect store.copy_entry("source", "a", "catalog", key)
      model["catalog"][key.bytes] = footage(size)
    } else {
      expect store.copy_entry("source", "a", "catalog", key) fails :disk_full
      expect store.report() == report
      refusals += 1
    }

    store.commit()
    expect_sound(edit store, model)
  }

  expect 0 < refusals < 20
}

test "a copy fails for a damaged page that it needs, and the store goes on" {
  var store = small_store()
  for name in ["source", "target"] { store.create(name) }
  leaves = store.own_pages("source") + store.own_pages("target")

  // The value is large beside its own key and the long one, but small beside the short one.
  (from, long) = ("f".repeat(100), "t".repeat(100))
  store.put("source", from, footage(50))
  (page, to) = (each(leaves + store.own_pages("source")), each("t", long))
  model = model_of(edit store)
  store = with_bad_checksums(store, [page])
  if leaves.has(page) or to == "t" {
    expect store.copy_entry("source", from, "target", to) fails :damaged(named) and named == page
    store.commit()
    expect audit(store.disk()).tables == contents(model)
  } else {
    expect store.copy_entry("source", from, "target", to)
    expect store.get("target", to) fails :damaged(named) and named == page
  }
}

test "a damaged value that entries share is kept back when a copy replaces the last of them" {
  var store = store_with_stand_ins()
  store.create("spare")
  store.put("spare", "good", List.filled(each(1, 2000), 7))
  value_pages = store.own_pages("t")[1..]
  (at, good) = (each(0..5), store.get("spare", "good") else never)
  damage: Damage = Map.of_pairs([(value_pages[at], 0)])
  var model = model_of(edit store)
  store = with_bad_checksums(store, damage.keys())
  for key in ["b", "a", "c"] {
    expect store.report() fails :damaged(named) and named == value_pages[at]
    store.copy_entry("spare", "good", "t", key)
    model["t"][key.bytes] = good
  }

  store.commit()
  expect store.report().damaged_pages == 1
  expect_sound(edit store, model, damage)
}
