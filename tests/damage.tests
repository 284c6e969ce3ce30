// Flips a bit in some pages, and then gives up the references to them.

import ../clones { SimulatedDisk, Store, cut_power_after, default_cache_pages }
import ../disk { PageDisk }
import ./audit { Damage, audit }
import ./helpers {
  TestStore, damaged, entries, fill, restarted, second_leaf, store_with_catalog, with_bad_checksums,
}
import ./model { Model, expect_sound }
import ./outages { Outage, after_outage, cuts_in_work }

const disk_pages = 200

fn new_store() -> TestStore { Store.format(SimulatedDisk(disk_pages)) }

fn shared_and_damaged(edit store: TestStore) -> (Int, Int) {
  report = store.report()
  (report.shared_pages, report.damaged_pages)
}

test "a damaged page stops neither its own table's deletion nor the next" {
  var store = new_store()
  for name in ["a", "b"] {
    store.create(name)
    store.put(name, "key", "value")
  }

  (a_pages, b_pages) = (store.own_pages("a"), store.own_pages("b"))
  store = damaged(store, a_pages)
  for name in ["a", "b"] { store.delete(name) }
  expect store.report().deleted.map(holding => holding.own_pages) == [[], b_pages]
  expect b_pages.size == 1 and shared_and_damaged(edit store) == (1, 0)

  expect store.reclaim(100)
  store.commit()
  store = restarted(store)
  expect store.tables().is_empty() and store.report().deleted.is_empty()
  expect shared_and_damaged(edit store) == (0, 1)
}

// Returns the table's root, and the leaves that it alone holds. The store has to be committed.
fn root_and_leaves(edit store: TestStore, name: Str) -> (u32, List<u32>) {
  var disk = copy store.disk(), bytes = [u8(0); 4096]
  pages = store.own_pages(name)
  [root] = pages.filter(page => {
    disk.read(page, edit bytes)
    bytes[0] == 1
  }) else panic("the table has one branch")

  (root, pages.filter(page => page != root))
}

// Deletes the table if it's still there, with a commit after each step.
fn finish_deletion(edit store: TestStore, name: Str) {
  if store.tables().has(name) {
    store.delete(name)
    store.commit()
  }

  loop {
    is_done = store.reclaim(1)
    store.commit()
    if is_done { return }
  }
}

// The store's own records may grow or shrink by a commit, so their pages are counted as free.
fn unused_pages(edit store: TestStore) -> Int {
  report = store.report()
  report.free_pages + report.ledger_pages
}

test "a deletion frees all of a table but a damaged leaf" {
  var store = store_with_catalog(disk_pages)
  (_, leaves) = root_and_leaves(edit store, "catalog")
  unused = unused_pages(edit store)
  store = damaged(store, [each(leaves)])
  finish_deletion(edit store, "catalog")
  expect unused_pages(edit store) == unused + leaves.size
  expect shared_and_damaged(edit store) == (0, 1)
}

test "the pages below a damaged root stay in use, and count as shared" {
  var store = store_with_catalog(disk_pages)
  (root, leaves) = root_and_leaves(edit store, "catalog")
  unused = unused_pages(edit store)
  store = damaged(store, [root])
  finish_deletion(edit store, "catalog")
  expect unused_pages(edit store) == unused and shared_and_damaged(edit store) == (leaves.size, 1)
}

test "passing a clone's damaged root leaves its source whole" {
  var store = store_with_catalog(disk_pages)
  original = entries(edit store, "catalog")
  store.clone("catalog", "run")
  store.put("run", "0500", [2; 100])
  store.commit()
  root = root_and_leaves(edit store, "run").0
  store = damaged(store, [root])
  finish_deletion(edit store, "run")
  expect original.size == 1000 and entries(edit store, "catalog") == original
  expect store.own_pages("catalog").size == 2

  unused = unused_pages(edit store)
  finish_deletion(edit store, "catalog")
  expect unused_pages(edit store) == unused + 2 and store.report().damaged_pages == 1
}

fn store_with_damaged_leaf() -> TestStore {
  var store = store_with_catalog(disk_pages)
  leaves = root_and_leaves(edit store, "catalog").1
  damaged(store, [leaves[leaves.size / 2]])
}

test "a damaged leaf is counted once, wherever the power fails in its table's deletion" {
  set_time_limit(120s)
  start = store_with_damaged_leaf().close()
  cuts =
    cuts_in_work(start, default_cache_pages, (edit store) => finish_deletion(edit store, "catalog"))
  expect cuts.interrupted.size > 200
  outage = each(Outage.all)
  for operations, disk in cuts.interrupted {
    var store = Store.open(after_outage(disk, outage, operations))
    finish_deletion(edit store, "catalog")
    expect unused_pages(edit store) == disk_pages - 1 and shared_and_damaged(edit store) == (0, 1)
  }
}

test "a full disk gets past a damaged page, and doesn't use it again when it's refilled" {
  var store = store_with_damaged_leaf()
  fill(edit store, "first", value_size: 900)
  first = entries(edit store, "first")
  finish_deletion(edit store, "catalog")
  expect shared_and_damaged(edit store) == (0, 1) and entries(edit store, "first") == first

  if each(false, true) { store = restarted(store) }
  fill(edit store, "second", value_size: 900)
  store.commit()
  for name in store.tables() { finish_deletion(edit store, name) }
  expect unused_pages(edit store) == disk_pages - 1 and shared_and_damaged(edit store) == (0, 1)
}

// The table's only page is damaged.
fn store_with_damaged_table() -> (TestStore, u32) {
  var store = new_store()
  store.create("t")
  page = store.own_pages("t")[0]
  (damaged(store, [page]), page)
}

test "a live table's damaged page fails the calls that need it" {
  var (store, page) = store_with_damaged_table()
  expect store.get("t", "key") fails :damaged(page)
  expect store.put("t", "key", "value") fails :damaged(page)
  expect store.own_pages("t") fails :damaged(page)
  expect store.report() fails :damaged(page)
  store.delete("t")
  expect shared_and_damaged(edit store) == (1, 0)
}

test "keeping a page back is durable only once it's committed" {
  var store = store_with_damaged_table().0
  store.delete("t")
  store.commit()
  expect store.reclaim(2) and shared_and_damaged(edit store) == (0, 1)
  store = restarted(store)
  expect shared_and_damaged(edit store) == (1, 0)
}

test "a failed disk isn't taken for damage by a report or a deletion" {
  var store = restarted(store_with_catalog(disk_pages))
  store.delete("catalog")
  store.commit()
  cut_power_after(edit store, each(0..3))
  if each(false, true) {
    expect store.report() fails :disk_failed(_)
  } else {
    expect store.reclaim(100) fails :disk_failed(_)
  }

  store = restarted(store)
  expect store.reclaim(100) and shared_and_damaged(edit store) == (0, 0)
}

// Returns a committed store, and the pages of its one value in order. A new store hands them out
// so.
fn store_with_value(size: Size) -> (TestStore, List<u32>) {
  var store = new_store()
  store.create("t")
  leaf = store.own_pages("t")[0]
  store.put("t", "film", List.filled(size, 1))
  store.commit()
  pages = store.own_pages("t").filter(page => page != leaf)
  (store, pages)
}

test "a damaged value can be replaced or removed" {
  var (store, pages) = store_with_value(10_000)
  unused = unused_pages(edit store)
  store = damaged(store, [pages[1]])
  expect pages.size == 3 and store.get("t", "film") fails :damaged(page) and page == pages[1]
  if each(false, true) {
    expect store.put("t", "film", "v") succeeds and store.get("t", "film") == "v".bytes
  } else {
    expect store.remove("t", "film") and store.get("t", "film") is none
  }

  expect unused_pages(edit store) == unused + 1 and shared_and_damaged(edit store) == (1, 1)
  expect store.commit() succeeds
}

type Sharing = not_shared | by_its_leaf | by_two_leaves

// Each way for a table to give up its reference to a value.
type Ending = replace(Size) | remove | delete

fn end_value(edit store: TestStore, name: Str, ending: Ending) {
  match ending {
    :replace(size) => store.put(name, "film", List.filled(size, 2))
    :remove => store.remove(name, "film")
    :delete => finish_deletion(edit store, name)
  }

  store.commit()
}

fn model_after(names: [Text], ending: Ending) -> Model {
  var rows = Map<List<u8>, List<u8>>()
  if ending is :delete { return Map() }
  if ending is :replace(size) { rows["film".bytes] = List.filled(size, 2) }
  Map.of(names, name => (name, rows))
}

test "however a damaged value's last reference goes, just its first damaged page is kept back" {
  set_time_limit(120s)
  var (store, pages) = store_with_value(each(4000, 8000, 12_000))
  sharing = each(Sharing.all)
  if sharing is not :not_shared { store.clone("t", "run") }
  if sharing is :by_two_leaves {
    store.put("run", "note", "")
    store.remove("run", "note")
  }

  var damage: Damage = Map()
  first = each(0..pages.size)
  for page in pages[first..] {
    if page == pages[first] or each(false, true) { damage[page] = 0 }
  }

  ending = each(Ending.replace(1), :replace(9000), :remove, :delete)
  model = model_after(store.tables(), ending)
  start = with_bad_checksums(store, damage.keys()).close()

  // While another table has the value, nothing is kept back.
  if sharing is not :not_shared {
    store = Store.open(start)
    end_value(edit store, "t", ending)
    expect audit(store.disk(), damage).kept_back.is_empty()
  }

  cuts = cuts_in_work(start, cache_pages: 2, work: (edit opened) => {
    for name in opened.tables() { end_value(edit opened, name, ending) }
  })

  for operations, disk in cuts.all() {
    store = Store.open(after_outage(disk, :mixed, operations), 8)
    for name in store.tables() { end_value(edit store, name, ending) }
    expect store.reclaim(100) and store.commit() succeeds
    expect_sound(edit store, model, damage)
    expect shared_and_damaged(edit store) == (pages.size - first - 1, 1)
  }
}

test "a removal that needs a damaged neighbor changes nothing, and the rest can be committed" {
  var store = damaged(store_with_catalog(disk_pages), [second_leaf]), removed = 0
  store.create("other")
  store.put("other", "a", "1")
  for number in 0..34 {
    _ = store.remove("catalog", number.zero_pad(4)) catch :damaged(page) {
      expect page == second_leaf
      continue
    }

    removed += 1
  }

  store.commit()
  store = restarted(store)
  expect store.get("other", "a") == "1".bytes and removed == 25 and store.size("catalog") == 975
  for number in 0..34 {
    expect (store.get("catalog", number.zero_pad(4)) is none) == (number < 25)
  }
}

test "a removal needs a neighbor only once its leaf would be under a quarter full" {
  // With 93 bytes, removing 0024 would leave the leaf one byte short of a quarter.
  (value_size, removable) = each((93, 24), (94, 25))
  var store = store_with_catalog()
  store.put("catalog", "0033", List.filled(value_size, 1))
  store = damaged(store, [second_leaf])
  for number in 0..removable { expect store.remove("catalog", number.zero_pad(4)) }
  expect store.remove("catalog", removable.zero_pad(4)) fails :damaged(page) and page == second_leaf
  expect store.commit() succeeds
  expect restarted(store).size("catalog") == 1000 - removable
}

test "formatting forgets the pages that were kept back" {
  var store = damaged(store_with_catalog(), [second_leaf])
  finish_deletion(edit store, "catalog")
  expect store.report().damaged_pages == 1
  store = Store.format(store.close())
  report = store.report()
  expect (report.damaged_pages, report.ledger_pages, report.free_pages) == (0, 2, 998)
}
