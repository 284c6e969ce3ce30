// Lists the keys on which two tables differ.

import ../clones { Difference, SimulatedDisk, Store, cut_power_after }
import ./audit { audit }
import ./helpers {
  Differences, TestStore, add_catalog, asset, damaged, differences, restarted, small_store,
}
import ./model { drifted_clones, plain_diff }

fn described(found: Differences) -> List<Text> {
  found.map(((key, difference)) => match difference {
    :added(value) => "{key.utf8_lossy()} added ({value.utf8_lossy()})"
    :removed(value) => "{key.utf8_lossy()} removed ({value.utf8_lossy()})"
    :changed(from, to) => "{key.utf8_lossy()} from {from.utf8_lossy()} to {to.utf8_lossy()}"
  })
}

fn store_with_run() -> TestStore {
  var store = Store.format(SimulatedDisk(100))
  store.create("catalog")
  for (key, value) in [("a", "1"), ("b", "2"), ("c", "3"), ("e", "")] {
    store.put("catalog", key, value)
  }

  store.clone("catalog", "run")
  for (key, value) in [("a", "1"), ("b", "20"), ("d", "4")] { store.put("run", key, value) }
  for key in ["c", "e"] { store.remove("run", key) }
  store
}

test "each key that was added, removed or changed is listed, in order" {
  var store = store_with_run()
  expect described(differences(edit store, "catalog", "run"))
    == ["b from 2 to 20", "c removed (3)", "d added (4)", "e removed ()"]
  expect described(differences(edit store, "run", "catalog"))
    == ["b from 20 to 2", "c added (3)", "d removed (4)", "e added ()"]
  expect differences(edit store, "run", "run").is_empty()
}

test "a diff starts at the first key, and stops when it's told to" {
  var store = store_with_run(), keys = List<Text>()
  expect described(differences(edit store, "catalog", "run", each("bb", "c")))
    == ["c removed (3)", "d added (4)", "e removed ()"]

  store.diff("catalog", "run", "bb", (key, _) => {
    keys.push(key.utf8_lossy())
    false
  })

  expect keys == ["c"]
}

fn value_for(number: Int) -> List<u8> {
  List.filled(if number % 100 == 0 { 10_000 } else { 100 }, u8.wrap(number))
}

test "tables that were filled separately differ only where their bytes do" {
  var store = Store.format(SimulatedDisk(4000))
  for name in ["rising", "falling"] { store.create(name) }
  for number in 0..10_000 { store.put("rising", number.zero_pad(5), value_for(number)) }
  for number in reverse 0..10_000 { store.put("falling", number.zero_pad(5), value_for(number)) }
  expect differences(edit store, "rising", "falling").is_empty()

  var changed = value_for(4200)
  changed[9999] ^= 1
  store.put("falling", "04200", changed)
  expect differences(edit store, "rising", "falling")
    == [(copy "04200".bytes, Difference.changed(value_for(4200), changed))]
}

test "a tall table is compared with an empty one, and the empty key counts" {
  var store = small_store()
  add_catalog(edit store, 500)
  store.put("catalog", "", "")
  store.create("empty")
  added = List.filled_by(500, number => "{asset(number)} added (v{number})")
  expect described(differences(edit store, "empty", "catalog")) == [" added ()"] + added
  expect differences(edit store, "catalog", "empty").count(found => found.1 is :removed(_)) == 501
}

data Enough {}

test "a diff fails for a missing table, and passes on its closure's failure" {
  var store = store_with_run()
  expect store.diff("catalog", "run", "", (_, _) => fail Enough {}) fails Enough {}
  store.delete("run")
  expect differences(edit store, "catalog", "run") fails :no_such_table("run")
  expect differences(edit store, "run", each("catalog", "run")) fails :no_such_table("run")
}

test "a diff reads each page that the two don't share once, and no other, and changes nothing" (
  seed: u16,
) {
  set_time_limit(120s)
  var store = small_store()
  model = drifted_clones(edit store, [:ash, :birch], seed)
  store.commit()
  store = Store.open(store.close(), cache_pages: 1)
  (reads, writes) = (store.disk().reads, store.disk().writes)
  expect differences(edit store, "ash", "birch")
    == plain_diff(model.get("ash") else never, model.get("birch") else never)

  unshared = audit(store.disk()).own_pages.values().sum(pages => pages.size)
  expect store.disk().reads == reads + unshared

  // A commit with nothing to save writes just the headers.
  store.commit()
  expect store.disk().writes == writes + 2
}

test "a diff fails for just the damaged pages that the two don't share, and the store goes on" {
  var store = small_store()
  add_catalog(edit store, 40)
  for number in [3, 4] { store.put("catalog", asset(number), [1; 1000]) }
  shared = store.own_pages("catalog")
  store.clone("catalog", "run")
  for number in [3, 30] { store.put("run", asset(number), [2; 1000]) }
  unshared = store.own_pages("catalog") + store.own_pages("run")
  page = each(shared + store.own_pages("run"))
  store = damaged(store, [page])
  if unshared.has(page) {
    expect differences(edit store, "catalog", "run") fails :damaged(named) and named == page
  } else {
    expect differences(edit store, "catalog", "run").size == 2
  }

  expect store.commit() succeeds
}

test "a diff that the disk interrupts stops all further use" {
  var store = store_with_run()
  store.commit()
  store = restarted(store)
  cut_power_after(edit store, each(0, 1))
  expect differences(edit store, "catalog", "run") fails :disk_failed(_)
  expect differences(edit store, "run", "run") fails :must_reopen
}
