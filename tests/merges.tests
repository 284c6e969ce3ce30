// Merges a run's changes into a catalog that has moved on.

import ../clones { Conflicts, Merged, OnConflict, SimulatedDisk, Store }
import ./audit { audit }
import ./helpers { TestStore, add_catalog, asset, listed, restarted, small_store }
import ./model { Name, Run, Step, drifted_clones, expect_no_leak, expect_sound, take_step }

// Each letter is a key.
fn keys(letters: Str) -> List<List<u8>> { letters.bytes.map(letter => [letter].list()) }

fn put_all(edit store: TestStore, name: Str, letters: Str, value: Str) {
  for key in keys(letters) { store.put(name, key, value) }
}

fn three_tables() -> TestStore {
  var store = Store.format(SimulatedDisk(100))
  store.create("base")
  put_all(edit store, "base", "abcdef", "1")
  for name in ["run", "catalog"] { store.clone("base", name) }
  put_all(edit store, "run", "acdgh", "2")
  for key in keys("be") { store.remove("run", key) }
  put_all(edit store, "catalog", "c", "2")
  put_all(edit store, "catalog", "defh", "3")
  store
}

fn expect_tables(edit store: TestStore, catalog: Str) {
  expect listed(edit store, "catalog") == catalog
  expect listed(edit store, "base") == "a=1 b=1 c=1 d=1 e=1 f=1"
  expect listed(edit store, "run") == "a=2 c=2 d=2 f=1 g=2 h=2"
  expect store.tables() == ["base", "catalog", "run"] and store.report().deleted.is_empty()
  store.commit()
  expect audit(store.disk()).tree_pages.size == 3
}

test "by default, conflicts refuse a merge, which lists them all" {
  var store = three_tables()
  expect store.merge("base", "run", "catalog") fails Conflicts { keys: found }
    and found == keys("deh")
  expect_tables(edit store, "a=1 b=1 c=2 d=3 e=3 f=3 h=3")
}

expect "{Conflicts { keys: keys("deh") }}" == "the merge has 3 conflicts"

test "a merge can keep the target's side of each conflict" {
  var store = three_tables()
  expect store.merge("base", "run", "catalog", :keep_target)
    == Merged { added: 1, changed: 1, removed: 1, conflicts: keys("deh") }
  expect_tables(edit store, "a=2 c=2 d=3 e=3 f=3 g=2 h=3")
  expect store.merge("base", "run", "catalog", :keep_target) == Merged { conflicts: keys("deh") }
  expect_tables(edit store, "a=2 c=2 d=3 e=3 f=3 g=2 h=3")
}

test "a merge can take the source's side of each conflict" {
  var store = three_tables()
  expect store.merge("base", "run", "catalog", :take_source)
    == Merged { added: 1, changed: 3, removed: 2, conflicts: keys("deh") }
  expect_tables(edit store, "a=2 c=2 d=2 f=3 g=2 h=2")
  expect store.merge("base", "run", "catalog", :take_source) == Merged {}
  expect_tables(edit store, "a=2 c=2 d=2 f=3 g=2 h=2")
}

test "naming the target as the base makes it equal to the source" {
  var store = three_tables()
  expect store.merge("catalog", "run", "catalog") == Merged { added: 1, changed: 4, removed: 2 }
  expect_tables(edit store, "a=2 c=2 d=2 f=1 g=2 h=2")
}

test "naming the source as the base or the target leaves nothing to do" {
  var store = three_tables()
  (base, source) = each(("run", "run"), ("base", "catalog"), ("catalog", "catalog"))
  expect store.merge(base, source, "catalog", each(OnConflict.all)) == Merged {}
  expect_tables(edit store, "a=1 b=1 c=2 d=3 e=3 f=3 h=3")
}

test "a merge needs all three of its tables" {
  var store = three_tables()
  (base, source, target) =
    each(("x", "run", "catalog"), ("base", "x", "catalog"), ("run", "run", "x"))
  expect store.merge(base, source, target, :take_source) fails :no_such_table("x")
  expect_tables(edit store, "a=1 b=1 c=2 d=3 e=3 f=3 h=3")
}

test "a merge agrees with the model, however the three tables have drifted apart" (
  seed: u16,
  on_conflict: OnConflict,
  is_committed: Bool,
) {
  set_time_limit(120s)
  var store = small_store()
  var model = drifted_clones(edit store, [:ash, :birch, :cedar], seed)
  if is_committed { store.commit() }

  // The later ones meet values that the first has shared between the tables, and the last meet some
  // that are shared within a table.
  steps: List<Step<Name>> = [
    :merge(:ash, :birch, :cedar, on_conflict),
    :diff(:birch, :cedar, Run { first: 0, size: 0 }),
    :merge(:ash, :cedar, :birch, on_conflict),
    :merge(:ash, :birch, :ash, on_conflict),
    :copy_entries(:birch, Run { first: 100, size: 20 }, :birch, Run { first: 90, size: 60 }),
    :merge(:ash, :birch, :cedar, on_conflict),
    :merge(:birch, :ash, :cedar, on_conflict),
  ]

  for step in steps {
    take_step(edit store, edit model, step)
    store.commit()
    expect_sound(edit store, model)
  }

  expect_no_leak(edit store)
}

// Each table gets the same large value separately, unless it's to differ in one byte.
test "large values count by their bytes, wherever they're stored" {
  var store = small_store(), film = List.filled(2000, u8(1))
  for name in ["base", "run", "catalog"] { store.create(name) }
  odd_one = each("base", "run", "catalog", "none of them")
  for name in store.tables() { store.put(name, "film", film) }
  film[each(0, 495, 496, 1999)] = 2
  if store.tables().has(odd_one) { store.put(odd_one, "film", film) }
  expect store.merge("base", "run", "catalog") == Merged { changed: Int(odd_one == "run") }
  expect (store.get("catalog", "film") == film) == (odd_one is "run" | "catalog")
}

test "a large value isn't read just to be brought over, or to find that it's in conflict" {
  var store = small_store()
  add_catalog(edit store, 1)
  for name in ["base", "run"] { store.clone("catalog", name) }
  store.put("run", "film", [1; 50_000])
  store.put("run", asset(0), "small")
  store.put("catalog", asset(0), [2; 50_000])
  store.commit()
  store = restarted(store)
  reads = store.disk().reads
  expect store.merge("base", "run", "catalog", :keep_target).added == 1
  expect store.disk().reads == reads + 3
}
