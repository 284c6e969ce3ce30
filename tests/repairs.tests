// Merges tables that have damaged large values.

import ../clones { Conflicts, Merged, OnConflict, SimulatedDisk, Store }
import ./helpers { TestStore, damaged, small_store }
import ./model { Rows, plain_merge }

fn film(mark: Int) -> List<u8> {
  List.filled_by(40_000, at => u8.wrap(at / 30_000 * mark + at))
}

// The three tables share one film, whose pages are returned in order.
fn store_with_film() -> (TestStore, List<u32>) {
  var store = Store.format(SimulatedDisk(1000))
  store.create("films")
  store.put("films", "film", film(0))
  pages = copy store.own_pages("films")[1..]
  for name in ["base", "run"] { store.clone("films", name) }
  (store, pages)
}

fn store_with_repaired_run() -> TestStore {
  var (store, pages) = store_with_film()
  store = damaged(store, [pages[4]])
  store.put("run", "film", film(0))
  store.put("run", "a", "1")
  store
}

test "a value that was repaired in the run is merged back" {
  var store = store_with_repaired_run()
  expect store.merge("base", "run", "films") == Merged { added: 1, changed: 1 }
  expect store.get("films", "film") == film(0)
  expect store.diff("base", "run", "", (_, _) => true) fails :damaged(_)
}

test "merging a repair is no change if the target made the same, and a conflict if it made another" {
  var store = store_with_repaired_run()
  store.put("films", "film", film(1))
  expect store.merge("base", "run", "films") fails Conflicts { keys } and keys == ["film".bytes]
  store.put("films", "film", film(0))
  expect store.merge("base", "run", "films") == Merged { added: 1 }
}

test "damage that's found in the source's value fails the merge" {
  var store = store_with_film().0
  store.put("run", "film", film(0))
  first = store.own_pages("run")[0]
  store = damaged(store, [first])
  expect store.merge("base", "run", "films") fails :damaged(page) and page == first
  expect store.get("films", "film") == film(0) and store.commit() succeeds
}

test "a merge brings over damage that lies past the first difference, and a copy can undo that" {
  var store = store_with_film().0, edited = film(0)
  edited[0] ^= 1
  store.put("run", "film", edited)
  fifth = store.own_pages("run")[4]
  store = damaged(store, [fifth])
  expect store.merge("base", "run", "films") == Merged { changed: 1 }
  expect store.get("films", "film") fails :damaged(page) and page == fifth
  expect store.copy_entry("base", "film", "films", "film") and store.get("films", "film") == film(0)
}

// Each is stored once, and tables that have the same one share it.
table Version | byte: u8 | is_damaged: Bool {
  missing     | 0        | false
  first       | 1        | false
  twin        | 1        | false
  other       | 2        | false
  spoiled     | 1        | true
  spoiled_too | 1        | true
}

// To the model, a damaged value has bytes that no other has.
fn rows_with(version: Version) -> Rows {
  var rows: Rows = Map()
  if version is not :missing {
    rows["film".bytes] = if version.is_damaged { version.name.bytes } else { [version.byte] }
  }

  rows
}

// The table `shelf` has each version under its name. Each takes three pages, and they differ only
// in their last byte, so that a comparison gets as far as any damage.
fn disk_with_versions(bad_page: Size) -> SimulatedDisk {
  var store = small_store(200), spoiled = List<u32>()
  for name in ["shelf", "base", "source", "target"] { store.create(name) }
  for version in Version.all[1..] {
    store.put("shelf", version.name, concat([[u8(7); 1200], [version.byte]]))
    if version.is_damaged {
      spoiled.push(store.own_pages("shelf").last_items(3)[bad_page])
    }
  }

  damaged(store, spoiled).close()
}

test "a damaged value of the base or the target differs from all that aren't shared with it" {
  set_time_limit(120s)
  start = disk_with_versions(each(0..3))
  (base, on_conflict) = (each(Version.all), each(OnConflict.all))
  for source in Version.all {
    for target in Version.all { expect_merge(start, base, source, target, on_conflict) }
  }
}

fn expect_merge(
  start: SimulatedDisk,
  base: Version,
  source: Version,
  target: Version,
  on_conflict: OnConflict,
) {
  var store = Store.open(start)
  for (name, version) in [("base", base), ("source", source), ("target", target)] {
    store.copy_entry("shelf", version.name, name, "film")
  }

  // The source's value is read only to compare it with another that isn't shared with it.
  is_read =
    source != base and (base is not :missing or (target is not :missing and target != source))
  (rows, expected) = plain_merge(rows_with(base), rows_with(source), rows_with(target), on_conflict)
  var left = target
  if source.is_damaged and is_read {
    expect store.merge("base", "source", "target", on_conflict) fails :damaged(_)
  } else if on_conflict is :refuse and not expected.conflicts.is_empty() {
    expect store.merge("base", "source", "target") fails Conflicts { keys }
      and keys == expected.conflicts
  } else {
    expect store.merge("base", "source", "target", on_conflict) == expected
    if rows != rows_with(target) { left = source }
  }

  store.commit()
  if left.is_damaged {
    expect store.get("target", "film") fails :damaged(_)
  } else {
    expect store.get("target", "film") == store.get("shelf", left.name)
  }
}
