// Has the disk say that one page is unreadable.

import random
import ../clones { OpenError, SimulatedDisk, Store }
import ./audit { record_pages }
import ./helpers {
  TestStore, asset, differences, entries, flipped, second_leaf, small_store, store_with_catalog,
}
import ./own_disk { OwnDisk }

fn unreadable(take disk: SimulatedDisk, page: u32) -> SimulatedDisk {
  disk.make_unreadable(page)
  disk
}

fn disk_with_two_tables() -> SimulatedDisk {
  var store = store_with_catalog()
  store.create("other")
  store.put("other", "a", "1")
  store.commit()
  store.close()
}

test "an unreadable leaf is reported as damaged, and stops no deletion" {
  var store = Store.open(unreadable(disk_with_two_tables(), second_leaf))
  expect store.get("catalog", "0040") fails :damaged(page) and page == second_leaf
  expect store.get("catalog", "0000") is not none
  for name in ["catalog", "other"] { store.delete(name) }
  expect store.reclaim(1000)
  expect store.report().damaged_pages == 1 and store.report().shared_pages == 0
}

test "a store opens, and can be formatted, whichever page of its records is unreadable" {
  start = store_with_catalog().close()
  disk = unreadable(start, each(record_pages(start)))
  var store = Store.open(disk)
  expect entries(edit store, "catalog").size == 1000
  expect Store.open(Store.format(disk).close()).tables().is_empty()
}

const names: List<Text> = ["a", "b", "c"]

// Makes a call of any kind that reads pages, and returns its answer.
fn drawn_call(edit store: TestStore, edit rng: random.Rng) -> Text {
  (name, other) = (names[rng.below(3)], names[rng.below(3)])
  key = asset(rng.below(30))
  match rng.below(12) {
    0 => "{(store.get(name, key) else []).size}"
    1 => "{entries(edit store, name).size}"
    2 => "{differences(edit store, name, other).size}"
    3 => "{store.merge(names[rng.below(3)], other, name, :take_source)}"
    4 => "{store.copy_entry(other, asset(rng.below(30)), name, key)}"
    5 => "{store.own_pages(name)} {store.report()}"
    6 | 7 => "{store.remove(name, key)}"
    else => {
      store.put(name, key, List.filled([40, 40, 900][rng.below(3)], u8(rng.below(2))))
      "done"
    }
  }
}

// The answers to some calls, and the report once all the tables have been reclaimed.
fn answers(take disk: SimulatedDisk, seed: Int) -> List<Text> {
  var rng = random.new(seed), store = Store.open(disk, 4)
  var found = List.filled_by(40, _ => drawn_call(edit store, edit rng) catch :damaged(page) {
    "page {page} is damaged"
  })

  for name in names { store.delete(name) }
  expect store.reclaim(10_000)
  store.commit()
  found + ["{store.report()}"]
}

test "every call treats an unreadable page just as it does a damaged one" (seed: u16) {
  set_time_limit(120s)
  var rng = random.new(seed), store = small_store(300)
  for name in names { store.create(name) }
  for _ in 0..100 { _ = drawn_call(edit store, edit rng) }
  store.commit()
  start = store.close()
  for page in 0..=(record_pages(start).max() else never) {
    calls = rng.below(1_000_000)
    expect answers(unreadable(start, u32(page)), calls)
      == answers(flipped(start, [u32(page)]), calls)
  }
}

test "a failed read that isn't a bad sector is a failed disk, and keeps no page back" {
  var store = Store.open(OwnDisk(disk_with_two_tables(), :failing_reads(second_leaf)))
  for name in ["catalog", "other"] { store.delete(name) }
  store.commit()
  expect store.reclaim(1000) fails :disk_failed("unreadable")
  expect store.commit() fails :must_reopen

  var mended = Store.open(store.close().inner)
  expect mended.reclaim(1000)
  expect mended.report().damaged_pages == 0 and mended.report().shared_pages == 0
}

test "any failure of a write or a sync is a failed disk" {
  inner = disk_with_two_tables()
  expect Store.open(OwnDisk(inner, :failing_syncs)) fails OpenError { error: :disk_failed(_), .. }

  var store = Store.open(OwnDisk(inner, :failing_writes))
  expect store.commit() fails :disk_failed(_)
  expect store.tables() fails :must_reopen
}
