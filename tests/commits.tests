import codec
import ../clones { OpenError, SimulatedDisk, Store }
import ../disk { PageDisk }
import ./helpers {
  TestStore, add_catalog, asset, disk_over, entries, restarted, save_to, small_store,
  store_with_catalog,
}

test "a restart keeps what was committed, and nothing since" {
  var store = small_store()
  add_catalog(edit store, 300)
  store.clone("catalog", "run")
  store.put("run", asset(1), [5; 3000])
  store.commit()
  committed = [entries(edit store, "catalog"), entries(edit store, "run")]

  for number in 0..300 { store.remove("catalog", asset(number)) }
  for number in 0..300 { store.put("run", asset(number), "later") }
  store.create("later")
  store = restarted(store)
  expect store.tables() == ["catalog", "run"] and store.size("catalog") == 300
  expect [entries(edit store, "catalog"), entries(edit store, "run")] == committed
}

test "making a clone writes eight pages and reads none, whatever the catalog's size" {
  var store = small_store(cache_pages: 10_000)
  add_catalog(edit store, each(0, 1, 100, 3000))
  store.commit()

  // This takes the counts past their first directory, and puts the root's count in the next.
  if each(false, true) { store.put("catalog", "film", List.filled(8_500_000, 1)) }
  store.commit()
  store = restarted(store)

  // The list of roots grows into a second directory too.
  for run in 0..300 {
    before = (store.disk().reads, store.disk().writes + 8)
    store.clone("catalog", "run {run}")
    store.commit()
    expect (store.disk().reads, store.disk().writes) == before
  }

  expect restarted(store).tables().size == 301
}

test "formatting erases the store that was there" {
  var store = small_store()
  add_catalog(edit store, 10)
  store.commit()
  expect restarted(Store.format(store.close())).tables().is_empty()
}

test "a disk has to have a store on it, and a size that the format can use" {
  expect Store.open(SimulatedDisk(100)) fails OpenError { error: :not_a_store, .. }
  expect Store.format(SimulatedDisk(5)) fails OpenError { error: :disk_full, .. }
  expect Store.format(SimulatedDisk(580_645, 512)) fails OpenError {
    error: :disk_too_large(580_644),
    ..,
  }

  expect Store.format(SimulatedDisk(580_644, 512)) succeeds
}

fn store_with_most_tables() -> TestStore {
  var store = small_store(40_000)
  store.create("0")
  for number in 1..9144 { store.clone("0", "{number}") }
  store
}

test "the list of roots holds as many tables as the header can point to" {
  var store = store_with_most_tables()
  expect store.clone("0", "one more") fails :too_many_tables
  store.commit()
  expect restarted(store).tables().size == 9144
}

test "a deleted table counts toward the limit on tables until it's reclaimed" {
  var store = store_with_most_tables()
  store.delete("1")
  store.commit()
  expect store.clone("0", "one more") fails :too_many_tables
  expect store.reclaim(1)
  expect store.clone("0", "one more") succeeds
}

test "pages that the last commit uses count as free once removed, but need a commit to be reused" {
  var store = Store.format(SimulatedDisk(200))
  film = List.filled(408_000, u8(1))
  store.create("t")
  store.put("t", "film", film)
  store.commit()
  expect store.remove("t", "film") and store.report().free_pages == 191
  expect store.put("t", "film", film) fails :disk_full
  store.commit()
  expect store.put("t", "film", film) succeeds
}

test "a full disk refuses a write, but can still commit it all and be emptied" {
  var store = small_store(u32(each(60, 128, 500))), size = 0
  store.create("t")
  loop {
    store.put("t", asset(size), "v".repeat(size % 7 * 90)) catch :disk_full { break }
    size += 1
  }

  expect size > 0 and store.size("t") == size and store.get("t", asset(size)) is none
  store.commit()
  store = restarted(store)
  for number in 0..size {
    expect store.remove("t", asset(number))
    store.commit()
  }

  expect store.put("t", "again", "v") succeeds
}

test "a full disk refuses a new table, and can still commit the others" {
  var store = small_store(200), count = 0
  add_catalog(edit store, 100)
  loop {
    store.clone("catalog", "{count}") catch :disk_full { break }
    count += 1
  }

  expect count > 100
  expect store.create("empty") fails :disk_full
  store.commit()
  expect restarted(store).tables().size == count + 1
}

test "a full disk can commit a change to every one of its tables" {
  var store = small_store(200), count = 0
  add_catalog(edit store, 10)
  loop {
    store.clone("catalog", "{count}") catch :disk_full { break }
    count += 1
  }

  store.commit()
  for name in store.tables() { store.delete(name) }
  store.commit()
  store = restarted(store)
  expect store.report().deleted.size == count + 1 and store.reclaim(1000)
}

test "a large value is either refused or leaves room for a removal and a commit" {
  var accepted = 0
  for pages in 150..220 {
    var store = small_store(200)
    store.create("t")
    store.commit()
    store.put("t", "film", List.filled(pages * 496, 1)) catch :disk_full { continue }
    accepted += 1
    store.commit()
    expect store.remove("t", "film") and store.commit() succeeds
  }

  expect accepted > 0
}

test "a removal that has no room to copy its path is refused, and changes nothing" {
  var store = small_store(130), number = 0
  add_catalog(edit store, 300)
  store.clone("catalog", "run")
  loop {
    _ = store.remove("run", asset(number)) catch :disk_full { break }
    number += 5
    expect number < 300
  }

  store.commit()
  store = restarted(store)
  expect store.get("run", asset(number)) is not none and store.size("run") == 300 - number / 5
}

test "pages that are freed before a commit are never written" {
  var store = small_store(cache_pages: 1000)
  writes = store.disk().writes
  add_catalog(edit store, 300)
  store.delete("catalog")
  expect store.reclaim(1000)
  store.commit()
  expect store.disk().writes == writes + 8
}

test "a store that was copied to a smaller disk is refused" {
  var original = small_store(100).close(), smaller = SimulatedDisk(99, 512), bytes = [u8(0); 512]
  original.read(0, edit bytes)
  smaller.write(0, bytes)
  expect Store.open(smaller) fails OpenError { error: :damaged(99), .. }
}

test "a store that was copied to a larger disk keeps its number of pages" {
  var store = store_with_catalog(), file = List.filled(2000 * 4096, u8(0))
  (original, report) = (entries(edit store, "catalog"), store.report())
  save_to(edit file, store.close())
  store = Store.open(disk_over(file, 4096))
  expect original.size == 1000 and entries(edit store, "catalog") == original
  expect report.free_pages == 961 and store.report() == report
  expect store.put("catalog", "film", List.filled(4_000_000, 1)) fails :disk_full
}

test "a disk that's too small for the header has no store on it" {
  expect Store.open(SimulatedDisk(each(0, 1))) fails OpenError { error: :not_a_store, .. }
}

// A simulated disk fails if it's asked for a page beyond its end.
test "a disk of any size, blank or with the start of a store, is only asked for pages that it has" {
  var store = small_store(40), bytes = [u8(0); 512]
  add_catalog(edit store, 20)
  store.commit()
  var original = store.close()
  size = u32(each(0..40))
  var disk = SimulatedDisk(size, 512)
  expect Store.open(disk) fails OpenError { error: :not_a_store, .. }
  for page in 0..size {
    original.read(u32(page), edit bytes)
    disk.write(u32(page), bytes)
  }

  if size < 2 {
    expect Store.open(disk) fails OpenError { error: :not_a_store, .. }
  } else {
    expect Store.open(disk) fails OpenError { error: :damaged(size), .. }
  }

  // The headers take two pages, and a commit needs room for two blocks and two directories.
  if size < 6 {
    expect Store.format(disk) fails OpenError { error: :disk_full, .. }
  } else {
    expect restarted(Store.format(disk)).tables().is_empty()
  }
}

// These are the page, offset and bytes of all but the zeros on a disk that an earlier version
// wrote. Table b has one entry, and the deletion of a has just begun.
const earlier_store: List<(u32, Size, Text)> = [
  (0, 0, "636c6f6e6573303164000000010005000000010007000000010002"),
  (0, 508, "aa2cba7c"),
  (1, 0, "636c6f6e6573303164000000010005000000010007000000010002"),
  (1, 508, "e2ed3c95"),
  (2, 508, "a25db63a"),
  (3, 2, "01000600000000000100f601"),
  (3, 502, "010001006b76ed343ac9"),
  (4, 8, "0100000001"),
  (4, 508, "e73b897f"),
  (5, 0, "04"),
  (5, 508, "8b68d105"),
  (6, 0, "030102000000000000000000000061"),
  (6, 254, "010103000000010000000000000062"),
  (6, 508, "7926d738"),
  (7, 0, "06"),
  (7, 508, "8b68d105"),
]

test "a store from before pages could be kept back opens, and has none" {
  var disk = SimulatedDisk(100, 512), bytes = [u8(0); 512]
  for (page, at, digits) in earlier_store {
    piece = try codec.from_hex(digits)
    disk.read(page, edit bytes)
    bytes[at..at + piece.size].copy_from(piece)
    disk.write(page, bytes)
  }

  var store = Store.open(disk)
  expect store.get("b", "k") == "v".bytes and store.report().deleted[0].own_pages == [2]
  expect store.reclaim(1) and store.report().damaged_pages == 0 and store.report().free_pages == 93
}
