// Merges on a disk that's nearly full, that has a damaged page, or whose power fails.

import ../clones { Conflicts, Merged, SimulatedDisk, Store }
import ./audit { audit }
import ./helpers {
  TestStore, add_catalog, asset, damaged, entries, fill, restarted, small_store, with_bad_checksums,
}
import ./model { expect_no_leak, expect_sound, model_of }
import ./outages { Outage, cuts_in_work, expect_all_or_none }
import ./own_disk { OwnDisk }

fn key(number: Int) -> Text { number.zero_pad(5) }

fn store_with_clones(page_count: u32, size: Size) -> TestStore {
  var store = Store.format(SimulatedDisk(page_count))
  store.create("base")
  for number in 0..size { store.put("base", key(number), [0; 100]) }
  for name in ["catalog", "run"] { store.clone("base", name) }
  store
}

// The run has replaced the odd entries, and the catalog the even ones.
fn interleaved(page_count: u32, size: Size) -> TestStore {
  var store = store_with_clones(page_count, size)
  for number in 0..size {
    store.put(["catalog", "run"][number % 2], key(number), [1; 100])
  }

  store.commit()
  store
}

test "a large value is shared, so it can be merged with little room, and outlives its source" {
  var store = store_with_clones(1200, 1000)
  film = List.filled_by(4_000_000, at => u8.wrap(at / 7))
  store.put("run", "film", [0; 100])
  path = store.own_pages("run")
  store.put("run", "film", film)
  pages = store.own_pages("run").filter(page => not path.has(page))
  fill(edit store, free_pages: 100)
  expect pages.size == 981 and store.report().free_pages == 100

  expect store.merge("base", "run", "catalog") == Merged { added: 1 }
  expect store.report().tables.all(holding => not holding.own_pages.any(page => pages.has(page)))
  store.delete("run")
  expect store.reclaim(100) and store.get("catalog", "film") == film
  expect Set.of(store.own_pages("catalog")).has_all(Set.of(pages))
}

test "a merge that fills the disk changes nothing, and succeeds once there's room" {
  set_time_limit(120s)
  var store = interleaved(4000, 10_000)
  fill(edit store, free_pages: 100)
  (model, report) = (model_of(edit store), store.report())
  expect report.free_pages == 100 and store.merge("base", "run", "catalog") fails :disk_full
  expect model_of(edit store) == model and store.report() == report
  store.commit()
  expect_sound(edit store, model)

  store.delete("filler")
  expect store.reclaim(10_000)
  store.commit()
  expect store.merge("base", "run", "catalog") == Merged { changed: 5000 }
  expect entries(edit store, "catalog").all(((_, value)) => value == [1; 100])
}

test "a full disk still lists every conflict, and allows a merge with nothing to change" {
  var store = interleaved(100, 300)
  for number in [0, 150, 298] { store.put("run", key(number), "mine") }
  store.clone("catalog", "merged")
  store.merge("base", "run", "merged", :keep_target)
  fill(edit store)
  store.commit()
  (report, writes) = (store.report(), store.disk().writes)
  conflicts = [0, 150, 298].map(number => copy key(number).bytes)
  expect store.merge("base", "run", "catalog") fails Conflicts { keys } and keys == conflicts
  expect store.merge("base", "run", "merged", :keep_target) == Merged { conflicts }

  // A commit with nothing to save writes just the headers.
  store.commit()
  expect store.report() == report and store.disk().writes == writes + 2
}

test "on a full disk, a merge can remove an entry, but can't take that room for a put" {
  var store = store_with_clones(100, 300)
  store.remove("run", key(7))
  store.clone("run", "busy run")
  store.put("busy run", key(8), "")
  fill(edit store)
  expect store.merge("base", "busy run", "catalog") fails :disk_full
  expect store.merge("base", "run", "catalog") == Merged { removed: 1 }
}

// The run's changes split and merge pages, and share a large value. The merge gives up one too, and
// the catalog's own changes aren't committed.
fn busy_store(page_count: Int) -> TestStore {
  var store = small_store(u32(page_count), cache_pages: 4)
  add_catalog(edit store, 60)
  for name in ["base", "run"] { store.clone("catalog", name) }
  for number in 10..35 { store.remove("run", asset(number)) }
  for number in 45..60 { store.put("run", "{asset(number)}+", "new") }
  store.put("run", asset(50), [1; 1200])
  store.commit()
  for number in [3, 12, 50] { store.put("catalog", asset(number), [2; 600]) }
  store
}

test "wherever the disk fills, a merge happens entirely or not at all" {
  set_time_limit(120s)
  var roomy = busy_store(1000), refusals = 0
  roomy.merge("base", "run", "catalog", :take_source)
  merged = model_of(edit roomy)
  for page_count in 80..120 {
    var store = busy_store(page_count)
    var (model, report) = (model_of(edit store), store.report())
    {
      store.merge("base", "run", "catalog", :take_source)
      model = merged
    } catch :disk_full {
      expect store.report() == report
      refusals += 1
    }

    store.commit()
    expect_sound(edit store, model)
    expect store.remove("base", asset(0))
    expect_no_leak(edit store)
  }

  expect 10 < refusals < 35
}

test "wherever the power fails in a merge and its commit, all of it is left or none" {
  set_time_limit(120s)
  var store = interleaved(1000, 300)
  before = model_of(edit store)
  var after = copy before
  after["catalog"] =
    Map.of(List.filled_by(300, key), each => (copy each.bytes, List.filled(100, u8(1))))
  cuts = cuts_in_work(store.close(), cache_pages: 4, work: (edit opened) => {
    merged = opened.merge("base", "run", "catalog")
    expect merged == Merged { changed: 150 }
    opened.commit()
  })

  expect cuts.interrupted.size > 50
  expect_all_or_none(cuts, each(Outage.all), before, after)
}

// Returns the leaf that has a key, among those that a committed table alone holds.
fn leaf_with(edit store: TestStore, name: Str, wanted: Str) -> u32 {
  var disk = copy store.disk(), bytes = [u8(0); 4096]
  store.own_pages(name).first_where(page => {
    disk.read(page, edit bytes)
    bytes[0] == 0 and bytes.contains(concat([wanted, [u8(1); 100]]))
  }) else panic("no leaf has the key")
}

test "a merge that needs a damaged page names it, and leaves uncommitted work intact" {
  var store = interleaved(20_000, 10_000)
  (original, leaf) = (entries(edit store, "catalog"), leaf_with(edit store, "catalog", key(9998)))
  store = damaged(store, [leaf])
  store.create("notes")
  store.put("notes", "a", "1")

  // A report fails while a live table alone holds a damaged page.
  store.clone("catalog", "spare")
  report = store.report()
  expect store.merge("base", "run", "catalog") fails :damaged(page) and page == leaf
  expect store.report() == report
  for (entry, value) in original[..100] { expect store.get("catalog", entry) == value }
  store.commit()
  store = restarted(store)
  expect store.get("notes", "a") == "1".bytes
}

test "whichever page is damaged, a merge happens entirely or not at all, and the store goes on" {
  set_time_limit(120s)
  var genuine = busy_store(1000), failures = 0, kept_back = 0
  genuine.commit()
  (start, before) = (copy genuine.disk(), audit(genuine.disk()))
  genuine.merge("base", "run", "catalog", :take_source)
  genuine.commit()
  after = audit(genuine.disk())

  for page in before.tree_pages {
    var store = with_bad_checksums(Store.open(start), [page]), expected = copy after.tables
    _ = store.merge("base", "run", "catalog", :take_source) catch :damaged(named) {
      expect named == page
      expected = before.tables
      failures += 1
    }

    store.commit()
    found = audit(store.disk(), Map.of_pairs([(page, 0)]))
    expect found.tables == expected
    kept_back += found.kept_back.size
  }

  // The catalog gives up two values, of two pages each.
  expect failures > 15 and kept_back == 4
}

// The spoiled read may be of a page that the merge itself has just written.
test "a merge that meets damage in the middle of a split or a copy is undone" {
  set_time_limit(120s)
  var genuine = busy_store(1000), failures = 0
  genuine.commit()
  (start, before) = (copy genuine.disk(), audit(genuine.disk()))
  genuine = Store.open(start, cache_pages: 1)
  first_read = genuine.disk().reads + 1
  genuine.merge("base", "run", "catalog", :take_source)
  for bad_read in first_read..=genuine.disk().reads {
    var store = Store.open(OwnDisk(start, :flaky_read(bad_read)), cache_pages: 1)
    _ = store.merge("base", "run", "catalog", :take_source) catch :damaged(_) {
      store.commit()
      expect audit(store.disk().inner) == before
      failures += 1
      continue
    }

    // The merge had been made, and was freeing the catalog's old pages.
    expect store.report().damaged_pages == 1
  }

  expect failures > 300
}
