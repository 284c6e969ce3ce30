// Damages the pages of the store's own records.

import random
import ../clones { SimulatedDisk, Store, default_cache_pages }
import ../disk { PageDisk }
import ./audit { audit, record_pages }
import ./helpers { disk_over, flipped, reformatted_file, small_store, store_with_catalog }
import ./model { Name, drifted_clones, expect_no_leak, expect_sound }
import ./outages { Outage, after_outage, cuts_in_call, cuts_in_work }

test "a store outlasts damage to any page of its records, and then to another" {
  set_time_limit(120s)
  var store = store_with_catalog()
  store.clone("catalog", "run")
  store.put("run", "a", "1")
  store.commit()
  (report, first) = (store.report(), store.close())
  for page in record_pages(first) {
    store = Store.open(flipped(first, [page]))
    expect store.size("catalog") == 1000 and store.size("run") == 1001 and store.report() == report
    store.put("run", "b", "2")
    store.commit()
    second = store.close()
    for other in record_pages(second) {
      store = Store.open(flipped(second, [other]))
      expect store.size("catalog") == 1000 and store.size("run") == 1002
      expect_no_leak(edit store)
      expect store.report().shared_pages == 0
    }
  }
}

// Whichever page of the records is damaged, the store opens as it would have, and is whole again.
fn expect_protected(disk: SimulatedDisk) {
  var sound = Store.open(disk)
  (report, found) = (sound.report(), audit(sound.disk()))
  for page in record_pages(disk) {
    var store = Store.open(flipped(disk, [page], at: Int(page) * 37 % disk.page_size()))
    expect store.report() == report and audit(store.disk()) == found

    // If the repair is durable, the next open has nothing to write.
    repaired = after_outage(store.close(), :all_lost)
    store = Store.open(repaired)
    expect store.disk().writes == repaired.writes
    expect store.disk().reads == repaired.reads + report.ledger_pages
  }
}

test "any store outlasts a damaged page of its records, at any stage of a deletion" (seed: u16) {
  set_time_limit(120s)
  var rng = random.new(seed)
  var store = Store.format(SimulatedDisk(20_000, [512, 701, 4096][rng.below(3)]))
  _ = drifted_clones(edit store, Name.all, seed)
  for name in store.tables() {
    store.delete(name)
    store.reclaim(rng.below(100))
    store.commit()
    expect_protected(store.disk())
    pages = record_pages(store.disk())
    store = Store.open(flipped(store.close(), [pages[rng.below(pages.size)]]))
  }
}

test "a store whose counts and roots each need two directories outlasts damage to any page of them" {
  set_time_limit(120s)
  var store = small_store()
  store.create("0")
  store.put("0", "film", List.filled(8_500_000, 1))
  for number in 1..300 { store.clone("0", "{number}") }
  store.commit()
  report = store.report()
  for page in record_pages(store.disk()) {
    store = Store.open(flipped(store.close(), [page]))
    expect store.report() == report
  }
}

test "a store's records stay whole and protected if the power fails while they're being repaired" {
  set_time_limit(120s)
  var store = small_store(200)
  _ = drifted_clones(edit store, Name.all, 1)
  store.commit()
  start = flipped(store.disk(), [each(record_pages(store.disk()))])
  outage = each(Outage.all)
  for operations, disk in cuts_in_call(:open, start).interrupted {
    reopened = Store.open(after_outage(disk, outage, operations)).close()
    expect audit(reopened) == audit(store.disk())
    if disk.writes > start.writes { expect_protected(reopened) }
  }
}

test "a commit that's cut short leaves the records protected, with no open in between" {
  set_time_limit(120s)
  var store = small_store(200)
  _ = drifted_clones(edit store, Name.all, 1)
  store.commit()
  cuts = cuts_in_work(store.close(), default_cache_pages, (edit opened) => {
    opened.put("ash", "a", "1")
    opened.commit()
  })

  outage = each(Outage.all)
  for operations, left in cuts.all() {
    disk = after_outage(left, outage, operations)

    // The outage may already have torn one copy of the header.
    sound = Store.open(disk).close()
    for page in record_pages(sound)[2..] {
      expect audit(Store.open(flipped(disk, [page])).disk()) == audit(sound)
    }
  }
}

test "two damaged pages are both repaired, or else reported with nothing written" {
  start = store_with_catalog().close()
  pages = record_pages(start)[2..]
  var refusals = 0
  for at, page in pages {
    for other in pages[..at] {
      disk = flipped(start, [page, other])
      store = Store.open(disk) catch failure {
        expect failure.error is :damaged(named) and (named == page or named == other)
        expect failure.disk.writes == disk.writes
        refusals += 1
        continue
      }

      expect audit(store.disk()) == audit(start)
    }
  }

  // Each of the two groups has three pages here, with its parity, and so three pairs.
  expect refusals == 6
}

// An earlier version filled this disk, and then removed entries until that was refused too.
const full_store: [u8] = embed "saved/full.store"

test "an earlier version's full store can be emptied, and is protected once it has room" {
  var store = Store.open(disk_over(full_store, 512))
  expect store.size("catalog") == 45 and store.size("run") == 61
  for name in store.tables() { store.delete(name) }
  loop {
    store.commit()
    expect_sound(edit store, Map())
    store = Store.open(store.close())
    if store.reclaim(1) { break }
  }

  expect_protected(store.disk())
  expect_no_leak(edit store)
}

test "an earlier version's store with room is protected by its first commit, even an empty one" {
  var store = Store.open(disk_over(reformatted_file(), 512))
  store.commit()
  expect_protected(store.disk())
}
