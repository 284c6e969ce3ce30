import ./helpers { TestStore, add_catalog, asset, entries, restarted, small_store }

fn held_page_count(edit store: TestStore) -> Int {
  report = store.report()
  report.shared_pages + (report.tables + report.deleted).sum(holding => holding.own_pages.size)
}

// The run has rewritten half of the catalog, and has some large values.
fn store_with_run() -> TestStore {
  var store = small_store()
  add_catalog(edit store, 400)
  store.clone("catalog", "run")
  for number in 0..200 {
    store.put("run", asset(number), "r".repeat(number % 9 * 150))
  }

  store.commit()
  store
}

test "deleting a table frees just the pages that it alone held" {
  var store = store_with_run()
  (doomed, survivor) = each(("run", "catalog"), ("catalog", "run"))
  kept = entries(edit store, survivor)
  expected = held_page_count(edit store) - store.own_pages(doomed).size
  store.delete(doomed)
  expect store.tables() == [survivor] and not store.reclaim(0)
  expect store.reclaim(10_000)
  expect held_page_count(edit store) == expected and entries(edit store, survivor) == kept

  store.delete(survivor)
  expect store.reclaim(10_000) and held_page_count(edit store) == 0
}

test "a deletion takes small steps, and resumes after a restart at each of them" {
  var store = store_with_run(), left = store.own_pages("run")
  expected = held_page_count(edit store) - left.size
  store.delete("run")
  loop {
    (reads, writes) = (store.disk().reads, store.disk().writes)
    is_done = store.reclaim(1)
    store.commit()

    // At most two blocks of counts and one of roots, their directories, the parity and the headers.
    expect store.disk().reads <= reads + 1 and store.disk().writes <= writes + 10
    store = restarted(store)
    if is_done { break }

    now = store.report().deleted[0].own_pages
    expect now.size >= left.size - 1 and Set.of(left).has_all(Set.of(now))
    left = now
  }

  expect left.size == 1 and held_page_count(edit store) == expected
}

test "deleting a clone that never wrote takes one step, and reads nothing" {
  var store = store_with_run()
  store.clone("catalog", "idle")
  store.delete("idle")
  reads = store.disk().reads
  expect store.reclaim(1) and store.disk().reads == reads
}

test "a deleted table's name is free at once, and the report still shows its pages" {
  var store = store_with_run()
  pages = store.own_pages("run")
  store.delete("run")
  expect store.delete("run") fails :no_such_table("run")
  expect store.clone("run", "copy") fails :no_such_table("run")
  store.create("run")
  store.commit()
  store = restarted(store)
  report = store.report()
  expect store.size("run") == 0 and report.deleted.map(each => each.own_pages) == [pages]
  expect "{report}".contains("run alone (deleted)")
}

test "deleted tables are reclaimed oldest first" {
  var store = small_store()
  for name in ["a", "b", "c"] { store.create(name) }
  order: List<Text> = ["b", "c", "a"]
  for name in order { store.delete(name) }
  for done in 0..3 {
    expect store.report().deleted.map(holding => holding.name) == order[done..]
    store.reclaim(2)
  }

  expect store.reclaim(0)
}

test "a full disk can be reclaimed, and then holds as much again" {
  var store = small_store(300), sizes = List<Int>()
  for _ in 0..3 {
    store.create("t")
    loop {
      store.put("t", asset(store.size("t")), "v".repeat(100)) catch :disk_full { break }
    }

    expect held_page_count(edit store) > 250
    sizes.push(store.size("t"))
    store.commit()
    store.delete("t")
    while not store.reclaim(10) { store.commit() }
    store.commit()
  }

  expect sizes == [sizes[0]; 3]
}

test "a new table takes a reclaimed one's slot, even after a restart" {
  var store = small_store()
  for number in 0..6 { store.create("{number}") }
  for number in 0..6 { store.delete("{number}") }
  expect store.reclaim(100)
  store.commit()
  store = restarted(store)
  ledger_pages = store.report().ledger_pages
  for number in 0..6 { store.create("{number}") }
  store.commit()
  expect store.report().ledger_pages == ledger_pages
}

test "a steady turnover of clones needs no more of the disk" {
  var store = small_store(200)
  add_catalog(edit store, 100)
  store.commit()
  free_pages = store.report().free_pages
  for run in 0..300 {
    store.clone("catalog", "run {run}")
    store.put("run {run}", asset(run), [1; 700])
    store.commit()
    store.delete("run {run}")
    expect store.reclaim(100)
  }

  expect store.report().free_pages >= free_pages - 1  // The counts may have reached a second block.
}
