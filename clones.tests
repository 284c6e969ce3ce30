// Fills disks of many sizes, and checks the room that each kind of call leaves.

import ./tests/helpers { TestStore, add_catalog, asset, restarted, small_store }

// What's left for the trees, once a commit's needs are set aside.
fn room(store: TestStore) -> Int {
  store.ledger.room(store.pool.space, store.pool.device.body_size, store.roots.block_count(0))
}

// Removing the last key of a catalog this size copies a neighbor, as well as the key's own path.
const catalog_size = 102

fn store_with_runs(page_count: Int, runs: Int) -> TestStore {
  var store = small_store(u32(page_count))
  add_catalog(edit store, catalog_size)
  for run in 0..runs { store.clone("catalog", "{run}") }
  store.commit()
  store
}

type Addition = create | clone | put

test "each kind of addition leaves room for a removal from the tallest tree that could fit" {
  addition = each(Addition.all)
  var store = store_with_runs(each(140..160), 30), count = 0
  loop {
    match addition {
      :create => store.create("new {count}")
      :clone => store.clone("catalog", "new {count}")
      :put => store.put("{count}", "{asset(0)}+", [1; 40])
    } catch :disk_full {
      break
    }

    // Fewer than 2^8 pages make at most 8 levels. Each may need two pages, and a new root one more.
    expect room(store) >= 17
    count += 1
  }

  expect count > 0 and store.remove("29", asset(catalog_size - 1))
}

test "removals that copy and merge leave room for a commit, which can be opened again" {
  var store = store_with_runs(each(140..160), 30), run = 0
  loop {
    _ = store.remove("{run}", asset(catalog_size - 1)) catch :disk_full { break }
    expect room(store) >= 0
    run += 1
  }

  store.commit()
  store = restarted(store)
  expect store.size("{run - 1}") == catalog_size - 1 and store.size("{run}") == catalog_size
}
