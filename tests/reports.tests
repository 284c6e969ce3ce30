import ../clones { Report }
import ./helpers { add_catalog, asset, differences, restarted, small_store, store_with_catalog }

test "a new clone holds nothing alone, and then just the path that it wrote to" {
  var store = small_store()
  add_catalog(edit store, 100)
  pages = store.own_pages("catalog")
  store.clone("catalog", "run")
  expect store.own_pages("catalog").is_empty() and store.own_pages("run").is_empty()
  expect store.report().shared_pages == pages.size

  // The catalog is left alone with the originals of the pages that were copied.
  store.put("run", asset(50), "V50")
  expect store.own_pages("run").size == 3 and store.own_pages("catalog").size == 3
  expect store.own_pages("catalog").all(page => pages.has(page))
  expect not store.own_pages("run").any(page => pages.has(page))
}

test "putting the value that a key already has still copies its path" {
  var store = store_with_catalog()
  store.clone("catalog", "run")
  store.put("run", "0500", [1; 100])
  expect differences(edit store, "catalog", "run").is_empty()
  report = store.report()
  expect report.tables.map(holding => holding.own_pages.size) == [2, 2]
    and report.shared_pages == 29
}

test "removing a key that isn't there copies nothing" {
  var store = small_store()
  add_catalog(edit store, 100)
  store.clone("catalog", "run")
  expect not store.remove("run", "missing")
  expect store.own_pages("run").is_empty()
}

test "a report accounts for the whole disk, and reads only the pages that it lists" {
  var store = small_store()
  add_catalog(edit store, 100)
  store.clone("catalog", "idle")
  store.clone("catalog", "busy")
  store.put("busy", asset(50), [1; 1000])
  store.commit()
  store = restarted(store)
  reads = store.disk().reads

  // The catalog has 20 leaves, 4 branches and a root. The value takes 3 pages, and its path 3 more.
  expect "{store.report()}" == """
    held by            pages
    busy alone             6
    catalog alone          0
    idle alone             0
    several tables        25
    the store itself       9
    nothing (free)    19,960

    """

  expect store.disk().reads == reads + 6
}

test "a printed report has a row for the damaged pages, if there are any" {
  report = Report { ..small_store(100).report(), damaged_pages: 3, free_pages: 95 }
  expect "{report}" == """
    held by           pages
    several tables        0
    damaged               3
    the store itself      2
    nothing (free)       95

    """
}
