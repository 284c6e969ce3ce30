// Counts the pages that listing and merging read in a large catalog, and times them.
//
//   large_merge [ASSETS]
import clones { CacheSize, Merged, SimulatedDisk, Store }

data WrongAnswer { about: Text }
data Usage { expected: Text = "large_merge [ASSETS], where that's a multiple of 2,000" }

fn insist(is_right: Bool, about: Str) {
  if not is_right { fail WrongAnswer { about } }
}

fn key(number: Int) -> Text { "assets/{number.zero_pad(9)}.png" }

// Does some work after a commit and a fresh open, and returns the store.
fn measured<E>(
  take store: Store<SimulatedDisk>,
  label: Str,
  cache_pages: CacheSize,
  max_reads: Int,
  work: fn(edit Store<SimulatedDisk>) fails E,
) -> Store<SimulatedDisk> {
  store.commit()
  store = Store.open(store.close(), cache_pages)
  (earlier_reads, start) = (store.disk().reads, Clock.monotonic())
  work(edit store)
  (reads, elapsed) = (store.disk().reads - earlier_reads, Clock.monotonic() - start)
  Console.print("{label.pad_end(44)}{reads.with_commas().pad_start(9)} reads in {elapsed}")
  insist(reads <= max_reads, "the pages read to {label}")
  store
}

fn count_differences(edit store: Store<SimulatedDisk>, old_name: Str, new_name: Str) -> Int {
  var count = 0
  store.diff(old_name, new_name, "", (_, _) => {
    count += 1
    true
  })

  count
}

fn main() {
  assets = (Env.args().first()?.to_int()) else 1_000_000
  if assets <= 0 or assets % 2000 != 0 { fail Usage {} }
  cache = clones.default_cache_pages
  var store = Store.format(SimulatedDisk(page_count: 100_000_000))
  store.create("catalog")
  for number in 0..assets { store.put("catalog", key(number), [0; 100]) }
  catalog_pages = store.own_pages("catalog").size
  for name in ["base", "run"] { store.clone("catalog", name) }
  store = measured(store, "list no change", cache, 0, (edit opened) => {
    insist(count_differences(edit opened, "base", "run") == 0, "an untouched run")
  })

  store.put("run", key(1), [1; 100])
  store = measured(store, "list 1 change", cache, 29, (edit opened) => {
    insist(count_differences(edit opened, "base", "run") == 1, "one change")
  })

  for change in 1..200 {
    changed = key(change * (assets / 200) + 1)
    match change % 3 {
      0 => store.put("run", changed, [1; 100])
      1 => store.put("run", "{changed}.bak", [1; 100])
      else => store.remove("run", changed)
    }
  }

  store = measured(store, "list 200 changes", cache, 2999, (edit opened) => {
    insist(count_differences(edit opened, "base", "run") == 200, "200 changes")
  })

  for number in 0..assets by 10 { store.put("catalog", key(number), [2; 100]) }
  for (target, cache_pages) in [("catalog", cache), ("spare", 4)] {
    if target == "catalog" { store.clone("catalog", "spare") }
    label = "merge them, with a cache of {cache_pages.with_commas()} pages"
    store = measured(store, label, cache_pages, 4999, (edit opened) => {
      merged = opened.merge("base", "run", target)
      insist(merged == Merged { added: 67, changed: 67, removed: 66 }, "a merge's counts")
    })
  }

  insist(count_differences(edit store, "run", "catalog") == assets / 10, "the merged catalog")
  store.create("empty")
  store = measured(
    store,
    "merge every asset into an empty table",
    cache,
    2 * catalog_pages,
    (edit opened) => {
      insist(opened.merge("empty", "base", "empty").added == assets, "a whole catalog's merge")
    },
  )

  store = measured(
    store,
    "list no change between unrelated tables",
    cache,
    2 * catalog_pages,
    (edit opened) => {
      insist(count_differences(edit opened, "base", "empty") == 0, "a whole catalog's copy")
    },
  )

  for name in store.tables() { store.delete(name) }
  insist(store.reclaim(10 * assets) and store.report().shared_pages == 0, "a leak")
  Console.print("All answers were right.")
}
