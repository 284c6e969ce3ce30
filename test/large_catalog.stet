// Times a store on a large catalog, and checks its answers on the way.
//
//   large_catalog [ASSETS [CACHE_PAGES]]
import clones { SimulatedDisk, Store }
import random

const runs = 1000
const writes_per_run = 100
const lookups = 1_000_000

// Keys sort in the order of their numbers.
fn set_key(edit key: Text, number: Int) {
  key.clear()
  key.add("assets/pack_{(number / 1000).zero_pad(6)}/texture_{(number % 1000).zero_pad(3)}.png")
}

fn timed<E>(label: Str, count: Int, work: fn() fails E) fails E {
  start = Clock.monotonic()
  work()
  elapsed = Clock.monotonic() - start
  each_ns = elapsed.micros() * 1000 / max(count, 1)
  Console.print(
    "{label.pad_end(28)}{count.with_commas().pad_start(12)} x {each_ns.with_commas().pad_start(9)} ns"
  )
}

data WrongAnswer { about: Text }
data Usage { expected: Text = "large_catalog [ASSETS [CACHE_PAGES]]" }

fn insist(is_right: Bool, about: Str) {
  if not is_right { fail WrongAnswer { about } }
}

fn argument(index: Int, default: Int) -> Int {
  given = Env.args().get(index) else return default
  if given.to_int() is some(number) and 1 <= number <= 1_000_000_000 {
    number
  } else {
    fail Usage {}
  }
}

fn main() {
  assets = argument(0, 1_000_000)
  cache_pages = argument(1, clones.default_cache_pages)
  var store = Store.format(SimulatedDisk(page_count: 100_000_000), cache_pages)
  var key = "", rng = random.new(1), value = [u8(0); 48]
  store.create("catalog")
  timed("put, in order", assets, () => {
    for number in 0..assets {
      set_key(edit key, number)
      value.store_le64(0, u64(number))
      store.put("catalog", key, value)
    }

    store.commit()
  })

  catalog_pages = store.own_pages("catalog").size
  timed("get, at random", lookups, () => {
    for _ in 0..lookups {
      number = rng.below(assets)
      set_key(edit key, number)
      insist(store.get("catalog", key)?.load_le64(0) == u64(number), "a lookup")
    }
  })

  writes = store.disk().writes
  timed(
    "clone and commit",
    runs,
    () => for run in 0..runs {
      store.clone("catalog", "run {run}")
      store.commit()
    },
  )

  insist(store.disk().writes == writes + 8 * runs, "the pages that a clone writes")
  timed(
    "put in a clone, at random",
    runs * writes_per_run,
    () => for run in 0..runs {
      name = "run {run}"
      for _ in 0..writes_per_run {
        set_key(edit key, rng.below(assets))
        store.put(name, key, [0xff; 48])
      }

      store.commit()
    },
  )

  var own_pages = 0
  timed("report", 1, () => {
    own_pages = store.report().tables.sum(each => each.own_pages.size)
  })

  timed("delete, for each page freed", own_pages, () => {
    for run in 0..runs { store.delete("run {run}") }
    while not store.reclaim(10_000) { store.commit() }
    store.commit()
  })

  var device = store.close()
  device.restart()
  store = Store.open(device, cache_pages)
  timed("scan", assets, () => {
    var next: u64 = 0
    store.scan("catalog", "", (_, found) => {
      insist(found.load_le64(0) == next, "the catalog, after its clones were written to")
      next += 1
      true
    })

    insist(next == assets, "the catalog's size")
  })

  report = store.report()
  insist(report.tables[0].own_pages.size == catalog_pages and report.shared_pages == 0, "a leak")
  Console.print("The catalog has {catalog_pages.with_commas()} pages. All answers were right.")
}
