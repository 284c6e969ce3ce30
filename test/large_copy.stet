// Copies a large film, and then gives one stand-in to as many keys as the catalog has assets.
//
//   large_copy [ASSETS]
import clones { SimulatedDisk, Store }

data WrongAnswer { about: Text }

fn insist(is_right: Bool, about: Str) {
  if not is_right { fail WrongAnswer { about } }
}

fn key(number: Int) -> Text { "assets/{number.zero_pad(9)}.png" }

fn timed<E>(label: Str, work: fn() fails E) fails E {
  start = Clock.monotonic()
  work()
  Console.print("{label.pad_end(36)}{Clock.monotonic() - start}")
}

fn main() {
  assets = (Env.args().first()?.to_int()) else 1_000_000
  var store = Store.format(SimulatedDisk(page_count: 100_000_000))
  for name in ["catalog", "run"] { store.create(name) }
  for number in 0..assets { store.put("catalog", key(number), [0; 100]) }
  film = List.filled_by(100 * assets, at => u8.wrap(at / 7))
  store.put("catalog", "film", film)
  store.put("catalog", "stand-in", [1; 5000])
  store.commit()

  free_pages = store.report().free_pages
  store = Store.open(store.close())
  earlier_reads = store.disk().reads
  timed("copy the film", () => { store.copy_entry("catalog", "film", "catalog", key(0)) })
  Console.print("That read {store.disk().reads - earlier_reads} pages.")
  insist(store.disk().reads - earlier_reads < 20, "the pages that a copy reads")
  insist(free_pages - store.report().free_pages < 10, "the pages that a copy takes")
  insist(store.get("catalog", key(0)) == film, "the film's copy")

  timed("copy the stand-in to each key", () => {
    for number in 0..assets { store.copy_entry("catalog", "stand-in", "run", key(number)) }
    store.commit()
  })

  store.remove("catalog", "stand-in")
  store.commit()
  store = Store.open(store.close())
  timed("scan them", () => {
    var count = 0
    store.scan("run", "", (_, value) => {
      count += Int(value == [1; 5000])
      true
    })

    insist(count == assets, "the stand-in's copies")
  })

  timed("report", () => insist(store.report().shared_pages == 0, "who holds the stand-in"))
  timed("delete both tables", () => {
    for name in store.tables() { store.delete(name) }
    insist(store.reclaim(10 * assets + 100) and store.report().shared_pages == 0, "a leak")
  })

  Console.print("All answers were right.")
}
