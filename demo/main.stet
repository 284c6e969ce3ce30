// Gives two test runs their own copies of an asset catalog. One run is then deleted, and the power
// fails partway through.
import clones { SimulatedDisk, Store }

fn texture(number: Int) -> Text { "textures/{number.zero_pad(6)}.png" }

fn main() {
  var store = Store.format(SimulatedDisk(page_count: 10_000))
  store.create("catalog")
  for number in 0..100_000 { store.put("catalog", texture(number), "1024x1024") }
  store.commit()

  for run in ["lighting", "physics"] {
    writes = store.disk().writes
    store.clone("catalog", run)
    store.commit()
    Console.print("Cloning 100,000 assets for {run} wrote {store.disk().writes - writes} pages.")
  }

  store.put("physics", texture(0), "missing")
  for number in 0..20_000 by 100 { store.put("lighting", texture(number), "2048x2048") }
  store.commit()
  for name in store.tables() {
    value = store.get(name, texture(0)) else panic("each table has this texture")
    Console.print("In {name}, {texture(0)} is {value.utf8_lossy()}.")
  }

  Console.print("\n{store.report()}")

  store.delete("lighting")
  clones.cut_power_after(edit store, 30)
  reclaim_all(edit store) catch :disk_failed(reason) {
    Console.print("Deleting lighting stopped, as {reason}. After a restart:\n")
  }

  var disk = store.close()
  disk.restart()
  store = Store.open(disk)
  Console.print("{store.report()}")

  reclaim_all(edit store)
  Console.print("The deletion carried on, and has finished:\n\n{store.report()}".trim_end())
}

// A real program could do other work between these rounds.
fn reclaim_all(edit store: Store<SimulatedDisk>) {
  loop {
    is_done = store.reclaim(max_steps: 50)
    store.commit()
    if is_done { return }
  }
}
