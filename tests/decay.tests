// Has a page go bad at each read of some work, which must never cost the rest of that work.

import random
import ../clones { SimulatedDisk, Store }
import ./audit { audit }
import ./helpers { asset, small_store }
import ./model { Model, contents, model_of }
import ./own_disk { OwnDisk }

// Each number stands for a key.
type Change = put(Int, Size) | copy_entry(Int, Int) | remove(Int)

fn apply(edit store: Store<OwnDisk>, edit model: Model, change: Change) {
  edit rows = model["t"]
  match change {
    :put(key, size) => {
      store.put("t", asset(key), List.filled(size, 2))
      rows[asset(key).bytes] = List.filled(size, 2)
    }
    :copy_entry(from, to) => if store.copy_entry("t", asset(from), "t", asset(to)) {
      rows[asset(to).bytes] = rows[asset(from).bytes]
    }
    :remove(key) => {
      store.remove("t", asset(key))
      _ = rows.swap_remove(asset(key).bytes)
    }
  }
}

const key_count = 160

// The table has three levels and some large values, and may share them with a clone.
fn drawn_disk(edit rng: random.Rng) -> (SimulatedDisk, Model) {
  var store = small_store(1000)
  store.create("t")
  for key in 0..key_count by 2 {
    store.put("t", asset(key), List.filled(drawn_size(edit rng), 1))
  }

  if rng.below(2) == 0 { store.clone("t", "twin") }
  store.commit()
  model = model_of(edit store)
  (store.close(), model)
}

fn drawn_size(edit rng: random.Rng) -> Size {
  rng.below(if rng.below(8) == 0 { 2000 } else { 50 })
}

// The additions split pages, and then the removals join them at every level.
fn drawn_changes(edit rng: random.Rng) -> List<Change> {
  var changes = List<Change>()
  for _ in 0..8 {
    changes.push(:put(rng.below(key_count), drawn_size(edit rng)))
    changes.push(:copy_entry(rng.below(key_count / 2) * 2, rng.below(key_count)))
  }

  changes.push(:put(rng.below(key_count), 2000))
  var keys = List.filled_by(key_count, key => key)
  if rng.below(2) == 0 { rng.shuffle(edit keys) }
  changes + keys.map(key => Change.remove(key))
}

test "whichever read finds damage, each call happens entirely or not at all" (seed: u16) {
  set_time_limit(120s)
  var rng = random.new(seed)
  (start, before) = drawn_disk(edit rng)
  (changes, cache_pages) = (drawn_changes(edit rng), [1, 3, 1000][rng.below(3)])

  // Each seed tries a share of the reads.
  var bad_read = Store.open(start).disk().reads
  loop {
    bad_read += 1 + rng.below(20)
    var store = Store.open(OwnDisk(start, :decaying_read(bad_read)), cache_pages)
    var model = copy before
    for change in changes {
      apply(edit store, edit model, change) catch :damaged(page) {
        expect store.disk().damage.has(page)
      }
    }

    store.commit()
    expect audit(store.disk().inner, store.disk().damage).tables == contents(model)
    if store.disk().damage.is_empty() { break }
  }
}
