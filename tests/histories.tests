import random
import ./helpers { restarted, small_store }
import ./model { Model, Name, Run, Step, expect_no_leak, expect_sound, take_step }

type Action = step(Step) | commit | restart(u8)
type Actions = List<Action> where it.size <= 24

fn follow(actions: [Action], page_count: u32, cache_pages: Int) {
  var store = small_store(page_count, cache_pages), model: Model = Map(), committed: Model = Map()
  for action in actions {
    match action {
      :step(step) => take_step(edit store, edit model, step) catch :disk_full {
        expect page_count < 1000
      }
      :commit => {
        store.commit()
        committed = model
        expect_sound(edit store, model)
      }
      :restart(seed) => {
        store = restarted(store, seed)
        model = committed
        expect_sound(edit store, model)
      }
    }
  }

  store.commit()
  expect_sound(edit store, model)
  expect_no_leak(edit store)
}

const opening: List<Action> = [
  :step(:create(:ash)),
  :step(:put(:ash, Run { first: 0, size: 150 }, 0)),
  :step(:clone(:ash, :birch)),
  :commit,
]

test "a store agrees with the model after any steps" (actions: Actions, is_cramped: Bool) {
  set_time_limit(120s)
  follow(opening + actions, if is_cramped { 150 } else { 20_000 }, 8)
}

fn random_step(edit rng: random.Rng) -> Step {
  name = Name.all[rng.below(4)]
  run = Run { first: u8(rng.below(256)), size: u8(rng.below(1 << (1 + rng.below(8)))) }
  match rng.below(16) {
    0 => :create(name)
    1..=3 => :clone(Name.all[rng.below(4)], name)
    4..=8 => :put(name, run, u8(rng.below(256)))
    9..=11 => :remove(name, run)
    12 => :delete(name)
    else => :reclaim(u8(rng.below(30)))
  }
}

test "a store agrees with the model over a long history" {
  set_time_limit(120s)
  (page_count, cache_pages) = each((20_000, 1), (20_000, 1000), (250, 8))
  var rng = random.new(page_count + cache_pages + each(0..3))
  actions = List.filled_by(400, _ => match rng.below(20) {
    0 => Action.restart(u8(rng.below(256)))
    1 | 2 => :commit
    else => :step(random_step(edit rng))
  })

  follow(opening + actions, u32(page_count), cache_pages)
}
