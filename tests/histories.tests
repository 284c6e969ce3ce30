import random
import ../clones { OnConflict, SimulatedDisk, Store }
import ../disk { PageDisk }
import ./audit { Damage, audit }
import ./helpers { TestStore, restarted, small_store, with_bad_checksums }
import ./model { Model, Name, Run, Step, expect_no_leak, expect_sound, take_step }

type Action<Id> = step(Step<Id>) | commit | restart(u8)
type Actions = List<Action<Name>> where it.size <= 24

fn follow<Id: Shown>(take store: TestStore, actions: [Action<Id>], stretch: Int = 1) {
  var model: Model = Map(), committed: Model = Map()
  for action in actions {
    match action {
      :step(step) => take_step(edit store, edit model, step, stretch) catch :disk_full {
        expect store.disk().page_count() < 1000
      }
      :commit => {
        store.commit()
        committed = model
        expect_sound(edit store, model)
      }
      :restart(seed) => {
        store = restarted(store, seed)
        model = committed
        expect_sound(edit store, model)
      }
    }
  }

  store.commit()
  expect_sound(edit store, model)
  expect_no_leak(edit store)
}

const opening: List<Action<Name>> = [
  :step(:create(:ash)),
  :step(:put(:ash, Run { first: 0, size: 150 }, 0)),
  :step(:clone(:ash, :birch)),
  :commit,
]

test "a store agrees with the model after any steps" (actions: Actions, is_cramped: Bool) {
  set_time_limit(120s)
  follow(small_store(if is_cramped { 150 } else { 20_000 }), opening + actions)
}

test "a store with the default size of page agrees with the model after any steps" (
  actions: Actions,
  is_tall: Bool,
) {
  set_time_limit(120s)
  follow(Store.format(SimulatedDisk(20_000), 8), opening + actions, if is_tall { 9 } else { 1 })
}

fn random_run(edit rng: random.Rng) -> Run {
  Run { first: u8(rng.below(256)), size: u8(rng.below(1 << (1 + rng.below(8)))) }
}

fn random_step<Id: Plain>(edit rng: random.Rng, names: [Id]) -> Step<Id> {
  name = names[rng.below(names.size)]
  run = random_run(edit rng)
  match rng.below(25) {
    0 => :create(name)
    1..=3 => :clone(names[rng.below(names.size)], name)
    4..=8 => :put(name, run, u8(rng.below(256)))
    9..=11 => :remove(name, run)
    12 => :delete(name)
    13 | 14 => :diff(names[rng.below(names.size)], name, run)
    15..=17 => {
      (base, source) = (names[rng.below(names.size)], names[rng.below(names.size)])
      :merge(base, source, name, OnConflict.all[rng.below(3)])
    }
    18 | 19 => :copy_entries(names[rng.below(names.size)], random_run(edit rng), name, run)
    20 | 21 => :copy_entries(name, random_run(edit rng), name, run)
    else => :reclaim(u8(rng.below(30)))
  }
}

// About one action in `period` is a restart, and two are commits.
fn random_actions<Id: Plain>(
  edit rng: random.Rng,
  names: [Id],
  size: Size,
  period: Int,
) -> List<Action<Id>> {
  List.filled_by(size, _ => match rng.below(period) {
    0 => Action<Id>.restart(u8(rng.below(256)))
    1 | 2 => :commit
    else => :step(random_step(edit rng, names))
  })
}

test "a store agrees with the model over a long history" {
  set_time_limit(120s)
  (page_count, cache_pages) = each((20_000, 1), (20_000, 1000), (250, 8))
  var rng = random.new(page_count + cache_pages + each(0..3))
  actions = random_actions(edit rng, Name.all, 400, 20)
  follow(small_store(u32(page_count), cache_pages), opening + actions)
}

test "a store with large pages agrees with the model, in trees that are wide or tall" {
  set_time_limit(120s)
  (page_size, stretch) = each((4096, 1), (4096, 9), (5001, 3), (32_768, 1), (32_768, 81))
  var rng = random.new(page_size + stretch)
  actions = random_actions(edit rng, Name.all, 200, 20)
  follow(Store.format(SimulatedDisk(20_000, page_size), 8), opening + actions, stretch)
}

test "a store with hundreds of clones agrees with the model" {
  set_time_limit(120s)
  (page_size, stretch) = each((4096, 1), (4096, 9), (16_384, 1))
  var rng = random.new(page_size + stretch)
  var actions: List<Action<Int>> = [
    :step(:create(0)),
    :step(:put(0, Run { first: 0, size: 150 }, 0)),
  ]

  // First one root has 400 references. Then most clones copy it, which passes those to its
  // children.
  for run in 1..400 { actions.push(:step(:clone(0, run))) }
  actions.extend([:commit, :restart(0)])
  for run in 1..300 {
    actions.push(:step(:put(run, Run { first: u8(run % 50), size: 1 }, 1)))
  }

  actions.extend([:commit, :restart(0)])
  actions.append(random_actions(edit rng, List.filled_by(450, run => run), 600, 300))
  follow(Store.format(SimulatedDisk(20_000, page_size), 64), actions, stretch)
}

test "a store agrees with the model when its deleted tables are damaged, at any page and stage" (
  seed: u16,
  is_cramped: Bool,
) {
  set_time_limit(120s)
  var rng = random.new(seed), store = small_store(if is_cramped { 200 } else { 20_000 })
  var model: Model = Map(), damage: Damage = Map()
  for round in 0..12 {
    name = Name.all[round % 4]
    var steps: List<Step<Name>> = [
      :clone(Name.all[rng.below(4)], name),
      :create(name),
      :put(name, Run { first: u8(rng.below(200)), size: 60 }, u8(round)),
      :copy_entries(name, Run { first: u8(rng.below(200)), size: 15 }, name, random_run(edit rng)),
      random_step(edit rng, Name.all),
      :delete(Name.all[rng.below(4)]),
      :reclaim(u8(rng.below(40))),
    ]

    for step in steps {
      take_step(edit store, edit model, step) catch :disk_full { expect is_cramped }
    }

    store.commit()
    for (page, passed) in audit(store.disk(), damage).doomed {
      if damage.has(page) or rng.below(if passed > 0 { 3 } else { 12 }) > 0 { continue }
      damage[page] = passed
      store = with_bad_checksums(store, [page])
    }

    expect_sound(edit store, model, damage)
  }

  expect_no_leak(edit store, damage)
}
