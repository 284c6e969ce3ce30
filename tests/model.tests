// A plain version of a store, in which a clone is a full copy, and ways to compare the two.

import random
import ../clones { Conflicts, Difference, Merged, OnConflict, SimulatedDisk, Store }
import ../disk { PageDisk }
import ./audit { Damage, audit }
import ./helpers { Differences, Entries, TestStore, differences, entries }

pub type Rows = Map<List<u8>, List<u8>>
pub type Model = Map<Text, Rows>

pub type Name = ash | birch | cedar | elm

// A run is of neighboring keys, so that a few steps can split and merge pages at every level.
pub data Run { first: u8, size: u8 }

// A table goes by one of the few names above, so that steps often meet, or else by a number.
pub type Step<Id> =
  | create(Id)
  | clone(Id, Id)
  | put(Id, Run, u8)
  | copy_entries(Id, Run, Id, Run)  // The source's keys are used again if they run out.
  | remove(Id, Run)
  | delete(Id)
  | reclaim(u8)
  | diff(Id, Id, Run)  // From the run's last key, or from the start if it has none.
  | merge(Id, Id, Id, OnConflict)

// The keys' sizes vary, and so do the prefixes that neighbors share.
fn Run.keys(self, stretch: Int) -> List<List<u8>> {
  List.filled_by(@size, step => {
    number = Int(@first) + step
    concat([
      [u8(number / 16)],
      List.filled(number / 4 * 37 % 101 * stretch, u8(number / 4)),
      [u8(number % 4)],
    ])
  })
}

// Most values fit in a leaf, and some take a few pages.
fn value_for(key: [u8], mark: u8, page_size: Int) -> List<u8> {
  mix = Int(mark) + key.size * 7 + key[key.size - 1]
  List.filled_by(
    if mix % 11 == 0 { mix % 5 * 300 * page_size / 512 } else { mix % 23 },
    index => u8.wrap(index + mix),
  )
}

// A call changes the model only once the store has accepted it. Large pages make a wide tree, or a
// tall one if the keys are stretched to suit them.
pub fn take_step<Id: Shown>(
  edit store: TestStore,
  edit model: Model,
  step: Step<Id>,
  stretch: Int = 1,
) {
  match step {
    :create(name) => if not model.has("{name}") {
      store.create("{name}")
      model["{name}"] = Map()
    }
    :clone(source, name) => if not model.has("{name}") and model.get("{source}") is some(rows) {
      store.clone("{source}", "{name}")
      model["{name}"] = rows
    }
    :put(name, run, mark) => if edit model.get("{name}") is some(rows) {
      for key in run.keys(stretch) {
        value = value_for(key, mark, store.disk().page_size())
        store.put("{name}", key, value)
        rows[key] = value
      }
    }
    :copy_entries(source, from, target, to) => {
      source_keys = from.keys(stretch)
      if source_keys.is_empty() or not model.has("{source}") or not model.has("{target}") { return }
      for at, key in to.keys(stretch) {
        source_key = source_keys[at % source_keys.size]
        value = model["{source}"].get(source_key)
        was_there = store.copy_entry("{source}", source_key, "{target}", key)
        expect was_there == (value is not none)
        if value is some(bytes) { model["{target}"][key] = bytes }
      }
    }
    :remove(name, run) => if edit model.get("{name}") is some(rows) {
      for key in run.keys(stretch) {
        value = store.get("{name}", key)
        expect value == rows.get(key)
        was_there = store.remove("{name}", key)
        expect was_there == (rows.swap_remove(key) is not none)
      }
    }
    :delete(name) => if model.has("{name}") {
      store.delete("{name}")
      _ = model.swap_remove("{name}")
    }
    :reclaim(steps) => store.reclaim(steps)
    :diff(from, to, run) => {
      (before, after) = (model.get("{from}") else return, model.get("{to}") else return)
      first = run.keys(stretch).last() else []
      expect differences(edit store, "{from}", "{to}", first)
        == plain_diff(before, after).filter(((key, _)) => key >= first)
    }
    :merge(base, source, target, on_conflict) => {
      [base_rows, source_rows, target_rows] =
        ["{base}", "{source}", "{target}"].filter_map(name => model.get(name)) else return
      (rows, expected) = plain_merge(base_rows, source_rows, target_rows, on_conflict)
      is_refused = on_conflict is :refuse and not expected.conflicts.is_empty()
      merged = store.merge("{base}", "{source}", "{target}", on_conflict) catch Conflicts { keys } {
        expect is_refused and keys == expected.conflicts
        return
      }

      expect not is_refused and merged == expected
      model["{target}"] = rows
    }
  }
}

pub fn plain_diff(before: Rows, after: Rows) -> Differences {
  Set.of(before.keys() + after.keys()).keys().sorted().filter_map(key => {
    match (before.get(key), after.get(key)) {
      (some(from), some(to)) if from != to => some((key, Difference.changed(from, to)))
      (some(from), none) => some((key, Difference.removed(from)))
      (none, some(to)) => some((key, Difference.added(to)))
      else => none
    }
  })
}

pub fn plain_merge(
  base: Rows,
  source: Rows,
  target: Rows,
  on_conflict: OnConflict,
) -> (Rows, Merged) {
  var rows = copy target, conflicts = List<List<u8>>()
  for (key, _) in plain_diff(base, source) {
    if target.get(key) == source.get(key) { continue }
    is_conflict = target.get(key) != base.get(key)
    if is_conflict { conflicts.push(key) }
    if is_conflict and on_conflict is :keep_target { continue }
    if source.get(key) is some(value) { rows[key] = value } else { _ = rows.swap_remove(key) }
  }

  changes = plain_diff(target, rows).map(((_, difference)) => difference)
  merged = Merged {
    added: changes.count(change => change is :added(_)),
    changed: changes.count(change => change is :changed(_, _)),
    removed: changes.count(change => change is :removed(_)),
    conflicts,
  }

  (rows, merged)
}

pub fn model_of(edit store: TestStore) -> Model {
  Map.of(store.tables(), name => (name, Map.of_pairs(entries(edit store, name))))
}

pub fn contents(model: Model) -> Map<Text, Entries> {
  Map.of_pairs(model.map((name, rows) => (name, rows.map((key, value) => (key, value)).sorted())))
}

// The store mustn't have changed since it was committed or opened.
pub fn expect_sound(edit store: TestStore, model: Model, damage: Damage = Map()) {
  found = audit(store.disk(), damage)
  expect found.tables == contents(model)
  expect Map.of(store.tables(), name => (name, entries(edit store, name))) == found.tables

  report = store.report()
  expect Map.of(report.tables, holding => (holding.name, holding.own_pages)) == found.own_pages
  expect report.deleted.map(each => each.own_pages).sorted() == found.deleted_own_pages.sorted()
  listed = (report.tables + report.deleted).sum(holding => holding.own_pages.size)
  expect report.shared_pages == found.tree_pages.size - listed
  expect report.damaged_pages == found.kept_back.size and report.ledger_pages == found.ledger_pages
  used = found.tree_pages.size + found.kept_back.size + found.ledger_pages
  expect report.free_pages == store.disk().page_count() - used
}

pub fn expect_no_leak(edit store: TestStore, damage: Damage = Map()) {
  for name in store.tables() { store.delete(name) }
  expect store.reclaim(1_000_000)
  store.commit()
  expect_sound(edit store, Map(), damage)
  found = audit(store.disk(), damage)
  expect found.tree_pages.size == found.stranded_pages
}

// Opens a disk, checks that it has the whole of one of these states and leaks nothing, and returns
// that state.
pub fn expect_one_of(
  take disk: SimulatedDisk,
  allowed: [Model],
  damage: Damage = Map(),
) -> ignorable Model {
  var store = Store.open(disk, 4)
  found = audit(store.disk(), damage).tables
  survivor = allowed.first_where(each => contents(each) == found) else panic("a mixture is left")
  expect_sound(edit store, survivor, damage)
  expect_no_leak(edit store, damage)
  survivor
}

// Makes these tables as clones of one another. Each may then grow or shrink by several levels, and
// they often make the same change separately.
pub fn drifted_clones(edit store: TestStore, names: [Name], seed: u16) -> Model {
  var rng = random.new(seed), model: Model = Map()
  var steps: List<Step<Name>> = [
    :create(names[0]),
    :put(names[0], Run { first: 100, size: u8(rng.below(256)) }, 0),
  ]

  for name in names[1..] { steps.push(:clone(names[0], name)) }
  for _ in 0..rng.below(4 * names.size) {
    name = names[rng.below(names.size)]
    run = Run { first: u8(rng.below(256)), size: u8(rng.below(1 << (1 + rng.below(8)))) }
    steps.push(
      if rng.below(2) == 0 { :put(name, run, u8(rng.below(3))) } else { :remove(name, run) }
    )
  }

  for step in steps { take_step(edit store, edit model, step) }
  model
}
