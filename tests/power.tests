// Cuts the power at every read, write and sync of some work, and checks what's left.

import ../clones { OpenError, SimulatedDisk, Store }
import ../disk { PageDisk, PageSize }
import ./audit { Damage, audit }
import ./helpers { Entries, TestStore, entries, with_bad_checksums }
import ./model { Model, Name, Run, Step, contents, expect_one_of, take_step }
import ./outages { Outage, after_outage, cuts_in_work }

const setup: List<Step<Name>> = [
  :create(:ash),
  :put(:ash, Run { first: 0, size: 120 }, 0),
  :clone(:ash, :birch),
  :put(:birch, Run { first: 10, size: 70 }, 1),
  :clone(:birch, :cedar),
  :remove(:cedar, Run { first: 30, size: 20 }),
]

// Each batch ends with a commit.
const writing: List<List<Step<Name>>> = [
  [:clone(:ash, :elm)],
  [:put(:elm, Run { first: 100, size: 40 }, 2), :remove(:ash, Run { first: 0, size: 15 })],
  [:put(:birch, Run { first: 20, size: 80 }, 3)],
]

// The writes among these reuse the pages that the deletions have freed.
const deleting: List<List<Step<Name>>> = [
  [:delete(:ash), :reclaim(15)],
  [:reclaim(20), :delete(:birch)],
  [:reclaim(20), :put(:cedar, Run { first: 0, size: 12 }, 4)],
  [:reclaim(255), :put(:cedar, Run { first: 100, size: 45 }, 5)],
]

fn committed_setup(page_size: PageSize = 512, stretch: Int = 1) -> (SimulatedDisk, Model) {
  var store = Store.format(SimulatedDisk(400, page_size), 8), model: Model = Map()
  for step in setup { take_step(edit store, edit model, step, stretch) }
  store.commit()
  (store.close(), model)
}

// As it goes, it keeps in `allowed` the states that a restart may show.
fn do_batches<Id: Shown>(
  edit store: TestStore,
  take model: Model,
  batches: [List<Step<Id>>],
  stretch: Int,
  edit allowed: List<Model>,
) {
  for batch in batches {
    allowed = [model]
    for step in batch { take_step(edit store, edit model, step, stretch) }
    allowed.push(model)
    store.commit()
  }
}

// Returns the number of operations that the work takes, each of which it has cut the power at.
fn check_each_cut<Id: Shown>(
  start: SimulatedDisk,
  model: Model,
  batches: [List<Step<Id>>],
  outage: Outage,
  stretch: Int = 1,
  damage: Damage = Map(),
) -> Int {
  var allowed = List<List<Model>>()  // For each cut.
  cuts = cuts_in_work(start, cache_pages: 4, work: (edit store) => {
    allowed.push([])
    do_batches(edit store, model, batches, stretch, edit allowed[allowed.size - 1])
  })

  for operations, disk in cuts.interrupted {
    expect_one_of(after_outage(disk, outage, operations), allowed[operations], damage)
  }

  cuts.interrupted.size
}

// Commits the first batch of `deleting`.
fn store_in_mid_deletion() -> (TestStore, Model) {
  var (start, model) = committed_setup()
  var store = Store.open(start)
  for step in deleting[0] { take_step(edit store, edit model, step) }
  store.commit()
  (store, model)
}

test "after a power failure at any moment, one whole commit is left, and no page is leaked" {
  set_time_limit(120s)
  batches = each(writing, deleting)
  outage = each(Outage.all)
  (page_size, stretch) = each((512, 1), (4096, 9))
  (start, model) = committed_setup(page_size, stretch)
  expect check_each_cut(start, model, batches, outage, stretch) > 100
}

test "a power failure in deletions that pass damaged pages leaves one commit, and counts each once" {
  set_time_limit(120s)
  (store, model) = store_in_mid_deletion()

  // Between them, the choices damage each page that only the deleted table has left.
  (doomed, first) = (audit(store.disk()).doomed, each(0..4))
  var damage: Damage = Map()
  for at in first..doomed.size by 4 { damage[doomed[at].0] = doomed[at].1 }
  start = with_bad_checksums(store, damage.keys()).close()
  expect not damage.is_empty()
  expect check_each_cut(start, model, deleting[1..], each(Outage.all), 1, damage) > 100
}

// Table 0 is a root and a few leaves. Of its 300 clones, 280 have copied the root and one leaf.
fn committed_crowd() -> (SimulatedDisk, Model) {
  var store = Store.format(SimulatedDisk(2000)), model: Model = Map()
  var steps: List<Step<Int>> = [:create(0), :put(0, Run { first: 0, size: 24 }, 0)]
  for run in 1..=300 { steps.push(:clone(0, run)) }
  for run in 1..=280 { steps.push(:put(run, Run { first: 0, size: 1 }, 1)) }
  for step in steps { take_step(edit store, edit model, step, 9) }
  store.commit()
  (store.close(), model)
}

const crowd_work: List<List<Step<Int>>> = [
  [:clone(300, 301), :put(299, Run { first: 20, size: 2 }, 2), :delete(7), :delete(0), :reclaim(2)],
  [:delete(290), :reclaim(255), :put(200, Run { first: 23, size: 1 }, 3)],
]

test "a power failure among hundreds of clones leaves one whole commit, and leaks no page" {
  set_time_limit(120s)
  (start, model) = committed_crowd()
  expect check_each_cut(start, model, crowd_work, each(Outage.all_torn, :mixed), 9) > 30
}

test "the power tests' first batch of deletions commits one that's partly done" {
  var store = Store.open(committed_setup().0)
  before = store.own_pages("ash").size
  store = Store.open(store_in_mid_deletion().0.close())
  expect 0 < store.report().deleted[0].own_pages.size < before
}

test "a damaged page is reported, and never gives a wrong answer" {
  set_time_limit(120s)
  (start, model) = committed_setup()
  var refusals = 0
  for page in 0..400 {
    var disk = copy start, bytes = [u8(0); 512]
    disk.read(u32(page), edit bytes)
    bytes[page * 7 % 512] ^= 0x10
    disk.write(u32(page), bytes)
    found = all_contents(disk) catch :damaged(reported) {
      expect reported == page and page > 1
      refusals += 1
      continue
    }

    expect found == contents(model)
  }

  expect refusals == audit(start).tree_pages.size
}

fn all_contents(take disk: SimulatedDisk) -> Map<Text, Entries> {
  var store = Store.open(disk) catch OpenError { error, .. } { fail error }
  Map.of(store.tables(), name => (name, entries(edit store, name)))
}
