// Cuts the power while a store is being opened or formatted.

import ../clones { Error, OpenError, SimulatedDisk, Store, cut_power_after }
import ../disk { PageDisk }
import ./helpers { small_store }
import ./model { Model, Name, Run, Step, expect_one_of, take_step }
import ./outages { Call, Outage, after_outage, cuts_in_call }
import ./own_disk { OwnDisk }

// Returns the disk, and the models of the commit before and of the one that was cut short. That one
// is eight writes and three syncs, and its last four operations are the header's.
fn interrupted_commit(operations: Size) -> (SimulatedDisk, List<Model>) {
  var store = small_store(100), model: Model = Map()
  steps: List<Step<Name>> = [:create(:ash), :put(:ash, Run { first: 0, size: 20 }, 0)]
  for step in steps { take_step(edit store, edit model, step) }
  store.commit()
  before = copy model
  take_step(edit store, edit model, Step<Name>.clone(:ash, :birch))
  cut_power_after(edit store, operations)
  expect store.commit() fails :disk_failed(_)
  (store.close(), [before, model])
}

// With no outage, the disk has come back by itself, and still has its unsynced writes.
fn recovered(take disk: SimulatedDisk, outage: Outage?, seed: Int) -> SimulatedDisk {
  if outage is some(kind) { return after_outage(disk, kind, seed) }
  disk.cut_power_after(1_000_000)
  disk
}

fn outages_or_none() -> List<Outage?> {
  List.filled_by(Outage.all.size + 1, at => Outage.all.get(at))
}

test "a power failure while a store opens and repairs its header leaves one whole commit" {
  (cut_short, allowed) = interrupted_commit(each(6..11))
  cuts = cuts_in_call(:open, recovered(cut_short, each(outages_or_none()), 0))
  outage = each(Outage.all)
  for operations, moment in cuts.all() {
    expect_one_of(recovered(moment, outage, operations), allowed)
  }

  // What it has shown is then safe, even if either copy of the header is lost.
  shown = expect_one_of(recovered(cuts.finished, none, 0), allowed)
  for page in 0..2 {
    var disk = recovered(cuts.finished, outage, page)
    disk.write(u32(page), [0xff; 512])
    expect_one_of(disk, [shown])
  }
}

test "open repairs whichever copy of the header an interrupted commit tore" {
  for operations in [8, 10] {
    disk = recovered(interrupted_commit(operations).0, :all_torn, 0)
    expect Store.open(disk).disk().writes == disk.writes + 1
  }
}

test "a power failure while a store is formatted leaves the old store whole, or an empty one" {
  (cut_short, allowed) = interrupted_commit(each(6..11))
  cuts = cuts_in_call(:format, recovered(cut_short, each(outages_or_none()), 0))
  outage = each(Outage.all)
  for operations, moment in cuts.all() {
    expect_one_of(recovered(moment, outage, operations), allowed + [Map()])
  }

  expect_one_of(recovered(cuts.finished, outage, 0), [Map()])
}

test "a power failure while a blank disk is formatted leaves no store or an empty one" {
  cuts = cuts_in_call(:format, SimulatedDisk(100, 512))
  outage = each(Outage.all)
  for operations, moment in cuts.all() {
    expect_one_of(recovered(moment, outage, operations), [
      Map(),
    ]) catch OpenError { error: :not_a_store, .. } {
      expect moment.writes < 2
    }
  }
}

test "a disk that holds no store comes back from open, and can be formatted" {
  var store = Store.open(OwnDisk(SimulatedDisk(100))) catch failure {
    expect failure.error is :not_a_store
    Store.format(failure.disk)
  }

  store.create("t")
  store.commit()
  expect Store.open(store.close()).tables() == ["t"]
}

// A disk with one page that nothing else would write, by which to know it.
fn marked_disk(page_count: u32) -> SimulatedDisk {
  var disk = SimulatedDisk(page_count, 512)
  disk.write(2, [7; 512])
  disk
}

// The header is that of a store of 100 pages.
fn with_header(take disk: SimulatedDisk) -> SimulatedDisk {
  var store_disk = small_store(100).close(), bytes = [u8(0); 512]
  store_disk.read(0, edit bytes)
  disk.write(0, bytes)
  disk
}

test "each refusal by open or format gives back the caller's disk, and prints as its error" {
  (call, disk, expected) = each(
    (Call.open, marked_disk(100), Error.not_a_store),
    (Call.open, with_header(marked_disk(99)), Error.damaged(99)),
    (Call.format, marked_disk(5), Error.disk_full),
    (Call.format, marked_disk(580_645), Error.disk_too_large(580_644)),
  )

  _ = call.run(disk) catch failure {
    expect failure.error == expected and "{failure}" == "{expected}"
    var returned = failure.disk, bytes = [u8(0); 512]
    returned.read(2, edit bytes)
    expect bytes == [7; 512]
    return
  }

  panic("it wasn't refused")
}
