// Cuts the power at each read, write and sync of some work.

import ../clones { Conflicts, Error, SimulatedDisk, Store, cut_power_after }
import ../disk { Fate }
import ./helpers { TestStore }
import ./model { Model, expect_one_of }
import ./own_disk { OwnDisk }

// What becomes of the writes that weren't synced.
pub type Outage = all_kept | all_lost | all_torn | only_headers_kept | mixed

pub fn after_outage(take disk: SimulatedDisk, outage: Outage, seed: Int = 0) -> SimulatedDisk {
  match outage {
    :all_kept => disk.restart_with(_ => :kept)
    :all_lost => disk.restart_with(_ => :lost)
    :all_torn => disk.restart_with(_ => :torn(24))
    :only_headers_kept => disk.restart_with(page => if page < 2 { Fate.kept } else { :lost })
    :mixed => disk.restart(u64(seed))
  }

  disk
}

// The disks that some work leaves, before any restart.
pub data Cuts {
  interrupted: List<SimulatedDisk>,  // By the number of operations that the power lasted for.
  finished: SimulatedDisk,
}

pub fn Cuts.all(self) -> List<SimulatedDisk> { @interrupted + [@finished] }

type Attempt = interrupted(SimulatedDisk) | finished(SimulatedDisk)

// Gives an attempt power for no operations, then for one, and so on until that's enough.
fn cut_at_each_operation<E>(attempt: fn(Size) -> Attempt fails E) -> Cuts {
  var interrupted = List<SimulatedDisk>()
  loop {
    match attempt(interrupted.size) {
      :interrupted(disk) => interrupted.push(disk)
      :finished(disk) => return Cuts { interrupted, finished: disk }
    }
  }
}

// The work gets a store that has just been opened on a copy of `start`.
pub fn cuts_in_work(
  start: SimulatedDisk,
  cache_pages: Int,
  work: fn(edit TestStore) fails Error | Conflicts,
) -> Cuts {
  cut_at_each_operation(operations => {
    var store = Store.open(start, cache_pages)
    cut_power_after(edit store, operations)
    work(edit store) catch :disk_failed(_) {
      expect store.commit() fails :must_reopen
      return :interrupted(store.close())
    }

    :finished(store.close())
  })
}

// For work that ends in its one commit. Some cuts have to leave each of the two states.
pub fn expect_all_or_none(cuts: Cuts, outage: Outage, before: Model, after: Model) {
  var committed = 0
  for operations, disk in cuts.interrupted {
    survivor = expect_one_of(after_outage(disk, outage, operations), [before, after])
    committed += Int(survivor == after)
  }

  expect 0 < committed < cuts.interrupted.size
  expect_one_of(after_outage(cuts.finished, :mixed), [after])
}

pub type Call = open | format

pub fn Call.run(self, take disk: SimulatedDisk) -> Store<OwnDisk> {
  match self {
    :open => Store.open(OwnDisk(disk))
    :format => Store.format(OwnDisk(disk))
  }
}

pub fn cuts_in_call(call: Call, start: SimulatedDisk) -> Cuts {
  uncut = call.run(start) catch failure { fail failure.error }
  needed = operations_on(uncut.disk().inner) - operations_on(start)
  cut_at_each_operation(operations => {
    var disk = copy start
    disk.cut_power_after(operations)
    store = call.run(disk) catch failure {
      expect failure.error is :disk_failed(_)
      expect operations_on(failure.disk.inner) == operations_on(start) + operations
      return :interrupted(failure.disk.inner)
    }

    expect operations == needed  // Otherwise a power failure wasn't reported.
    :finished(store.close().inner)
  })
}

fn operations_on(disk: SimulatedDisk) -> Int { disk.reads + disk.writes + disk.syncs }
