// Cuts the power while a store is being opened or formatted.

import ../clones { OpenError, SimulatedDisk, Store, cut_power_after }
import ../disk { DiskError, PageDisk, PageSize }
import ./helpers { Outage, restart, small_store }
import ./model { Model, Name, Run, Step, expect_one_of, take_step }

// This disk never fails, and keeps a copy of what a
// power failure would have found after each operation.
type FilmedDisk { disk: SimulatedDisk, moments: List<SimulatedDisk> }

fn FilmedDisk.new(disk: SimulatedDisk) -> FilmedDisk { FilmedDisk { disk, moments: [disk] } }

FilmedDisk is PageDisk {
  fn page_size(self) -> PageSize { @disk.page_size() }
  fn page_count(self) -> u32 { @disk.page_count() }

  fn read(edit self, page: u32, edit bytes: [u8]) fails DiskError {
    @disk.read(page, edit bytes)
    @moments.push(@disk)
  }

  fn write(edit self, page: u32, bytes: [u8]) fails DiskError {
    @disk.write(page, bytes)
    @moments.push(@disk)
  }

  fn sync(edit self) fails DiskError {
    @disk.sync()
    @moments.push(@disk)
  }
}

// Returns the disk, and the models of the commit before and of the one that was cut short. That one
// is six writes and three syncs, and its last four operations are the header's.
fn interrupted_commit(operations: Size) -> (SimulatedDisk, List<Model>) {
  var store = small_store(100), model: Model = Map()
  steps: List<Step<Name>> = [:create(:ash), :put(:ash, Run { first: 0, size: 20 }, 0)]
  for step in steps { take_step(edit store, edit model, step) }
  store.commit()
  before = copy model
  take_step(edit store, edit model, Step<Name>.clone(:ash, :birch))
  cut_power_after(edit store, operations)
  expect store.commit() fails :disk_failed(_)
  (store.close(), [before, model])
}

// With no outage, the disk has come back by itself, and still has its unsynced writes.
fn recovered(take disk: SimulatedDisk, outage: Outage?, seed: Int) -> SimulatedDisk {
  if outage is some(kind) {
    restart(edit disk, kind, seed)
  } else {
    disk.cut_power_after(1_000_000)
  }

  disk
}

fn outages_or_none() -> List<Outage?> {
  List.filled_by(Outage.all.size + 1, at => Outage.all.get(at))
}

test "a power failure while a store opens and repairs its header leaves one whole commit" {
  (cut_short, allowed) = interrupted_commit(each(4..9))
  film = Store.open(FilmedDisk(recovered(cut_short, each(outages_or_none()), 0))).close()
  outage = each(Outage.all)
  for operations, moment in film.moments {
    expect_one_of(recovered(moment, outage, operations), allowed)
  }

  // What it has shown is then safe, even if either copy of the header is lost.
  shown = expect_one_of(film.disk, allowed)
  for page in 0..2 {
    var disk = recovered(film.disk, outage, page)
    disk.write(u32(page), [0xff; 512])
    expect_one_of(disk, [shown])
  }
}

test "some of those opens do repair each copy of the header" {
  for operations in [6, 8] {
    disk = recovered(interrupted_commit(operations).0, :all_torn, 0)
    expect Store.open(disk).disk().writes == disk.writes + 1
  }
}

test "a power failure while a store is formatted leaves the old store whole, or an empty one" {
  (cut_short, allowed) = interrupted_commit(each(4..9))
  film = Store.format(FilmedDisk(recovered(cut_short, each(outages_or_none()), 0))).close()
  outage = each(Outage.all)
  for operations, moment in film.moments {
    expect_one_of(recovered(moment, outage, operations), allowed + [Map()])
  }

  expect_one_of(recovered(film.disk, outage, 0), [Map()])
}

test "on a blank disk, it leaves no store or an empty one" {
  film = Store.format(FilmedDisk(SimulatedDisk(100, 512))).close()
  outage = each(Outage.all)
  for operations, moment in film.moments {
    expect_one_of(recovered(moment, outage, operations), [
      Map(),
    ]) catch OpenError { error: :not_a_store, .. } {
      expect moment.writes < 2
    }
  }
}

test "opening and formatting report a power failure at any of their operations" {
  start = recovered(interrupted_commit(8).0, :all_torn, 0)
  for operations in 0..Store.open(FilmedDisk(start)).close().moments.size - 1 {
    var disk = copy start
    disk.cut_power_after(operations)
    expect Store.open(disk) fails OpenError { error: :disk_failed(_), .. }
  }

  for operations in 0..Store.format(FilmedDisk(start)).close().moments.size - 1 {
    var disk = copy start
    disk.cut_power_after(operations)
    expect Store.format(disk) fails OpenError { error: :disk_failed(_), .. }
  }
}

// A caller's own disk, which can't be copied.
unique type OwnDisk { inner: SimulatedDisk }

OwnDisk is PageDisk {
  fn page_size(self) -> PageSize { @inner.page_size() }
  fn page_count(self) -> u32 { @inner.page_count() }
  fn read(edit self, page: u32, edit bytes: [u8]) fails DiskError { @inner.read(page, edit bytes) }
  fn write(edit self, page: u32, bytes: [u8]) fails DiskError { @inner.write(page, bytes) }
  fn sync(edit self) fails DiskError { @inner.sync() }
}

test "a disk that holds no store comes back from open, and can be formatted" {
  var store = Store.open(OwnDisk { inner: SimulatedDisk(100) }) catch failure {
    expect failure.error is :not_a_store
    Store.format(failure.disk)
  }

  store.create("t")
  store.commit()
  expect Store.open(store.close()).tables() == ["t"]
}
