// Formats and opens one file with several sizes of page.

import random
import ../clones { OpenError, SimulatedDisk, Store }
import ../disk { Fate, PageDisk, PageSize }
import ./helpers { disk_over, listed, reformatted_file, save_to }
import ./model { Model, model_of }
import ./outages { cuts_in_call }

// Formats a file, and commits a table with one entry.
fn start_again(edit file: [u8], page_size: PageSize, name: Str, key: [u8], value: [u8]) {
  var store = Store.format(disk_over(file, page_size))
  store.create(name)
  store.put(name, key, value)
  store.commit()
  save_to(edit file, store.close())
}

fn expect_no_store(disk: SimulatedDisk) {
  expect Store.open(disk) fails OpenError { error: :not_a_store, disk: returned }
    and returned.writes == disk.writes
}

test "a file's former page size opens nothing, and harms nothing" {
  (former, current) = each((4096, 512), (32_768, 4096), (8192, 700), (4096, 8192))
  var file = List.filled(4_096_000, u8(0))
  start_again(edit file, former, "old", "a", "1")
  start_again(edit file, current, "new", "b", "2")
  expect_no_store(disk_over(file, former))
  var store = Store.open(disk_over(file, current))
  expect store.tables() == ["new"] and listed(edit store, "new") == "b=2"
}

const sizes: List<PageSize> = [512, 700, 1023, 1024, 4096, 5001, 16_384, 32_768]

// A store's page size, and all that's in it.
type Found = (Int, Model)

// Opens a file with each size of page. At most one may have a store, and the others write nothing.
fn store_in(file: [u8]) -> Found? {
  var found: Found? = none
  for size in sizes {
    disk = disk_over(file, size)
    writes = disk.writes
    var store = Store.open(disk) catch failure {
      expect failure.error is :not_a_store and failure.disk.writes == writes
      continue
    }

    expect found is none
    found = (size, model_of(edit store))
  }

  found
}

// Returns the disks that a format leaves if the power fails just after each of its writes.
fn interrupted_formats(start: SimulatedDisk) -> List<SimulatedDisk> {
  var moments = List<SimulatedDisk>()
  for disk in cuts_in_call(:format, start).interrupted {
    if disk.writes > start.writes + moments.size { moments.push(disk) }
  }

  moments
}

// Checks each file that an interrupted format can leave, and returns them.
fn files_after_outages(file: [u8], size: PageSize) -> ignorable List<List<u8>> {
  before = store_in(file)
  var files = List<List<u8>>()
  for moment in interrupted_formats(disk_over(file, size)) {
    for fate in [Fate.kept, :lost, :torn(10), :torn(size / 2)] {
      var disk = copy moment, left = copy file
      disk.restart_with(_ => fate)
      save_to(edit left, disk)
      after = store_in(left)
      expect after == before or after == (size, Map()) or (after is none and before?.0 != size)
      files.push(left)
    }
  }

  files
}

test "an interrupted format leaves the old store, an empty one, or none if the size changes" {
  set_time_limit(120s)
  var file = reformatted_file()
  if each(false, true) { start_again(edit file, 4096, "old", "a", "1") }
  files_after_outages(file, each(512, 4096, 16_384))
}

test "an earlier version's store is safe from its former page size, even with a damaged header" {
  var file = reformatted_file()
  file[each(0, 512, file.size - 1)] ^= 1
  expect store_in(file) is some((512, model)) and model.keys() == ["new"]
}

test "after any formats, whole or interrupted, only the last store opens" (seed: u16) {
  set_time_limit(120s)
  follow_drawn_formats(seed)
}

test "a torn header doesn't bring back one that an interrupted format erased" {
  follow_drawn_formats(756)
}

fn follow_drawn_formats(seed: u16) {
  var rng = random.new(seed), file = List.filled(200_000, u8(0))
  for round in 0..4 {
    size = sizes[rng.below(sizes.size)]
    if rng.below(3) == 0 {
      files = files_after_outages(file, size)
      file = copy files[rng.below(files.size)]
      continue
    }

    // With the largest pages, there's no room for a table.
    var store = Store.format(disk_over(file, size))
    if size < 16_384 { store.create("{round}") }
    store.commit()
    expected: Found = (size, model_of(edit store))
    save_to(edit file, store.close())
    expect store_in(file) == expected
    for page in 0..2 {
      var spoiled = copy file
      spoiled[page * size + rng.below(size)] ^= 1
      expect store_in(spoiled) == expected
    }
  }
}

test "a store is safe from a former header that's beyond the end of its own disk" {
  var file = List.filled(40 * 32_768, u8(0))
  start_again(edit file, 32_768, "old", "a", "1")
  start_again(edit file[..40 * 512], 512, "new", "b", "2")
  expect_no_store(disk_over(file, 32_768))
}

test "a value that looks like a header, at any offset, is left alone" {
  set_time_limit(120s)
  var file = List.filled(100_000, u8(0)), store = Store.format(disk_over(file, 1024))
  store.create("t")
  store.put("t", "backup", "clones01".repeat(4000))
  store.commit()
  save_to(edit file, store.close())
  files_after_outages(file, each(1024, 4096))
}

// The page that has this byte of the file is unreadable.
fn disk_with_bad_byte(file: [u8], page_size: PageSize, offset: Size) -> SimulatedDisk {
  var disk = disk_over(file, page_size)
  disk.make_unreadable(u32(offset / page_size))
  disk
}

test "no bad sector hides a former header from a format, for a later one to uncover" {
  set_time_limit(120s)
  (former, current) = each((4096, 512), (4096, 700), (5001, 1024))
  var original = List.filled(200_000, u8(0))
  start_again(edit original, former, "old", "a", "1")
  for offset in 0..3 * former by 512 {
    var file = copy original
    save_to(edit file, Store.format(disk_with_bad_byte(file, current, offset)).close())
    expect_no_store(disk_with_bad_byte(file, former, 0))
  }
}

test "an earlier version's store loses its former headers at its first commit" {
  // This adds one from still larger pages, which is beyond all that the commit itself writes.
  var file = reformatted_file(), earlier = List.filled(200_000, u8(0))
  former = each(16_384, 32_768)
  save_to(edit earlier, Store.format(disk_over(earlier, former)).close())
  file.chunk(1, former).copy_from(earlier.chunk(1, former))

  var store = Store.open(disk_over(file, 512))
  store.commit()
  save_to(edit file, store.close())
  for size in [4096, former] { expect_no_store(disk_with_bad_byte(file, size, 0)) }
  expect store_in(file) == store_in(reformatted_file())
}
