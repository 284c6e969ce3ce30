import ../disk { Fate, SimulatedDisk }

fn sample(number: u32) -> Header {
  size = max_directories(508)
  Header {
    page_count: number,
    count_directories: List.filled(size, number + 1),
    root_directories: List.filled(size, number + 2),
    release: Release { remnants: List.filled(33, Remnant { page: number + 3, next_place: 4 }) },
  }
}

fn cache_with(header: Header) -> Cache<SimulatedDisk> {
  var written = Cache(SimulatedDisk(2, 512), 4)
  header.write(edit written)
  written
}

test "a write that's cut short leaves the old header or the new one, in both copies" {
  var cache = cache_with(sample(10))
  operations = each(0..4)
  fate = each(Fate.kept, :lost, :torn(20))
  cache.disk.cut_power_after(operations)
  expect sample(20).write(edit cache) fails :disk_failed(_)
  cache.disk.restart_with(_ => fate)

  cache = Cache(cache.disk, 4)
  expected = sample(if operations >= 2 or (operations == 1 and fate is :kept) { 20 } else { 10 })
  expect Header.recover(edit cache) == expected

  // Either copy is now enough.
  cache.disk.write(u32(each(0, 1)), [0xff; 512])
  cache = Cache(cache.disk, 4)
  expect Header.recover(edit cache) == expected
}

test "a header that has been read can't then be lost" {
  var cache = cache_with(sample(10))
  cache.disk.cut_power_after(3)
  expect sample(20).write(edit cache) fails :disk_failed(_)

  // The disk recovers by itself, and still shows the write that it didn't sync.
  cache.disk.cut_power_after(99)
  cache = Cache(cache.disk, 4)
  expect Header.recover(edit cache) == sample(20)
  cache.disk.restart_with(_ => :lost)
  cache = Cache(cache.disk, 4)
  expect decode(cache.read(1)) == sample(20)
}

test "a disk that's blank, or has something else on it, is refused and left alone" {
  var cache = Cache(SimulatedDisk(2, 512), 4)
  if each(false, true) { write_copy(edit cache, 0, "someone else's") }
  writes = cache.disk.writes
  expect Header.recover(edit cache) fails :not_a_store
  expect cache.disk.writes == writes
}
