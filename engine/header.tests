import ../disk { Fate, SimulatedDisk }
import ./device { cut_power_after }

fn sample(number: u32) -> Header {
  size = max_directories(508)
  Header {
    page_count: number,
    count_directories: List.filled(size, number + 1),
    root_directories: List.filled(size, number + 2),
    release: Release { remnants: List.filled(31, Remnant { page: number + 3, next_place: 4 }) },
    parity_pages: [number + 5, number + 6],
  }
}

fn device_with(header: Header) -> Device<SimulatedDisk> {
  var written = Device(SimulatedDisk(2, 512))
  header.write(edit written)
  written
}

fn restarted(take device: Device<SimulatedDisk>, fate: Fate) -> Device<SimulatedDisk> {
  var closed = device.close()
  closed.restart_with(_ => fate)
  Device(closed)
}

test "a write that's cut short leaves the old header or the new one, in both copies" {
  var device = device_with(sample(10))
  operations = each(0..4)
  fate = each(Fate.kept, :lost, :torn(20))
  cut_power_after(edit device, operations)
  expect sample(20).write(edit device) fails :disk_failed(_)
  device = restarted(device, fate)

  expected = sample(if operations >= 2 or (operations == 1 and fate is :kept) { 20 } else { 10 })
  expect Header.recover(edit device) == expected

  // Either copy is now enough.
  var damaged = device.close()
  damaged.write(u32(each(0, 1)), [0xff; 512])
  device = Device(damaged)
  expect Header.recover(edit device) == expected
}

test "a header that has been read can't then be lost" {
  var device = device_with(sample(10))
  cut_power_after(edit device, 3)
  expect sample(20).write(edit device) fails :disk_failed(_)

  // The disk recovers by itself, and still shows the write that it didn't sync.
  cut_power_after(edit device, 99)
  expect Header.recover(edit device) == sample(20)
  device = restarted(device, :lost)
  expect decode(device.read(1)) == sample(20)
}

test "a disk that's blank, or has something else on it, is refused and left alone" {
  var device = Device(SimulatedDisk(2, 512))
  if each(false, true) { write_copy(edit device, 0, "someone else's") }
  writes = device.disk.writes
  expect Header.recover(edit device) fails :not_a_store
  expect device.disk.writes == writes
}
