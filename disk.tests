fn SimulatedDisk.fill(edit self, page: u32, byte: u8) { @write(page, [byte; 512]) }

fn SimulatedDisk.contents(edit self, page: u32) -> List<u8> {
  var bytes = List.filled(512, u8(0xee))
  @read(page, edit bytes)
  bytes
}

fn page_of(byte: u8) -> List<u8> { List.filled(512, byte) }

test "a read sees the latest write, and zeros where there was none" {
  var disk = SimulatedDisk(4, 512)
  disk.fill(2, 7)
  disk.sync()
  disk.fill(2, 8)
  expect disk.contents(2) == page_of(8)
  expect disk.contents(1) == page_of(0) and disk.contents(3) == page_of(0)
  expect (disk.reads, disk.writes, disk.syncs) == (3, 2, 1)
}

test "a restart keeps, loses or tears each write that wasn't synced" {
  var disk = SimulatedDisk(4, 512)
  for page in 0..4 { disk.fill(u32(page), 1) }
  disk.sync()
  for page in 0..3 { disk.fill(u32(page), 2) }
  disk.restart_with(page => match page {
    0 => :kept
    1 => :lost
    else => :torn(100)
  })

  expect disk.contents(0) == page_of(2) and disk.contents(1) == page_of(1)
  expect disk.contents(2) == page_of(2)[..100] + page_of(1)[100..]
  expect disk.contents(3) == page_of(1)
}

test "a seeded restart deals out all three fates" {
  var disk = SimulatedDisk(40, 512), ends = Set<(u8, u8)>()
  for page in 0..40 { disk.fill(u32(page), 1) }
  disk.restart(5)
  for page in 0..40 {
    bytes = disk.contents(u32(page))
    ends.add((bytes[0], bytes[511]))
  }

  expect ends.size == 3
}

test "nothing works from the power cut until the restart" {
  var disk = SimulatedDisk(4, 512)
  disk.cut_power_after(2)
  disk.fill(0, 1)
  disk.sync()
  expect disk.fill(0, 2) fails DiskError { reason: "the power is off" }
  expect disk.sync() fails DiskError { .. }
  expect disk.contents(0) fails DiskError { .. }
  disk.restart()
  expect disk.contents(0) == page_of(1)
}

test "a request has to be for one whole page of the disk" {
  var disk = SimulatedDisk(4, 512)
  expect disk.fill(4, 1) fails DiskError { reason: "there is no page 4" }
  expect disk.write(0, [1, 2]) fails DiskError { reason: "2 bytes isn't one page" }
}
