import ../disk { SimulatedDisk }

test "a page reads back, unless it's torn, misplaced or never written" {
  var device = Device(SimulatedDisk(6, 512)), bytes = [u8(0); 512]
  device.write(1, [1; 508])
  expect device.read(1) == [1; 508]
  device.disk.read(1, edit bytes)
  device.disk.write(2, bytes)
  bytes[100] = 0
  device.disk.write(1, bytes)
  page = u32(each(0..4))
  expect device.read(page) fails :damaged(page)
  expect not device.has_failed
}
