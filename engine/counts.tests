import bitset { BitSet }

test "the last block of counts can be saved on a disk that has all the pages there can be" {
  var body = List.filled(16_380, u8(0))
  pages = Space(u32.max_value(), 4095, [], BitSet())
  write_counts(pages, (Int(pages.capacity) - 1) / 4095, edit body)
  expect body.all(byte => byte == 0)
}
