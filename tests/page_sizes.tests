// Formats and opens one file with several sizes of page.

import ../clones { OpenError, Store }
import ../disk { PageSize }
import ./helpers { disk_over, listed, save_to }

// Formats a file, and commits a table with one entry.
fn start_again(edit file: [u8], page_size: PageSize, name: Str, key: [u8], value: [u8]) {
  var store = Store.format(disk_over(file, page_size))
  store.create(name)
  store.put(name, key, value)
  store.commit()
  save_to(edit file, store.close())
}

fn expect_no_store(file: [u8], page_size: PageSize) {
  disk = disk_over(file, page_size)
  expect Store.open(disk) fails OpenError { error: :not_a_store, disk: returned }
    and returned.writes == disk.writes
}

test "a file's former page size opens nothing, and harms nothing" {
  (former, current) = each((4096, 512), (32_768, 4096), (8192, 700), (4096, 8192))
  var file = List.filled(4_096_000, u8(0))
  start_again(edit file, former, "old", "a", "1")
  start_again(edit file, current, "new", "b", "2")
  expect_no_store(file, former)
  var store = Store.open(disk_over(file, current))
  expect store.tables() == ["new"] and listed(edit store, "new") == "b=2"
}
