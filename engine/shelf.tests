import bitset { BitSet }
import ../disk { SimulatedDisk }
import ./header { Header }

type TestPool = Pool<SimulatedDisk>

fn small_pool() -> TestPool {
  Pool(Device(SimulatedDisk(100, 512)), Space(100, 127, [0, 0], BitSet.of([0, 1])), 2)
}

// Fills each of these blocks with one byte, and returns the number of pages written.
fn Shelf.commit(edit self, edit pool: TestPool, changed: [Size], byte: u8) -> ignorable Int {
  before = pool.device.disk.writes
  @save(edit pool, changed, (_, _, edit body) => body.fill(byte))
  written = pool.device.disk.writes - before
  pool.commit(Header { page_count: 100 })
  written
}

fn saved_bytes(pool: TestPool, directories: [Page]) -> List<(Size, u8)> {
  var reader = copy pool.device, found = List<(Size, u8)>()
  var seen = Visits()
  _ = Shelf.load(
    edit reader,
    directories,
    100,
    edit seen,
    (block, _, body) => found.push((block, body[0])),
  )
  found
}

test "a shelf reads back, even with gaps between its blocks and its directories" {
  var pool = small_pool(), shelf = Shelf()
  shelf.commit(edit pool, [0, 126, 127, 600], 1)
  shelf.commit(edit pool, [5, 127], 2)
  expect saved_bytes(pool, shelf.directories) == [(0, 1), (5, 2), (126, 1), (127, 2), (600, 1)]
  expect shelf.page_count == 8 and pool.space.available() == 98 - 8

  var reader = copy pool.device, seen = Visits()
  loaded = Shelf.load(edit reader, shelf.directories, 100, edit seen, (_, _, _) => {})
  expect loaded == shelf and seen.pages.size == 8
}

test "changing a block writes two pages, and leaves the old version readable" {
  var pool = small_pool(), shelf = Shelf()
  expect shelf.commit(edit pool, [0, 1, 300], 1) == 5
  earlier = copy shelf.directories
  expect shelf.commit(edit pool, [1], 2) == 2
  expect saved_bytes(pool, earlier) == [(0, 1), (1, 1), (300, 1)]
}
