import bitset { BitSet }
import ../disk { SimulatedDisk }
import ./device { Device }
import ./header { Header }
import ./parity { Repair }
import ./visits { Visits }

type Bench { pool: Pool<SimulatedDisk>, groups: Groups, shelf: Shelf }

fn Bench.new() -> Bench {
  Bench {
    pool: Pool(Device(SimulatedDisk(100, 512)), Space(100, 127, [0, 0], BitSet.of([0, 1])), 2),
    groups: Groups { directories: Group(508), blocks: Group(508) },
    shelf: Shelf(),
  }
}

// Fills each of these blocks with one byte, and returns the number of pages written.
fn Bench.commit(edit self, changed: [Size], byte: u8) -> ignorable Int {
  before = @pool.device.disk.writes
  @shelf.save(edit @pool, edit @groups, changed, (_, _, edit body) => body.fill(byte))
  writes = @pool.device.disk.writes - before
  @pool.commit(Header { page_count: 100 })
  writes
}

fn Bench.load(self, directories: [Page]) -> Shelf {
  var reader = copy @pool.device, seen = Visits(), repairs = List<Repair>()
  group = Group.load(edit reader, written(directories), none, 100, edit seen, edit repairs)
  Shelf.of(directories, group, 508)
}

fn Bench.saved_bytes(self, directories: [Page]) -> List<(Size, u8)> {
  var reader = copy @pool.device
  @load(directories).written_blocks().map(((block, page)) => (block, reader.read(page)[0]))
}

test "a shelf reads back, even with gaps between its blocks and its directories" {
  var bench = Bench()
  bench.commit([0, 126, 127, 600], 1)
  bench.commit([5, 127], 2)
  directories = bench.shelf.directories
  expect bench.saved_bytes(directories) == [(0, 1), (5, 2), (126, 1), (127, 2), (600, 1)]
  expect bench.shelf.page_count == 8 and bench.pool.space.available() == 98 - 8

  loaded = bench.load(directories)
  expect loaded == bench.shelf and Set.of(written(directories + loaded.blocks)).size == 8
}

test "changing a block writes two pages, and leaves the old version readable" {
  var bench = Bench()
  expect bench.commit([0, 1, 300], 1) == 5
  earlier = copy bench.shelf.directories
  expect bench.commit([1], 2) == 2
  expect bench.saved_bytes(earlier) == [(0, 1), (1, 1), (300, 1)]
}
