import ../clones { Difference, SimulatedDisk, Store }
import ../disk { PageDisk, PageSize }

pub type TestStore = Store<SimulatedDisk>

// Small pages make tall trees out of few keys, and a small cache keeps the disk busy.
pub fn small_store(page_count: u32 = 20_000, cache_pages: Int = 8) -> TestStore {
  Store.format(SimulatedDisk(page_count, 512), cache_pages)
}

// Cuts the power, and opens the store again.
pub fn restarted(take store: TestStore, seed: u64 = 0) -> TestStore {
  var disk = store.close()
  disk.restart(seed)
  Store.open(disk, 8)
}

// Commits, and opens the store again with one bit flipped in each of these pages.
pub fn damaged(take store: TestStore, pages: [u32], at: Size = 100) -> TestStore {
  store.commit()
  Store.open(flipped(store.close(), pages, at), 8)
}

// The same, but it spoils only the pages' checksums, so that the audit can still read their bodies.
pub fn with_bad_checksums(take store: TestStore, pages: [u32]) -> TestStore {
  last_byte = store.disk().page_size() - 1
  damaged(store, pages, at: last_byte)
}

pub fn flipped(take disk: SimulatedDisk, pages: [u32], at: Size = 100) -> SimulatedDisk {
  var bytes = List.filled(disk.page_size(), u8(0))
  for page in pages {
    disk.read(page, edit bytes)
    bytes[at] ^= 1
    disk.write(page, bytes)
  }

  disk.sync()
  disk
}

// A disk with a file's bytes, which has page n at n times the page size.
pub fn disk_over(file: [u8], page_size: PageSize) -> SimulatedDisk {
  var disk = SimulatedDisk(u32(file.size / page_size), page_size)
  for page in 0..disk.page_count() { disk.write(u32(page), file.chunk(page, page_size)) }
  disk.sync()
  disk
}

pub fn save_to(edit file: [u8], take disk: SimulatedDisk) {
  size = disk.page_size()
  for page in 0..disk.page_count() { disk.read(u32(page), edit file.chunk(page, size)) }
}

// An earlier version formatted this with pages of 4,096 bytes and saved `old`, with a=1. Then it
// did so with 512, and saved `new`, with b=2.
const reformatted: [u8] = embed "saved/reformatted.store"

pub fn reformatted_file() -> List<u8> {
  var file = copy reformatted
  file.grow_to(40 * 4096, 0)
  file
}

// The long prefix keeps the branches narrow.
pub fn asset(number: Int) -> Text { "{"textures/".repeat(6)}{number.zero_pad(6)}" }

pub fn add_catalog(edit store: TestStore, size: Int) {
  store.create("catalog")
  for number in 0..size { store.put("catalog", asset(number), "v{number}") }
}

// A committed store, whose catalog has the keys 0000 to 0999 under one branch.
pub fn store_with_catalog(page_count: u32 = 1000) -> TestStore {
  var store = Store.format(SimulatedDisk(page_count))
  store.create("catalog")
  for number in 0..1000 { store.put("catalog", number.zero_pad(4), [1; 100]) }
  store.commit()
  store
}

// That catalog's leaf with the keys 0034 to 0067.
pub const second_leaf: u32 = 3

// Adds entries to a new table until it's refused, or until just this many pages are free.
pub fn fill(
  edit store: TestStore,
  name: Str = "filler",
  value_size: Size = 100,
  free_pages: Int? = none,
) {
  store.create(name)
  value = List.filled(value_size, u8(9))
  loop {
    var batch = 1
    if free_pages is some(wanted) {
      spare = store.report().free_pages - wanted
      if spare <= 0 { return }

      // No entry takes more than a few pages, so most need no new report.
      batch = max(spare / 4, 1)
    }

    for _ in 0..batch {
      store.put(name, store.size(name).zero_pad(5), value) catch :disk_full { return }
    }
  }
}

pub type Entries = List<(List<u8>, List<u8>)>

pub fn entries(edit store: TestStore, name: Str, first: [u8] = []) -> Entries {
  var found: Entries = []
  store.scan(name, first, (key, value) => {
    found.push((copy key, copy value))
    true
  })

  found
}

pub fn listed(edit store: TestStore, name: Str) -> Text {
  entries(edit store, name)
    .map(((key, value)) => "{key.utf8_lossy()}={value.utf8_lossy()}")
    .join(" ")
}

pub type Differences = List<(List<u8>, Difference)>

pub fn differences(
  edit store: TestStore,
  old_name: Str,
  new_name: Str,
  first: [u8] = [],
) -> Differences {
  var found: Differences = []
  store.diff(old_name, new_name, first, (key, difference) => {
    found.push((copy key, difference))
    true
  })

  found
}
