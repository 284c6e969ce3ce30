// What a store needs from a disk, and a simulated disk whose power can fail at any moment.

pub module

import random

// A page's offsets have to fit in 15 bits, and the smallest page has to hold the store's header.
pub const min_page_size = 512
pub const max_page_size = 32_768

pub type PageSize = Int where min_page_size <= it <= max_page_size

pub data DiskError { reason: Text }

// A read fails with this to say that just its page can't be read, as at a bad sector. The store
// then treats that page as damaged, and may write it again. Any other error is a failed disk, and
// so is this one from a write or a sync.
//
// It's a value, since a new field or type would stop callers' disks and patterns from compiling.
pub const unreadable_page: DiskError = DiskError {
  reason: "the page is unreadable, but the disk still works",
}

DiskError is Shown {
  fn text(self) -> Text { "the disk failed: {@reason}" }
}

// An array of pages of one size. A read sees the latest write, but only a sync makes writes
// durable. Until then, a power failure may lose or tear any of them, in any order. It mustn't harm
// a page that wasn't being written.
pub trait PageDisk: Owned {
  page_size(self) -> PageSize
  page_count(self) -> u32
  read(edit self, page: u32, edit bytes: [u8]) fails DiskError
  write(edit self, page: u32, bytes: [u8]) fails DiskError
  sync(edit self) fails DiskError
}

// What a power failure does to a write that wasn't synced. A torn page has that many of its new
// bytes, and then the rest of its old ones.
pub type Fate = kept | lost | torn(Size)

// A disk in memory. A page takes no memory until it's written, and reads as zeros till then.
pub type SimulatedDisk {
  bytes_per_page: PageSize,
  pages: u32,
  durable: List<List<u8>> = [],
  unsynced: Map<u32, List<u8>> = Map(),
  operations_left: Size? = none,
  unreadable: List<u32> = [],
  pub readonly reads: Size = 0,
  pub readonly writes: Size = 0,
  pub readonly syncs: Size = 0,
}

pub fn SimulatedDisk.new(page_count: u32, page_size: PageSize = 4096) -> SimulatedDisk {
  SimulatedDisk { bytes_per_page: page_size, pages: page_count }
}

// Lets this many more reads, writes and syncs succeed. The rest fail, until a restart.
pub fn SimulatedDisk.cut_power_after(edit self, operations: Size) { @operations_left = operations }

// Fails each read of a page with unreadable_page, until that page is next written.
pub fn SimulatedDisk.make_unreadable(edit self, page: u32) { @unreadable.push(page) }

// Turns the power off and on. The seed decides what becomes of each write that wasn't synced.
pub fn SimulatedDisk.restart(edit self, seed: u64 = 0) {
  var rng = random.new(seed)
  size = @bytes_per_page
  @restart_with(_ => match rng.below(3) {
    0 => :kept
    1 => :lost
    else => :torn(rng.below(size))
  })
}

// Turns the power off and on, and asks what becomes of each page that has an unsynced write.
pub fn SimulatedDisk.restart_with(edit self, fate_of: fn(u32) -> Fate) {
  for page, bytes in replace(edit @unsynced, Map()) {
    new_size = match fate_of(page) {
      :kept => bytes.size
      :lost => 0
      :torn(size) => min(size, bytes.size)
    }

    @durable[page].grow_to(bytes.size, 0)
    @durable[page][..new_size].copy_from(bytes[..new_size])
  }

  @operations_left = none
}

fn SimulatedDisk.use_power(edit self) fails DiskError {
  left = @operations_left else return
  if left == 0 { fail DiskError { reason: "the power is off" } }
  @operations_left = left - 1
}

fn SimulatedDisk.check_request(self, page: u32, size: Size) fails DiskError {
  if page >= @pages { fail DiskError { reason: "there is no page {page}" } }
  if size != @bytes_per_page { fail DiskError { reason: "{size} bytes isn't one page" } }
}

pub SimulatedDisk is PageDisk {
  fn page_size(self) -> PageSize { @bytes_per_page }
  fn page_count(self) -> u32 { @pages }

  fn read(edit self, page: u32, edit bytes: [u8]) fails DiskError {
    @check_request(page, bytes.size)
    @use_power()
    @reads += 1
    if @unreadable.has(page) { fail unreadable_page }
    if @unsynced.get(page) is some(latest) {
      bytes.copy_from(latest)
    } else if @durable.get(page) is some(stored) and not stored.is_empty() {
      bytes.copy_from(stored)
    } else {
      bytes.fill(0)
    }
  }

  fn write(edit self, page: u32, bytes: [u8]) fails DiskError {
    @check_request(page, bytes.size)
    @use_power()
    @writes += 1
    @unreadable.retain(other => other != page)
    @durable.grow_to(Int(page) + 1, [])
    @unsynced[page] = copy bytes
  }

  fn sync(edit self) fails DiskError {
    @use_power()
    @syncs += 1
    for page, bytes in take replace(edit @unsynced, Map()) { @durable[page] = bytes }
  }
}
