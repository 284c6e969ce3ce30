// A disk such as a caller might write, which can't be copied and may have one fault.

import ../disk { DiskError, PageDisk, PageSize, SimulatedDisk, unreadable_page }
import ./audit { Damage }

// A read goes by the inner disk's count of reads.
pub type Fault =
  | flaky_read(Int)     // It gives a wrong bit, though the page is sound.
  | decaying_read(Int)  // It finds its page's checksum spoiled for good, even if the page is new.
  | failing_reads(u32)  // Each read of this page fails, and not as a bad sector.
  | failing_writes      // These two fail with unreadable_page, which only a read may mean.
  | failing_syncs

pub unique type OwnDisk {
  pub inner: SimulatedDisk,
  fault: Fault?,
  pub readonly damage: Damage = Map(),
}

pub fn OwnDisk.new(take inner: SimulatedDisk, fault: Fault? = none) -> OwnDisk {
  OwnDisk { inner, fault }
}

pub OwnDisk is PageDisk {
  fn page_size(self) -> PageSize { @inner.page_size() }
  fn page_count(self) -> u32 { @inner.page_count() }

  fn read(edit self, page: u32, edit bytes: [u8]) fails DiskError {
    if @fault == Fault.failing_reads(page) { fail DiskError { reason: "unreadable" } }
    @inner.read(page, edit bytes)
    if @fault == Fault.flaky_read(@inner.reads) { bytes[100] ^= 1 }
    if @fault == Fault.decaying_read(@inner.reads) {
      bytes[bytes.size - 1] ^= 1
      @inner.write(page, bytes)
      @damage[page] = 0
    }
  }

  fn write(edit self, page: u32, bytes: [u8]) fails DiskError {
    if @fault == Fault.failing_writes { fail unreadable_page }
    @inner.write(page, bytes)
  }

  fn sync(edit self) fails DiskError {
    if @fault == Fault.failing_syncs { fail unreadable_page }
    @inner.sync()
  }
}
