// The only code that talks to the disk. A page is a body and then a checksum, which is added to
// each page that's written and checked on each that's read.

import crc
import ../disk { DiskError, PageDisk }
import ./errors { Error }
import ./space { Page }

pub const checksum_size = 4

pub type Device<D: PageDisk> {
  pub disk: D,
  pub readonly body_size: Size,
  buffer: List<u8>,  // For the page that's being written.

  // A disk that has failed may have lost pages that were written earlier and not synced.
  pub readonly has_failed: Bool = false,
}

pub fn Device.new(take disk: D) -> Device<D> {
  page_size = disk.page_size()
  Device { disk, body_size: page_size - checksum_size, buffer: List.filled(page_size, 0) }
}

// Returns a page's body.
pub fn Device.read(edit self, page: Page) -> List<u8> fails Error {
  var bytes = List.filled(@body_size + checksum_size, u8(0))
  @read_into(page, edit bytes)
  bytes.truncate(@body_size)
  bytes
}

// Reads a whole page, with its checksum.
pub fn Device.read_into(edit self, page: Page, edit bytes: [u8]) fails Error {
  require bytes.size == @body_size + checksum_size

  @disk.read(page, edit bytes) catch e { fail @note_failure(e) }
  if bytes.load_le32(@body_size) != checksum(page, bytes[..@body_size]) { fail Error.damaged(page) }
}

pub fn Device.write(edit self, page: Page, body: [u8]) fails Error {
  require body.size == @body_size

  @buffer[..@body_size].copy_from(body)
  @buffer.store_le32(@body_size, checksum(page, body))
  @disk.write(page, @buffer) catch e { fail @note_failure(e) }
}

// Waits until all that has been written is durable.
pub fn Device.sync(edit self) fails Error {
  @disk.sync() catch e { fail @note_failure(e) }
}

fn Device.note_failure(edit self, error: DiskError) -> Error {
  @has_failed = true
  :disk_failed(error.reason)
}

// The page's number is mixed in, to catch a page that was written to the wrong place.
fn checksum(page: Page, body: [u8]) -> u32 { crc.crc32c(page, body) }
