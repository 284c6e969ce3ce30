// The only code that talks to the disk. A page is a body and then a checksum, which is added to
// each page that's written and checked on each that's read.

import crc
import ../disk { DiskError, PageDisk, SimulatedDisk, max_page_size, min_page_size, unreadable_page }
import ./errors { Error }
import ./space { Page }

pub const checksum_size = 4

pub type Operation = write(Page) | sync

pub type Device<D: PageDisk> {
  pub readonly disk: D,
  pub readonly body_size: Size,
  buffer: List<u8>,  // For the page that's being written.

  // A disk that has failed may have lost pages that were written earlier and not synced.
  pub readonly has_failed: Bool = false,

  // A proof can't look inside a disk, so the claims are about this record of the calls made to it.
  // The log has each write that was tried, and each sync that succeeded (see proved.stet).
  pub readonly log: ProofOnly<List<Operation>> = proof_only([]),

  // Each page's body, as it was last read or written.
  pub readonly bodies: ProofOnly<SpecMap<Page, List<u8>>> = proof_only(SpecMap<Page, List<u8>>()),

  // Whether each read so far has agreed with that, as PageDisk says it must.
  pub readonly is_faithful: ProofOnly<Bool> = proof_only(true),
}

pub fn Device.new(take disk: D) -> Device<D> {
  page_size = disk.page_size()
  Device { disk, body_size: page_size - checksum_size, buffer: List.filled(page_size, 0) }
}

pub fn Device.close(take self) -> D { take @disk }

pub fn Device.page_size(self) -> Int { @body_size + checksum_size }

pub fn cut_power_after(edit device: Device<SimulatedDisk>, operations: Size) {
  device.disk.cut_power_after(operations)
}

// Returns a page's body.
pub fn Device.read(edit self, page: Page) -> List<u8> fails Error {
  var bytes = List.filled(@body_size + checksum_size, u8(0))
  @read_into(page, edit bytes)
  bytes.truncate(@body_size)
  bytes
}

// Reads a whole page, with its checksum.
pub fn Device.read_into(edit self, page: Page, edit bytes: [u8]) fails Error {
  require bytes.size == @body_size + checksum_size

  @read_unchecked(page, edit bytes)
  if not is_sound(page, bytes) { fail Error.damaged(page) }

  spec body = bytes[..@body_size]
  @is_faithful = proof_only(@is_faithful and (not @bodies.has(page) or @bodies.get(page) == body))
  @bodies = proof_only(@bodies.with_entry(page, body))
}

pub fn Device.write(edit self, page: Page, body: [u8]) fails Error {
  require body.size == @body_size

  @log = proof_only(@log + [:write(page)])
  @bodies = proof_only(@bodies.with_entry(page, body))
  @buffer[..@body_size].copy_from(body)
  @buffer.store_le32(@body_size, checksum(page, body))
  @disk.write(page, @buffer) catch e { fail @note_failure(e) }
}

// These two are also for bytes that were written with another size of page, and so have no checksum
// at the end of this one.

pub fn Device.read_unchecked(edit self, page: Page, edit bytes: [u8]) fails Error {
  @disk.read(page, edit bytes) catch e {
    if e == unreadable_page { fail Error.damaged(page) }
    fail @note_failure(e)
  }
}

pub fn Device.write_unchecked(edit self, page: Page, bytes: [u8]) fails Error {
  require bytes.size == @page_size()

  @log = proof_only(@log + [:write(page)])
  @bodies = proof_only(@bodies.with_entry(page, bytes[..@body_size]))
  @disk.write(page, bytes) catch e { fail @note_failure(e) }
}

// Waits until all that has been written is durable.
pub fn Device.sync(edit self) fails Error {
  @disk.sync() catch e { fail @note_failure(e) }
  @log = proof_only(@log + [:sync])
}

fn Device.note_failure(edit self, error: DiskError) -> Error {
  @has_failed = true
  :disk_failed(error.reason)
}

// Whether a whole page has the right checksum.
pub fn is_sound(page: Page, bytes: [u8]) -> Bool {
  body_size = bytes.size - checksum_size
  bytes.load_le32(body_size) == checksum(page, bytes[..body_size])
}

// Returns the size at which these bytes begin with a sound page 0.
pub fn first_page_size(bytes: [u8]) -> Size? {
  var sum = checksum(0, []), summed = 0
  for size in min_page_size..=min(max_page_size, bytes.size) {
    body_size = size - checksum_size

    // Each size that's tried could match by chance, so a page's padding isn't taken for a checksum.
    if bytes.load_le32(body_size) == 0 { continue }
    sum = crc.crc32c(sum, bytes[summed..body_size])
    summed = body_size
    if bytes.load_le32(body_size) == sum { return size }
  }

  none
}

// The page's number is mixed in, to catch a page that was written to the wrong place.
fn checksum(page: Page, body: [u8]) -> u32 { crc.crc32c(page, body) }
