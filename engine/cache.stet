// Keeps recently used pages in memory, and checks each page that comes from the disk.
//
// A page is a body and then a checksum. A changed page may be written out at any time, so callers
// only change pages that the last commit doesn't use.

import bitset { BitSet }
import crc
import ../disk { DiskError, PageDisk }
import ./errors { Error }
import ./space { Page }

pub const checksum_size = 4

pub type CacheSize = Int where it >= 1

// A frame is a place in the cache for one page.
type Frame { page: Page?, is_recent: Bool }

pub type Cache<D: PageDisk> {
  pub disk: D,
  pub readonly body_size: Size,
  page_size: Size,
  max_frames: CacheSize,
  frames: List<Frame> = [],
  memory: List<u8> = [],             // The frames' bytes, end to end.
  frame_of: List<u32?> = [],         // By page.
  unwritten: BitSet = BitSet.new(),  // The frames that are newer than the disk.
  vacant: List<Size> = [],           // Frames whose pages were forgotten.
  clock_hand: Size = 0,

  // A disk that has failed may have lost pages that were written out earlier and not synced.
  pub readonly has_failed: Bool = false,
}

pub fn Cache.new(take disk: D, max_frames: CacheSize) -> Cache<D> {
  page_size = disk.page_size()
  Cache { disk, body_size: page_size - checksum_size, page_size, max_frames }
}

pub fn Cache.read(edit self, page: Page) -> edit [u8] fails Error {
  start = @load(page) * @page_size
  @memory[start..start + @body_size]
}

// Like read, but whatever the caller does to the body will reach the disk.
pub fn Cache.change(edit self, page: Page) -> edit [u8] fails Error {
  frame = @load(page)
  @unwritten.add(frame)
  @memory[frame * @page_size..frame * @page_size + @body_size]
}

// Like change, but the body starts as zeros, and the disk isn't read.
pub fn Cache.blank(edit self, page: Page) -> edit [u8] fails Error {
  frame = @find(page) else @spare_frame()
  @assign(frame, page)
  @unwritten.add(frame)
  start = frame * @page_size
  @memory[start..start + @body_size].fill(0)
  @memory[start..start + @body_size]
}

// Gives a page's contents to another page, without copying them.
pub fn Cache.move(edit self, from: Page, to: Page) fails Error {
  @forget(to)
  frame = @load(from)
  @empty(frame)
  @assign(frame, to)
  @unwritten.add(frame)
}

// Drops a page, along with any change to it that hasn't been written.
pub fn Cache.forget(edit self, page: Page) {
  frame = @find(page) else return
  @empty(frame)
  @vacant.push(frame)
}

// Writes each changed page, in the disk's order, and waits until they're all durable.
pub fn Cache.flush(edit self) fails Error {
  for frame in @unwritten.list().sorted_by(frame => @page_in(frame)) { @write_out(frame) }
  @disk.sync() catch e { fail @note_failure(e) }
}

inline fn Cache.find(self, page: Page) -> Size? { try try @frame_of.get(page) }

fn Cache.page_in(self, frame: Size) -> Page {
  @frames[frame].page else panic("an empty frame has nothing to write")
}

inline fn Cache.load(edit self, page: Page) -> Size fails Error {
  frame = @find(page) else return @read_in(page)
  @frames[frame].is_recent = true
  frame
}

fn Cache.read_in(edit self, page: Page) -> Size fails Error {
  frame = @spare_frame()
  edit bytes = @memory[frame * @page_size..(frame + 1) * @page_size]
  @disk.read(page, edit bytes) catch e { fail @note_failure(e) }
  if bytes.load_le32(@body_size) != checksum(page, bytes[..@body_size]) { fail Error.damaged(page) }
  @assign(frame, page)
  frame
}

fn Cache.write_out(edit self, frame: Size) fails Error {
  page = @page_in(frame)
  edit bytes = @memory[frame * @page_size..(frame + 1) * @page_size]
  bytes.store_le32(@body_size, checksum(page, bytes[..@body_size]))
  @disk.write(page, bytes) catch e { fail @note_failure(e) }
  @unwritten.remove(frame)
}

fn Cache.note_failure(edit self, error: DiskError) -> Error {
  @has_failed = true
  :disk_failed(error.reason)
}

// The page's number is mixed in, to catch a page that was written to the wrong place.
fn checksum(page: Page, body: [u8]) -> u32 { crc.crc32c(page, body) }

// Returns an empty frame. A full cache gives up a page that hasn't been used since the clock's hand
// last passed it.
fn Cache.spare_frame(edit self) -> Size fails Error {
  if @vacant.pop() is some(frame) { return frame }
  if @frames.size < @max_frames {
    @frames.push(Frame { page: none, is_recent: false })
    @memory.grow_by(@page_size, 0)
    return @frames.size - 1
  }

  loop {
    frame = @clock_hand
    @clock_hand = if frame + 1 < @frames.size { frame + 1 } else { 0 }
    if replace(edit @frames[frame].is_recent, false) { continue }
    if @unwritten.has(frame) { @write_out(frame) }
    @empty(frame)
    return frame
  }
}

fn Cache.assign(edit self, frame: Size, page: Page) {
  @frames[frame] = Frame { page, is_recent: true }
  @frame_of.grow_to(Int(page) + 1, none)
  @frame_of[page] = u32(frame)
}

fn Cache.empty(edit self, frame: Size) {
  if @frames[frame].page is some(page) { @frame_of[page] = none }
  @frames[frame] = Frame { page: none, is_recent: false }
  @unwritten.remove(frame)
}
