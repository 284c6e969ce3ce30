// Keeps the trees' recently used pages in memory.
//
// A changed page may be written out at any time, so callers only change pages that the last commit
// doesn't use.

import bitset { BitSet }
import ../disk { PageDisk }
import ./device { Device, checksum_size }
import ./errors { Error }
import ./space { Page }

pub type CacheSize = Int where it >= 1

// A frame is a place in the cache for one page.
type Frame { page: Page?, is_recent: Bool }

pub type Cache {
  body_size: Size,
  page_size: Size,
  max_frames: CacheSize,
  frames: List<Frame> = [],
  memory: List<u8> = [],             // The frames' bytes, end to end.
  frame_of: List<u32?> = [],         // By page.
  unwritten: BitSet = BitSet.new(),  // The frames that are newer than the disk.
  vacant: List<Size> = [],           // The frames that have no page.
  clock_hand: Size = 0,
}

pub fn Cache.new(body_size: Size, max_frames: CacheSize) -> Cache {
  Cache { body_size, page_size: body_size + checksum_size, max_frames }
}

// Returns whether a page is in the cache, and if so, notes that it's in use.
pub inline fn Cache.touch(edit self, page: Page) -> Bool {
  frame = @find(page) else return false
  @frames[frame].is_recent = true
  true
}

// Reads in a page that isn't in the cache.
pub fn Cache.fetch<D: PageDisk>(edit self, edit device: Device<D>, page: Page) fails Error {
  require @find(page) is none

  @make_room(edit device)
  device.read_into(page, edit @memory.chunk(@vacant[@vacant.size - 1], @page_size))
  _ = @assign(page)
}

pub inline fn Cache.read(self, page: Page) -> [u8] { @body(@frame_with(page)) }

// Like read, but whatever the caller does to the body will reach the disk.
pub fn Cache.change(edit self, page: Page) -> edit [u8] {
  frame = @frame_with(page)
  @unwritten.add(frame)
  @body(frame)
}

// Like change, but the page needn't be in the cache, and the caller has to fill in its whole body.
pub fn Cache.replace<D: PageDisk>(edit self, edit device: Device<D>, page: Page) -> edit [u8]
    fails Error {
  @forget(page)
  @make_room(edit device)
  frame = @assign(page)
  @unwritten.add(frame)
  @body(frame)
}

// Gives the contents of a page that's in the cache to another page, without copying them.
pub fn Cache.move(edit self, from: Page, to: Page) {
  @forget(to)
  @empty(@frame_with(from))
  @unwritten.add(@assign(to))
}

// Drops a page, along with any change to it that hasn't been written.
pub fn Cache.forget(edit self, page: Page) {
  if @find(page) is some(frame) { @empty(frame) }
}

// Writes each changed page, in the disk's order.
pub fn Cache.flush<D: PageDisk>(edit self, edit device: Device<D>) fails Error {
  for frame in @unwritten.list().sorted_by(frame => @page_in(frame)) {
    @write_out(edit device, frame)
  }
}

inline fn Cache.find(self, page: Page) -> Size? { try try @frame_of.get(page) }

inline fn Cache.frame_with(self, page: Page) -> Size {
  @find(page) else panic("the page isn't in the cache")
}

fn Cache.page_in(self, frame: Size) -> Page { @frames[frame].page else panic("the frame is empty") }

inline fn Cache.body(self, frame: Size) -> edit [u8] {
  @memory.chunk(frame, @page_size)[..@body_size]
}

fn Cache.write_out<D: PageDisk>(edit self, edit device: Device<D>, frame: Size) fails Error {
  device.write(@page_in(frame), @body(frame))
  @unwritten.remove(frame)
}

// Sees that a frame is vacant.
fn Cache.make_room<D: PageDisk>(edit self, edit device: Device<D>) fails Error {
  if not @vacant.is_empty() { return }
  if @frames.size < @max_frames {
    @vacant.push(@frames.size)
    @frames.push(Frame { page: none, is_recent: false })
    @memory.grow_by(@page_size, 0)
    return
  }

  frame = @idle_frame()
  if @unwritten.has(frame) { @write_out(edit device, frame) }
  @empty(frame)
}

// Returns a frame that hasn't been used since the clock's hand last passed it.
fn Cache.idle_frame(edit self) -> Size {
  loop {
    frame = @clock_hand
    @clock_hand = if frame + 1 < @frames.size { frame + 1 } else { 0 }
    if not replace(edit @frames[frame].is_recent, false) { return frame }
  }
}

// Gives the last of the vacant frames, with whatever is in it, to a page that has none.
fn Cache.assign(edit self, page: Page) -> Size {
  frame = @vacant.pop() else panic("no frame is vacant")
  @frames[frame] = Frame { page, is_recent: true }
  @frame_of.grow_to(Int(page) + 1, none)
  @frame_of[page] = u32(frame)
  frame
}

fn Cache.empty(edit self, frame: Size) {
  @frame_of[@page_in(frame)] = none
  @frames[frame] = Frame { page: none, is_recent: false }
  @unwritten.remove(frame)
  @vacant.push(frame)
}
