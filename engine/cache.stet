// Keeps the trees' recently used pages in memory.
//
// A changed page may be written out at any time, so callers only change pages that the last commit
// doesn't use.

import bitset { BitSet }
import ../disk { PageDisk }
import ./device { Device, checksum_size }
import ./errors { Error }
import ./space { Page }

pub type CacheSize = Int where it >= 1

// A frame is a place in the cache for one page.
type Frame { page: Page?, is_recent: Bool }

pub type Cache {
  pub readonly body_size: Size,
  page_size: Size,
  max_frames: CacheSize,
  frames: List<Frame> = [],
  memory: List<u8> = [],             // The frames' bytes, end to end.
  frame_of: List<u32?> = [],         // By page.
  unwritten: BitSet = BitSet.new(),  // The frames that are newer than the disk.
  vacant: List<Size> = [],           // The frames that have no page.
  pinned: List<Page> = [],           // These stay, even if that takes more than max_frames.
  clock_hand: Size = 0,
}
  claim @page_size == @body_size + checksum_size and @memory.size == @frames.size * @page_size
  claim every page, found in @frame_of {
    if found is some(frame) {
      frame < @frames.size and @frames[frame].page is some(held) and held == page
    }
  }
  claim every index, frame in @frames {
    if frame.page is some(page) {
      page < @frame_of.size and @frame_of[page] is some(found) and found == index
    }
  }
  claim every frame in @vacant { frame < @frames.size and @frames[frame].page is none }
  claim every i in 0..@vacant.size {
    every j in 0..i { @vacant[i] != @vacant[j] }
  }
  claim every frame: Size {
    if @unwritten.has(frame) { frame < @frames.size and @frames[frame].page is not none }
  }

pub fn Cache.new(body_size: Size, max_frames: CacheSize) -> Cache {
  claim every page: Page { result.entry(page) is none }

  Cache { body_size, page_size: body_size + checksum_size, max_frames }
}

// Returns whether a page is in the cache, and if so, notes that it's in use.
pub inline fn Cache.touch(edit self, page: Page) -> Bool {
  claim result == (@entry(page) is not none)
  claim every other: Page { @entry(other) == (old self).entry(other) }

  frame = @find(page) else return false
  @frames[frame].is_recent = true
  true
}

// Reads in a page that isn't in the cache.
pub fn Cache.fetch<D: PageDisk>(edit self, edit device: Device<D>, page: Page) fails Error {
  require @find(page) is none, device.body_size == @body_size
  claim if fails { fails :damaged(_) | :disk_failed(_) }
  claim (@entry(page) is not none) == succeeds and not @is_unwritten(page) and @agrees(device, page)
  claim if device.is_faithful {
    old device.is_faithful
      and if (old device).bodies.get(page) is some(body) { @contents(device, page) == body }
  }

  claim every other: Page { other == page or @keeps(device, old self, old device, other) }
  claim (old self).wrote_only_unwritten(old device, device)
  claim device.has_failed == (old device.has_failed or (fails and not fails :damaged(_)))

  @make_room(edit device)
  @read_into_vacant(edit device, page)
  _ = @assign(page)
}

fn Cache.read_into_vacant<D: PageDisk>(edit self, edit device: Device<D>, page: Page) fails Error {
  require not @vacant.is_empty(), device.body_size == @body_size
  claim if fails { fails :damaged(_) | :disk_failed(_) }
  claim every other: Page { @entry(other) == (old self).entry(other) }
  claim if succeeds { device.bodies.get(page) == @body(@vacant[@vacant.size - 1]) }
  claim device.has_failed == (old device.has_failed or (fails and not fails :damaged(_)))

  device.read_into(page, edit @memory.chunk(@vacant[@vacant.size - 1], @page_size))
}

pub inline fn Cache.read(self, page: Page) -> [u8] {
  claim @entry(page) is some(entry) and result == entry.body

  @body(@frame_with(page))
}

// Like read, but whatever the caller does to the body will reach the disk.
pub fn Cache.change(edit self, page: Page) -> edit [u8] {
  frame = @frame_with(page)
  @unwritten.add(frame)
  @body(frame)
}

// Gives a page a new body, without reading it. That's these bytes, and then zeros.
pub fn Cache.put<D: PageDisk>(edit self, edit device: Device<D>, page: Page, bytes: [u8])
    fails Error {
  require @find(page) is none, bytes.size <= @body_size
  claim if fails { fails :damaged(_) | :disk_failed(_) }
  claim (@entry(page) is not none) == succeeds
  claim if @entry(page) is some(entry) { entry.is_unwritten and entry.body[..bytes.size] == bytes }
  claim device.is_faithful == old device.is_faithful
  claim every other: Page { other == page or @keeps(device, old self, old device, other) }
  claim (old self).wrote_only_unwritten(old device, device)

  @make_room(edit device)
  @fill_vacant(bytes)
  @unwritten.add(@assign(page))
}

fn Cache.fill_vacant(edit self, bytes: [u8]) {
  require not @vacant.is_empty(), bytes.size <= @body_size
  claim every other: Page { @entry(other) == (old self).entry(other) }
  claim @body(@vacant[@vacant.size - 1])[..bytes.size] == bytes

  edit body = @body(@vacant[@vacant.size - 1])
  body[..bytes.size].copy_from(bytes)
  body[bytes.size..].fill(0)
}

// Gives the contents of a page that's in the cache to one that isn't, without copying them.
pub fn Cache.move(edit self, from: Page, to: Page) {
  require @find(to) is none
  claim (old self).entry(from) is some(entry)
    and @entry(to) == Entry { body: entry.body, is_unwritten: true }
  claim @entry(from) is none
  claim every other: Page {
    other == from or other == to or @entry(other) == (old self).entry(other)
  }

  @empty(@frame_with(from))
  @unwritten.add(@assign(to))
}

// Drops a page, along with any change to it that hasn't been written.
pub fn Cache.forget(edit self, page: Page) {
  claim @entry(page) is none
  claim every other: Page { other == page or @entry(other) == (old self).entry(other) }

  if @find(page) is some(frame) { @empty(frame) }
}

pub inline fn Cache.pin(edit self, page: Page) { @pinned.push(page) }

pub fn Cache.unpin_last(edit self) { _ = @pinned.pop() }

pub inline fn Cache.unpin_all(edit self) { @pinned.clear() }

pub fn Cache.move_pin(edit self, from: Page, to: Page) {
  if @pinned.find(from) is some(at) { @pinned[at] = to }
}

// Writes each changed page, in the disk's order.
pub fn Cache.flush<D: PageDisk>(edit self, edit device: Device<D>) fails Error {
  claim if succeeds {
    every page: Page { not @is_unwritten(page) }
  }

  claim device.is_faithful == old device.is_faithful
  claim every page: Page { @keeps(device, old self, old device, page) }
  claim (old self).wrote_only_unwritten(old device, device)

  frames = @unwritten.list().sorted_by(frame => @page_in(frame))
  for done, frame in frames {
    invariant every other: Size {
      if @unwritten.has(other) {
        any at in done..frames.size { frames[at] == other }
      }
    }

    @write_out(edit device, frame)
  }
}

inline fn Cache.find(self, page: Page) -> Size? { try try @frame_of.get(page) }

inline fn Cache.frame_with(self, page: Page) -> Size {
  @find(page) else panic("the page isn't in the cache")
}

fn Cache.page_in(self, frame: Size) -> Page { @frames[frame].page else panic("the frame is empty") }

inline fn Cache.body(self, frame: Size) -> edit [u8] {
  @memory.chunk(frame, @page_size)[..@body_size]
}

// Does nothing if the disk has the frame's page already.
fn Cache.write_out<D: PageDisk>(edit self, edit device: Device<D>, frame: Size) fails Error {
  claim if fails { fails :damaged(_) | :disk_failed(_) }
  claim every other: Size {
    @unwritten.has(other) == ((old @unwritten).has(other) and (fails or other != frame))
  }

  claim device.is_faithful == old device.is_faithful
  claim every page: Page { @keeps(device, old self, old device, page) }
  claim (old self).wrote_only_unwritten(old device, device)
  claim device.has_failed == (old device.has_failed or fails) and not fails :damaged(_)

  if not @unwritten.has(frame) { return }
  device.write(@page_in(frame), @body(frame))
  @unwritten.remove(frame)
}

// Sees that a frame is vacant.
fn Cache.make_room<D: PageDisk>(edit self, edit device: Device<D>) fails Error {
  claim if fails { fails :damaged(_) | :disk_failed(_) }
  claim device.is_faithful == old device.is_faithful
  claim every page: Page { @keeps(device, old self, old device, page) }
  claim (old self).wrote_only_unwritten(old device, device)
  claim device.has_failed == (old device.has_failed or fails) and not fails :damaged(_)

  if not @vacant.is_empty() { return }
  if @frames.size < @max_frames or @frames.size <= @pinned.size { return @add_frame() }

  frame = @idle_frame()
  @write_out(edit device, frame)
  @empty(frame)
}

fn Cache.add_frame(edit self) {
  claim every page: Page { @entry(page) == (old self).entry(page) }

  @vacant.push(@frames.size)
  @frames.push(Frame { page: none, is_recent: false })
  @memory.grow_by(@page_size, 0)
}

// Returns an unpinned frame that hasn't been used since the clock's hand last passed it.
fn Cache.idle_frame(edit self) -> Size {
  claim every page: Page { @entry(page) == (old self).entry(page) }

  loop {
    frame = @clock_hand
    @clock_hand = if frame + 1 < @frames.size { frame + 1 } else { 0 }
    if replace(edit @frames[frame].is_recent, false) { continue }
    if not @pinned.has(@page_in(frame)) { return frame }
  }
}

// Gives the last of the vacant frames, with whatever is in it, to a page that has none.
fn Cache.assign(edit self, page: Page) -> Size {
  require @find(page) is none
  claim result == (old @vacant).last() and @find(page) == result
  claim every other: Page { other == page or @find(other) == (old self).find(other) }

  frame = @vacant.pop() else panic("no frame is vacant")
  @frames[frame] = Frame { page, is_recent: true }
  @frame_of.grow_to(Int(page) + 1, none)
  @frame_of[page] = u32(frame)
  frame
}

fn Cache.empty(edit self, frame: Size) {
  claim @vacant.last() == frame
  claim every page: Page {
    @entry(page) == if (old self).find(page) == frame { none } else { (old self).entry(page) }
  }

  @frame_of[@page_in(frame)] = none
  @frames[frame] = Frame { page: none, is_recent: false }
  @unwritten.remove(frame)
  @vacant.push(frame)
}

// The terms of the claims above.

pub spec data Entry { body: List<u8>, is_unwritten: Bool }

pub spec fn Cache.entry(self, page: Page) -> Entry? {
  frame = try @find(page)
  start = frame * @page_size
  Entry { body: @memory[start..start + @body_size], is_unwritten: @unwritten.has(frame) }
}

pub spec fn Cache.is_unwritten(self, page: Page) -> Bool {
  @entry(page) is some(entry) and entry.is_unwritten
}

// What a page holds. It's none if the page hasn't been read or written since the store was opened.
pub spec fn Cache.contents<D: PageDisk>(self, device: Device<D>, page: Page) -> List<u8>? {
  if @entry(page) is some(entry) { entry.body } else { device.bodies.get(page) }
}

// Whether the page could leave the cache and come back the same.
pub spec fn Cache.agrees<D: PageDisk>(self, device: Device<D>, page: Page) -> Bool {
  if @entry(page) is some(entry) { entry.is_unwritten or device.bodies.get(page) == entry.body }
}

// The page may have been written out, or have left the cache, but it holds what it did.
pub spec fn Cache.keeps<D: PageDisk>(
  self,
  device: Device<D>,
  before: Cache,
  earlier: Device<D>,
  page: Page,
) -> Bool {
  (if @entry(page) is not none { before.entry(page) is not none })
    and (if @is_unwritten(page) { before.is_unwritten(page) })
    and if before.agrees(earlier, page) {
      @agrees(device, page) and @contents(device, page) == before.contents(earlier, page)
    }
}

pub spec fn Cache.wrote_only_unwritten<D: PageDisk>(
  self,
  earlier: Device<D>,
  device: Device<D>,
) -> Bool {
  earlier.log.is_prefix_of(device.log) and every at in earlier.log.size..device.log.size {
    device.log[at] is :write(page) and @is_unwritten(page)
  }
}
