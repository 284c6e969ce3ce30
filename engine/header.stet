// The page that says where the last commit is. Replacing it is what makes a commit happen.
//
// It's kept twice, on pages 0 and 1, which are written in that order with a sync after each. So at
// most one is ever torn, page 0 is never the older, and either can repair the other.
//
//   magic, the disk's page count u32, the counts' directories, the roots' directories,
//   the remnants of the deletion that's under way (page u32, next place u16)
//
// A list is its size (u16) and then its items.

import cursor { Cursor }
import ../disk { PageDisk }
import ./device { Device, Operation }
import ./errors { Error }
import ./release { Release, Remnant, max_remnants }
import ./space { Page }

pub const header_pages: [Page; 2] = [0, 1]

const magic = "clones01"
const fixed_size = magic.size + 4 + 3 * 2 + max_remnants * 6

pub data Header {
  page_count: u32,
  count_directories: List<Page> = [],
  root_directories: List<Page> = [],
  release: Release = Release {},
}

// How many directories each of the two lists has room for.
pub fn max_directories(body_size: Size) -> Int { (body_size - fixed_size) / 8 }

// Whether its lists are within their limits, so that the headers after it will fit in a page too.
pub fn Header.fits(self, body_size: Size) -> Bool {
  max(@count_directories.size, @root_directories.size) <= max_directories(body_size)
    and @release.remnants.size <= max_remnants
}

// All that the header refers to has to be durable already.
pub fn Header.write<D: PageDisk>(self, edit device: Device<D>) fails Error {
  claim (old device.log).is_prefix_of(device.log)
    and device.log.is_prefix_of(old device.log + write_steps())
  claim if succeeds { device.log == old device.log + write_steps() }
  claim device.is_faithful == old device.is_faithful
  claim every page: Page {
    page <= 1 or device.bodies.get(page) == (old device).bodies.get(page)
  }

  bytes = @encode()
  write_copy(edit device, 0, bytes)
  write_copy(edit device, 1, bytes)
}

pub spec fn write_steps() -> [Operation] { [:write(0), :sync, :write(1), :sync] }

// Reads the newest good copy, and makes the other agree with it. Otherwise a later torn write could
// fall back on an old commit, whose pages had been reused.
pub fn Header.recover<D: PageDisk>(edit device: Device<D>) -> Header fails Error {
  // After a failed sync, the disk may be showing a header that isn't durable yet.
  device.sync()

  copies = header_pages.map(page => read_copy(edit device, page))
  newest = copies[0] else copies[1] else fail Error.not_a_store
  header = decode(newest) catch _ { fail Error.not_a_store }
  for index, page in header_pages {
    if copies[index] != newest { write_copy(edit device, page, newest) }
  }

  header
}

fn read_copy<D: PageDisk>(edit device: Device<D>, page: Page) -> List<u8>? fails Error {
  device.read(page) catch :damaged(_) { return none }
}

fn write_copy<D: PageDisk>(edit device: Device<D>, page: Page, bytes: [u8]) fails Error {
  require bytes.size <= device.body_size

  var body = List.filled(device.body_size, u8(0))
  body[..bytes.size].copy_from(bytes)
  device.write(page, body)
  device.sync()
}

fn Header.encode(self) -> List<u8> {
  var out = copy magic.bytes
  out.put_le32(@page_count)
  put_pages(edit out, @count_directories)
  put_pages(edit out, @root_directories)
  out.put_le16(u16(@release.remnants.size))
  for remnant in @release.remnants {
    out.put_le32(remnant.page)
    out.put_le16(remnant.next_place)
  }

  out
}

fn put_pages(edit out: List<u8>, pages: [Page]) {
  out.put_le16(u16(pages.size))
  out.put_le32s(pages, page => page)
}

fn decode(body: [u8]) -> Header {
  var input = cursor.new(body.strip_prefix(magic) else fail Error.not_a_store)
  page_count = input.le32()
  count_directories = read_pages(edit input)
  root_directories = read_pages(edit input)
  depth = input.le16()
  remnants = List.filled_by(depth, _ => Remnant { page: input.le32(), next_place: input.le16() })
  Header { page_count, count_directories, root_directories, release: Release { remnants } }
}

fn read_pages(edit input: Cursor) -> List<Page> {
  size = input.le16()
  List.filled_by(size, _ => input.le32())
}
