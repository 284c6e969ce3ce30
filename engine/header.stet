// The page that says where the last commit is. Replacing it is what makes a commit happen.
//
// It's kept twice, on pages 0 and 1, which are written in that order with a sync after each. So at
// most one is ever torn, page 0 is never the older, and either can repair the other.
//
//   magic, the disk's page count u32, the counts' directories, the roots' directories,
//   the remnants of the deletion that's under way (page u32, next place u16), the parity pages
//
// A list is its size (u16) and then its items. Earlier versions had zeros in place of the last
// list, so it reads as empty.

import cursor { Cursor }
import ../disk { PageDisk }
import ./device { Device, Operation }
import ./errors { Error }
import ./former_headers
import ./parity { ParityPages, group_count }
import ./release { Release, Remnant, max_remnants }
import ./space { Page }

pub const header_pages: [Page; 2] = [0, 1]

pub const magic = "clones01"

// The room for all but the directories. It can't grow, as a saved store may have filled the rest.
const fixed_size = 216

expect magic.size + 4 + 4 * 2 + max_remnants * 6 + group_count * 4 <= fixed_size

pub data Header {
  page_count: u32,
  count_directories: List<Page> = [],
  root_directories: List<Page> = [],
  release: Release = Release {},
  parity_pages: List<Page> = [],  // As they're saved, so a forged list may have any size.
}

// How many directories each of the two lists has room for.
pub fn max_directories(body_size: Size) -> Int { (body_size - fixed_size) / 8 }

// Whether its lists are within their limits, so that the headers after it will fit in a page too.
pub fn Header.fits(self, body_size: Size) -> Bool {
  max(@count_directories.size, @root_directories.size) <= max_directories(body_size)
    and @release.remnants.size <= max_remnants
    and (@parity_pages.is_empty() or @parity_pages.size == group_count)
}

// A header has no parity in three cases, and doesn't say which:
// - An earlier version saved it.
// - The store has had no commit since it was formatted.
// - The last commit had no room for parity.
pub fn Header.parity(self) -> ParityPages? {
  [directories, blocks] = @parity_pages else return none
  ParityPages { directories, blocks }
}

// The list that a header saves, and that Header.parity reads.
pub fn parity_list(pages: ParityPages?) -> List<Page> {
  if pages is some(saved) { [saved.directories, saved.blocks] } else { [] }
}

// All that the header refers to has to be durable already.
pub fn Header.write<D: PageDisk>(self, edit device: Device<D>) fails Error {
  claim (old device.log).is_prefix_of(device.log)
    and device.log.is_prefix_of(old device.log + write_steps())
  claim if succeeds { device.log == old device.log + write_steps() }
  claim device.is_faithful == old device.is_faithful
  claim every page: Page {
    page <= 1 or device.bodies.get(page) == (old device).bodies.get(page)
  }

  bytes = @encode()
  write_copy(edit device, 0, bytes)
  write_copy(edit device, 1, bytes)
}

pub spec fn write_steps() -> [Operation] { [:write(0), :sync, :write(1), :sync] }

// Reads the newest good copy, and makes the other agree with it. Otherwise a later torn write could
// fall back on an old commit, whose pages had been reused.
pub fn Header.recover<D: PageDisk>(edit device: Device<D>) -> Header fails Error {
  if device.disk.page_count() < header_pages.size { fail Error.not_a_store }

  // After a failed sync, the disk may be showing a header that isn't durable yet.
  device.sync()

  copies = header_pages.map(page => read_copy(edit device, page))
  newest = copies[0] else copies[1] else fail Error.not_a_store
  header = decode(newest) catch _ { fail Error.not_a_store }

  // A first page that seems damaged may hold the header of a later store, with smaller pages.
  if copies[0] is none and former_headers.is_in_first_page(edit device) { fail Error.not_a_store }

  for index, page in header_pages {
    if copies[index] != newest { write_copy(edit device, page, newest) }
  }

  header
}

fn read_copy<D: PageDisk>(edit device: Device<D>, page: Page) -> List<u8>? fails Error {
  device.read(page) catch :damaged(_) { return none }
}

fn write_copy<D: PageDisk>(edit device: Device<D>, page: Page, bytes: [u8]) fails Error {
  require bytes.size <= device.body_size

  var body = List.filled(device.body_size, u8(0))
  body[..bytes.size].copy_from(bytes)
  device.write(page, body)
  device.sync()
}

fn Header.encode(self) -> List<u8> {
  claim result == header_bytes(self)

  var out = copy magic.bytes
  out.put_le32(@page_count)
  put_pages(edit out, @count_directories)
  put_pages(edit out, @root_directories)
  put_remnants(edit out, @release.remnants)
  put_pages(edit out, @parity_pages)
  out
}

fn put_pages(edit out: List<u8>, pages: [Page]) {
  claim out == old out + pages_bytes(pages)

  out.put_le16(u16(pages.size))
  for done, page in pages {
    invariant out == old out + size_bytes(pages.size) + pages[..done].flat_map(page_bytes)

    out.put_le32(page)
  }
}

fn put_remnants(edit out: List<u8>, remnants: [Remnant]) {
  claim out == old out + remnants_bytes(remnants)

  out.put_le16(u16(remnants.size))
  for done, remnant in remnants {
    invariant out == old out + size_bytes(remnants.size) + remnants[..done].flat_map(remnant_bytes)

    out.put_le32(remnant.page)
    out.put_le16(remnant.next_place)
  }
}

fn decode(body: [u8]) -> Header {
  claim every header: Header {
    if is_countable(header) and body.starts_with(header_bytes(header)) {
      succeeds and result == header
    }
  }

  var input = cursor.new(body.strip_prefix(magic) else fail Error.not_a_store)
  page_count = input.le32()
  count_directories = read_pages(edit input)
  root_directories = read_pages(edit input)
  release = Release { remnants: read_remnants(edit input) }
  parity_pages = read_pages(edit input)
  Header { page_count, count_directories, root_directories, release, parity_pages }
}

fn read_pages(edit input: Cursor) -> List<Page> {
  claim every pages: List<Page> {
    if pages.size < 1 << 16 and (old input.rest).starts_with(pages_bytes(pages)) {
      succeeds and result == pages and old input.rest == pages_bytes(pages) + input.rest
    }
  }

  size = Int(input.le16())
  var found = List<Page>()
  for done in 0..size {
    invariant every pages: List<Page> {
      if pages.size < 1 << 16 and (old input.rest).starts_with(pages_bytes(pages)) {
        size == pages.size
          and found == pages[..done]
          and old input.rest == size_bytes(size) + pages[..done].flat_map(page_bytes) + input.rest
      }
    }

    found.push(input.le32())
  }

  found
}

fn read_remnants(edit input: Cursor) -> List<Remnant> {
  claim every remnants: List<Remnant> {
    if remnants.size < 1 << 16 and (old input.rest).starts_with(remnants_bytes(remnants)) {
      succeeds and result == remnants and old input.rest == remnants_bytes(remnants) + input.rest
    }
  }

  size = Int(input.le16())
  var found = List<Remnant>()
  for done in 0..size {
    invariant every remnants: List<Remnant> {
      if remnants.size < 1 << 16 and (old input.rest).starts_with(remnants_bytes(remnants)) {
        size == remnants.size
          and found == remnants[..done]
          and old input.rest
            == size_bytes(size) + remnants[..done].flat_map(remnant_bytes) + input.rest
      }
    }

    found.push(Remnant { page: input.le32(), next_place: input.le16() })
  }

  found
}

// The terms of the claims above.

spec fn header_bytes(header: Header) -> List<u8> {
  magic.bytes
    + header.page_count.le_bytes()
    + pages_bytes(header.count_directories)
    + pages_bytes(header.root_directories)
    + remnants_bytes(header.release.remnants)
    + pages_bytes(header.parity_pages)
}

spec fn is_countable(header: Header) -> Bool {
  header.count_directories.size < 1 << 16
    and header.root_directories.size < 1 << 16
    and header.release.remnants.size < 1 << 16
    and header.parity_pages.size < 1 << 16
}

spec fn size_bytes(size: Int) -> List<u8> {
  [u8(size.floor_mod(256)), u8(size.floor_div(256).floor_mod(256))]
}

spec fn page_bytes(page: Page) -> List<u8> { page.le_bytes() }

spec fn pages_bytes(pages: [Page]) -> List<u8> {
  size_bytes(pages.size) + pages.flat_map(page_bytes)
}

spec fn remnant_bytes(remnant: Remnant) -> List<u8> {
  page_bytes(remnant.page) + remnant.next_place.le_bytes()
}

spec fn remnants_bytes(remnants: [Remnant]) -> List<u8> {
  size_bytes(remnants.size) + remnants.flat_map(remnant_bytes)
}
