// Finds and erases the headers that a disk got when it was formatted with other sizes of page.
//
// A header's second copy starts one page into the disk, so that of a store with larger pages can
// outlast a format, and then pass for the one good copy of a store that's still there.

import ../disk { PageDisk, max_page_size, min_page_size }
import ./device { Device, first_page_size, is_sound }
import ./errors { Error }
import ./header { magic }
import ./space { Page }

type Suspect =
  | header(Size)      // With the offset on the disk of a byte of its checksum.
  | unreadable(Page)  // It may hide part of a header.

// Erases each header, of any page size, from those of the disk's first pages that are spare.
//
// With `syncs_each`, they go in an order that never uncovers an earlier store, even if the power
// fails. Without it, nothing is synced.
pub fn erase_all<D: PageDisk>(
  edit device: Device<D>,
  page_count: u32,
  is_spare: pure fn(Page) -> Bool,
  syncs_each: Bool,
) fails Error {
  page_size = device.page_size()
  for suspect in find(edit device, page_count, is_spare) {
    invariant every other: Page {
      is_spare(other) or device.bodies.get(other) == (old device).bodies.get(other)
    }

    (page, at) = match suspect {
      :header(offset) => (Page(offset / page_size), offset % page_size)
      :unreadable(bad_page) => (bad_page, 0)  // All of it is overwritten, so any byte will do.
    }

    // The pages that weren't read were taken for zeros, and a checksum may happen to end in those.
    if not is_spare(page) { continue }
    flip_byte(edit device, page, at)
    if syncs_each { device.sync() }
  }
}

// The last header comes first, since a store overwrites those that start before its own second
// copy. The unreadable pages come after them all.
fn find<D: PageDisk>(
  edit device: Device<D>,
  page_count: u32,
  should_read: pure fn(Page) -> Bool,
) -> List<Suspect> fails Error {
  page_size = device.page_size()
  pages = min((2 * max_page_size).ceil_div(page_size), page_count)
  var bytes = List.filled(pages * page_size, u8(0)), unreadable = List<Suspect>()
  for page in 0..pages {
    if not should_read(Page(page)) { continue }
    device.read_unchecked(Page(page), edit bytes.chunk(page, page_size)) catch :damaged(_) {
      unreadable.push(:unreadable(Page(page)))
    }
  }

  headers_in(bytes) + unreadable
}

// Whether the first page holds a header. Nothing can be seen in one that's unreadable.
pub fn is_in_first_page<D: PageDisk>(edit device: Device<D>) -> Bool fails Error {
  not headers_in(read_or_blank(edit device, 0)).is_empty()
}

fn headers_in(bytes: [u8]) -> List<Suspect> {
  var headers = List<Suspect>()
  for size in reverse min_page_size..min(max_page_size, bytes.size / 2) + 1 {
    second_page = bytes[size..2 * size]
    if second_page.starts_with(magic) and is_sound(1, second_page) {
      headers.push(header_at(1, size))
    }
  }

  if bytes.starts_with(magic) and first_page_size(bytes) is some(size) {
    headers.push(header_at(0, size))
  }

  headers
}

// A header is erased by changing a byte inside its checksum. A later write could put back one at
// either of its ends, as a new header that's torn would its magic.
fn header_at(page: Size, page_size: Size) -> Suspect { :header((page + 1) * page_size - 3) }

// It changes just one byte, so even a torn write spares the rest of a store with smaller pages.
fn flip_byte<D: PageDisk>(edit device: Device<D>, page: Page, at: Size) fails Error {
  var bytes = read_or_blank(edit device, page)
  bytes[at] ^= 0xff
  device.write_unchecked(page, bytes)
}

fn read_or_blank<D: PageDisk>(edit device: Device<D>, page: Page) -> List<u8> fails Error {
  var bytes = List.filled(device.page_size(), u8(0))
  device.read_unchecked(page, edit bytes) catch :damaged(_) { bytes.fill(0) }
  bytes
}
