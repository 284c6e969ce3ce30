// Finds and erases the headers that a disk got when it was formatted with other sizes of page.
//
// A header's second copy starts one page into the disk, so that of a store with larger pages can
// outlast a format, and then pass for the one good copy of a store that's still there.

import ../disk { PageDisk, max_page_size, min_page_size }
import ./device { Device, first_page_size, is_sound }
import ./errors { Error }
import ./header { magic }
import ./space { Page }

// A header is erased by changing a byte inside its checksum. A later write could put back one at
// either of its ends, as a new header that's torn would its magic.
fn mark_of(page: Size, page_size: Size) -> Size { (page + 1) * page_size - 3 }

// Returns the offset of that byte in each header, of any page size, in those of the disk's first
// pages that should be read.
//
// The last comes first. A store overwrites the headers that start before its own second copy, so
// erasing them in this order never uncovers an earlier store. Then comes the start of each
// unreadable page, since it may hide part of one.
pub fn find<D: PageDisk>(
  edit device: Device<D>,
  page_count: u32,
  should_read: pure fn(Page) -> Bool,
) -> List<Size> fails Error {
  page_size = device.page_size()
  pages = min((2 * max_page_size).ceil_div(page_size), page_count)
  var bytes = List.filled(pages * page_size, u8(0)), unknown = List<Size>()
  for page in 0..pages {
    if not should_read(Page(page)) { continue }
    device.read_unchecked(Page(page), edit bytes.chunk(page, page_size)) catch :damaged(_) {
      unknown.push(page * page_size)
    }
  }

  offsets_in(bytes) + unknown
}

// Whether the first page holds a header. Nothing can be seen in one that's unreadable.
pub fn is_in_first_page<D: PageDisk>(edit device: Device<D>) -> Bool fails Error {
  not offsets_in(read_or_blank(edit device, 0)).is_empty()
}

fn offsets_in(bytes: [u8]) -> List<Size> {
  var offsets = List<Size>()
  for size in reverse min_page_size..min(max_page_size, bytes.size / 2) + 1 {
    second_page = bytes[size..2 * size]
    if second_page.starts_with(magic) and is_sound(1, second_page) {
      offsets.push(mark_of(1, size))
    }
  }

  if bytes.starts_with(magic) and first_page_size(bytes) is some(size) {
    offsets.push(mark_of(0, size))
  }

  offsets
}

// It changes just one byte, so even a torn write spares the rest of a store with smaller pages.
pub fn erase<D: PageDisk>(edit device: Device<D>, offset: Size) fails Error {
  page = Page(offset / device.page_size())
  var bytes = read_or_blank(edit device, page)
  bytes[offset % bytes.size] ^= 0xff
  device.write_unchecked(page, bytes)
}

fn read_or_blank<D: PageDisk>(edit device: Device<D>, page: Page) -> List<u8> fails Error {
  var bytes = List.filled(device.page_size(), u8(0))
  device.read_unchecked(page, edit bytes) catch :damaged(_) { bytes.fill(0) }
  bytes
}
