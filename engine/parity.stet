// Lets any one damaged page of the counts or the list of roots be worked out from the others.
//
// Their pages are in two groups, and each group has a parity page, whose body is the exclusive or
// of its members'. That costs a commit two writes and a disk four pages, whatever the store's size.

import ../disk { PageDisk }
import ./device { Device }
import ./errors { Error }
import ./space { Page }
import ./visits { Visits }

// One group wouldn't do, since a directory has to be mended before its blocks can be found.
pub data Groups { directories: Group, blocks: Group }

// Where each group's parity is saved.
pub data ParityPages { directories: Page, blocks: Page }

pub const group_count = 2

// It keeps its members' bodies, so that a commit needn't read the pages that it replaces.
pub type Group { bodies: Map<Page, List<u8>>, pub readonly parity: List<u8> }

pub fn Group.new(body_size: Size) -> Group {
  Group { bodies: Map(), parity: List.filled(body_size, 0) }
}

pub fn Group.body(self, page: Page) -> [u8] { @bodies[page] }

pub fn Group.add(edit self, page: Page, take body: List<u8>) {
  xor_into(edit @parity, body)
  @bodies[page] = body
}

pub fn Group.remove(edit self, page: Page) {
  body = @bodies.swap_remove(page) else panic("the page isn't in the group")
  xor_into(edit @parity, body)
}

fn xor_into(edit sum: [u8], bytes: [u8]) {
  require sum.size == bytes.size

  for at in 0..sum.size { sum[at] ^= bytes[at] }
}

// What a page should hold, and doesn't.
pub data Repair { page: Page, body: List<u8> }

// Reads a group, whose pages are added to `seen`, and mustn't be there already. Without a parity
// page (see Header.parity), it fails if any member is damaged.
pub fn Group.load<D: PageDisk>(
  edit device: Device<D>,
  members: [Page],
  parity_page: Page?,
  disk_pages: u32,
  edit seen: Visits,
  edit repairs: List<Repair>,
) -> Group fails Error {
  claim every page: Page {
    if (old seen).pages.has(page) { seen.pages.has(page) }
  }

  var group = Group(device.body_size), lost: Page? = none
  for page in members {
    if read_once(edit device, page, disk_pages, edit seen) is some(body) {
      group.add(page, body)
    } else {
      if lost is some(first) { fail Error.damaged(first) }
      lost = page
    }
  }

  var saved_parity: List<u8>? = none
  if parity_page is some(page) {
    saved_parity = read_once(edit device, page, disk_pages, edit seen)
  }

  if lost is some(page) {
    var body = saved_parity else fail Error.damaged(page)
    xor_into(edit body, group.parity)
    group.add(page, body)
    repairs.push(Repair { page, body })
  } else if parity_page is some(page) and saved_parity != group.parity {
    repairs.push(Repair { page, body: group.parity })
  }

  group
}

// Returns none if the page is damaged, and fails if the pointer to it can't be right.
fn read_once<D: PageDisk>(
  edit device: Device<D>,
  page: Page,
  disk_pages: u32,
  edit seen: Visits,
) -> List<u8>? fails Error {
  if page >= disk_pages { fail Error.damaged(page) }
  seen.add(page)
  device.read(page) catch :damaged(_) { return none }
}
