// Reads the last commit straight off a disk, and recounts every reference in it. It's written from
// the descriptions of the format, and uses none of the engine's code.

import ../disk { PageDisk, SimulatedDisk }
import ./helpers { Entries }

// The pages whose checksums a test has spoiled, which leaves their bodies for the audit to read.
// With each is the number of its places that a deletion had already passed.
pub type Damage = Map<u32, Int>

pub data Audit {
  tables: Map<Text, Entries> = Map(),

  // For each table, the pages that it reaches and no other does. Deleted ones go by their slots,
  // and leave out the damaged pages and those below them.
  own_pages: Map<Text, List<u32>> = Map(),
  deleted_own_pages: List<List<u32>> = [],
  tree_pages: List<u32> = [],  // All that have a reference, in ascending order.
  ledger_pages: Int = 0,
  kept_back: List<u32> = [],
  stranded_pages: Int = 0,  // The tree pages that are damaged, or below a page that is.

  // The pages that deleted tables reach and no live one does, as a Damage would list them.
  doomed: List<(u32, Int)> = [],
}

type Image { disk: SimulatedDisk, bodies: Map<u32, List<u8>> = Map(), ledger: Set<u32> = Set() }

fn Image.body(edit self, page: u32) -> List<u8> {
  @bodies.get_or_insert_by(page, () => {
    var bytes = List.filled(@disk.page_size(), u8(0))
    @disk.read(page, edit bytes)
    copy bytes[..bytes.size - 4]
  })
}

fn numbers(bytes: [u8]) -> List<u32> {
  List.filled_by(bytes.size / 4, index => bytes.load_le32(4 * index))
}

// Returns a shelf's blocks, with their numbers.
fn Image.shelf(edit self, directories: [u32]) -> List<(Int, List<u8>)> {
  var blocks = List<(Int, List<u8>)>()
  for directory_number, directory in directories {
    if directory == 0 { continue }
    expect @ledger.add(directory)
    pages = numbers(@body(directory))
    for index, page in pages {
      if page == 0 { continue }
      expect @ledger.add(page)
      blocks.push((directory_number * pages.size + index, @body(page)))
    }
  }

  blocks
}

fn Image.exclusive_or(edit self, pages: [u32]) -> List<u8> {
  var sum = List.filled(@disk.page_size() - 4, u8(0))
  for page in pages {
    for at, byte in @body(page) { sum[at] ^= byte }
  }

  sum
}

data Cell { key: List<u8>, payload: List<u8>, pointer: u32 }

fn cells(body: [u8]) -> List<Cell> {
  List.filled_by(body.load_le16(2), index => {
    rest = body[body.load_le16(12 + 6 * index)..]
    key = rest[4..][..rest.load_le16(0)]
    payload = rest[4 + key.size..][..rest.load_le16(2) & 0x7fff]
    Cell { key, payload, pointer: if rest[3] >= 0x80 { payload.load_le32(0) } else { 0 } }
  })
}

const past_every_key = [u8(0xff); 9000]

// Adds the entries under a page, checks that their keys are in low..high, and returns its height.
fn Image.collect(edit self, page: u32, low: [u8], high: [u8], edit out: Entries) -> Int {
  body = @body(page)
  members = cells(body)
  for index, cell in members {
    expect low <= cell.key < high
    if index > 0 { expect members[index - 1].key < cell.key }
  }

  if body[0] == 0 {
    for cell in members { out.push((cell.key, @value(cell))) }
    return 1
  }

  expect body[0] == 1 and members.size >= if high == past_every_key { 1 } else { 2 }
  height = @collect(body.load_le32(6), low, members[0].key, edit out)
  for index, cell in members {
    end = if index + 1 < members.size { members[index + 1].key[..] } else { high }
    expect @collect(cell.pointer, cell.key, end, edit out) == height
  }

  height + 1
}

fn Image.value(edit self, cell: Cell) -> List<u8> {
  if cell.pointer == 0 { return cell.payload }
  var bytes = List<u8>(), page = cell.pointer
  while page != 0 {
    body = @body(page)
    expect body[0] == 2
    bytes.extend(body[12..])
    page = body.load_le32(6)
  }

  copy bytes[..Int(cell.payload.load_le64(4))]
}

// A page that's being taken apart has given up its first few pointers.
fn Image.pointers(edit self, page: u32, given_up: Map<u32, Int>) -> List<u32> {
  body = @body(page)
  places = [body.load_le32(6)].list() + cells(body).map(cell => cell.pointer)
  places[(given_up.get(page) else 0)..].filter(pointer => pointer != 0)
}

// Lists a large value's pages once, however many entries share it.
fn Image.reach(edit self, take pending: List<u32>, given_up: Map<u32, Int>) -> List<u32> {
  var reached = List<u32>(), value_pages = Set<u32>()
  while pending.pop() is some(page) {
    expect page > 1 and not @ledger.has(page)
    if @body(page)[0] == 2 and not value_pages.add(page) { continue }
    reached.push(page)
    pending.extend(@pointers(page, given_up))
  }

  reached
}

// The header's lists, without their sizes.
fn header_lists(header: [u8]) -> List<[u8]> {
  var rest = header[12..], lists = List<[u8]>()
  for item_size in [4, 4, 6, 4] {
    lists.push(rest[2..][..item_size * rest.load_le16(0)])
    rest = rest[2 + item_size * rest.load_le16(0)..]
  }

  lists
}

// The pages of the store's own records, with the header's.
pub fn record_pages(disk: SimulatedDisk) -> List<u32> {
  var image = Image { disk }
  header = image.body(0)
  lists = header_lists(header)
  for list in lists[..2] { _ = image.shelf(numbers(list)) }
  [u32(0), 1].list() + image.ledger.keys() + numbers(lists[3])
}

// Takes a disk that a store has just been opened on, or has just committed to.
pub fn audit(disk: SimulatedDisk, damage: Damage = Map()) -> Audit {
  var image = Image { disk }, found = Audit {}
  header = image.body(0)
  expect header.starts_with("clones01") and image.body(1) == header

  lists = header_lists(header)
  var saved_counts = Map<u32, Int>(), given_up = Map<u32, Int>()
  for (block, body) in image.shelf(numbers(lists[0])) {
    for index, count in numbers(body) {
      page = u32(block * (body.size / 4) + index)
      if count == 0xffff_ffff {
        found.kept_back.push(page)
      } else if count > 0 {
        saved_counts[page] = count
      }
    }
  }

  for remnant in lists[2].chunks(6) { given_up[remnant.load_le32(0)] = remnant.load_le16(4) }

  // Each table's name, if it's live, and the references that it holds.
  var holders = List<(Text?, List<u32>)>()
  for (_, body) in image.shelf(numbers(lists[1])) {
    for slot in body.chunks(254) {
      if slot.size < 254 or slot[0] == 0 { continue }
      root = slot.load_le32(2)
      if slot[0] > 1 {
        holders.push((none, if slot[0] == 2 { [root] } else { given_up.keys() }))
        continue
      }

      name = slot[14..][..slot[1]].utf8_lossy()
      var contents: Entries = []
      _ = image.collect(root, [], past_every_key, edit contents)
      expect contents.size == Int(slot.load_le64(6)) and not found.tables.has(name)
      found.tables[name] = contents
      holders.push((name, [root]))
    }
  }

  directories = (numbers(lists[0]) + numbers(lists[1])).filter(page => page != 0)
  groups = [directories, image.ledger.keys().filter(page => not directories.has(page))]
  for index, parity_page in numbers(lists[3]) {
    expect image.ledger.add(parity_page)
    expect image.body(parity_page) == image.exclusive_or(groups[index])
  }

  // A page that's kept back has no references, but still holds its own.
  var counts = Map<u32, Int>()
  for page in found.kept_back {
    given_up[page] = damage.get(page) else panic("a sound page was kept back")
    for child in image.pointers(page, given_up) { counts.increment(child) }
  }

  // Unlike the engine, this walks the whole of every table.
  var reached_by = Map<u32, Int>(), reaches = List<List<u32>>(), live = Set<u32>()
  for page in image.reach(counts.keys(), given_up) { reached_by.increment(page) }
  for (name, roots) in holders {
    for root in roots { counts.increment(root) }
    reached = image.reach(roots, given_up)
    for page in reached { reached_by.increment(page) }
    if name is not none { live.extend(reached) }
    reaches.push(reached)
  }

  for page, _ in reached_by {
    for child in image.pointers(page, given_up) { counts.increment(child) }
  }

  // So a page is free exactly when nothing refers to it, and a damaged one never is.
  expect saved_counts == counts
  for page, _ in damage { expect counts.has(page) != found.kept_back.has(page) }

  lost = Set.of(image.reach(damage.keys(), given_up))
  for index, (name, _) in holders {
    own = reaches[index].filter(page => reached_by.get(page) == 1).sorted()
    if name is some(table_name) {
      found.own_pages[table_name] = own
    } else {
      found.deleted_own_pages.push(own.filter(page => not lost.has(page)))
      for page in reaches[index] {
        if not live.has(page) { found.doomed.push((page, given_up.get(page) else 0)) }
      }
    }
  }

  found.stranded_pages = lost.size - found.kept_back.size
  Audit { ..found, tree_pages: counts.keys().sorted(), ledger_pages: image.ledger.size + 2 }
}
