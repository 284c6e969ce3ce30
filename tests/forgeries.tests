// Changes pages and gives them good checksums. Nothing can stop such a page from giving a wrong
// answer, but it mustn't make a call panic or hang.

import random
import ../clones { OpenError, SimulatedDisk, Store }
import ../engine/device { Device }
import ./audit { audit, record_pages }
import ./helpers { TestStore, asset, differences, entries, flipped, small_store }

// It has three levels, shared and unshared pages, large values, and a deletion that's under way.
fn genuine_disk() -> SimulatedDisk {
  var store = small_store(200)
  store.create("a")
  for number in 0..40 { store.put("a", asset(number), value_for(number)) }
  for name in ["b", "c", "d"] {
    store.clone("a", name)
    store.put(name, asset(name.bytes[0] % 3 * 13), [7; 600])
  }

  store.delete("c")
  store.delete("d")
  expect not store.reclaim(3)
  store.commit()
  store.close()
}

fn value_for(number: Int) -> List<u8> {
  List.filled(if number % 13 == 1 { 600 } else { 40 }, 1)
}

fn body_of(disk: SimulatedDisk, page: u32) -> List<u8> {
  var device = Device(disk)
  device.read(page) catch :damaged(_) { List.filled(508, 0) }
}

fn forged(disk: SimulatedDisk, page: u32, at: Size, bytes: [u8]) -> SimulatedDisk {
  var body = body_of(disk, page), device = Device(disk)
  body[at..at + bytes.size].copy_from(bytes)
  device.write(page, body)
  device.sync()
  device.disk
}

// Where a node has its pointers.
fn pointer_offsets(body: [u8]) -> List<Size> {
  var offsets: List<Size> = if body[0] == 0 { [] } else { [6] }
  for index in 0..Int(body.load_le16(2)) {
    cell = Int(body.load_le16(12 + 6 * index))
    if body[cell + 3] >= 0x80 { offsets.push(cell + 4 + body.load_le16(cell)) }
  }

  offsets
}

type Job =
  | read_all
  | report
  | rewrite
  | add
  | empty_forward
  | empty_backward
  | clone
  | copy_entries
  | reclaim
  | merge

fn do_job(edit store: TestStore, job: Job, name: Str) {
  match job {
    :read_all => {
      for number in 0..40 by 3 { _ = store.get(name, asset(number + 1)) }
      _ = entries(edit store, name)
      if store.tables().has("a") { _ = differences(edit store, "a", name, asset(2)) }
    }
    :report => {
      report = store.report()
      listed = (report.tables + report.deleted).flat_map(holding => holding.own_pages)
      expect Set.of(listed).size == listed.size and report.shared_pages >= 0
    }
    :rewrite => for number in 0..14 { store.put(name, asset(number * 3 + 1), value_for(number)) }
    :add => for number in 0..40 { store.put(name, "{asset(number)}+", [2; 40]) }
    :empty_forward => for number in 0..40 { store.remove(name, asset(number)) }
    :empty_backward => for number in reverse 0..40 { store.remove(name, asset(number)) }
    :clone => store.clone(name, "copy of {name}")
    :copy_entries => for number in 0..14 {
      // Some of these keys have large values, and each is copied to a longer key and a shorter one.
      key = asset(number * 13 % 40 + 1)
      store.copy_entry(name, key, name, "{asset(number * 3)}{"+".repeat(40)}")
      store.copy_entry(name, key, "a", "{number}")
    }
    :merge => {
      if not store.tables().has("empty") { store.create("empty") }
      for other in ["a", "b"] {
        store.merge(name, other, "empty", :take_source)
        store.merge("empty", other, name, :take_source)
        store.merge(name, "empty", name, :take_source)
      }
    }
    :reclaim => {
      store.delete(name)
      expect store.reclaim(100_000)  // No forged page stops it.
    }
  }

  store.commit()
}

// Does some jobs in an order that the seed picks, and returns whether damage was reported.
fn is_noticed(take disk: SimulatedDisk, seed: Int) -> Bool {
  var rng = random.new(seed), has_damage = false
  var store = Store.open(disk, 8) catch OpenError { error: :damaged(_) | :not_a_store, .. } {
    return true
  }

  for _ in 0..6 {
    do_job(edit store, Job.all[rng.below(Job.all.size)], ["a", "b"][rng.below(2)]) catch e {
      expect e is :damaged(_) | :no_such_table(_) | :name_taken(_) | :disk_full
      has_damage = has_damage or e is :damaged(_)
      store = Store.open(store.close(), 8) catch OpenError { error: :damaged(_), .. } {
        return true
      }
    }
  }

  // A deletion reports damage by keeping a page back.
  has_damage or (store.report().damaged_pages catch :damaged(_) { 0 }) > 0
}

test "a genuine disk is never taken for a damaged one" {
  disk = genuine_disk()
  for seed in 0..100 { expect not is_noticed(disk, seed) }
}

test "a pointer that's forged to lead anywhere causes no panic" {
  set_time_limit(120s)
  disk = genuine_disk()
  pages = audit(disk).tree_pages
  var seed = 0, noticed = 0
  for page in pages {
    for at in pointer_offsets(body_of(disk, page)) {
      for target in List.filled_by(pages[pages.size - 1] + 12, number => u32(number))
          + [u32.max_value()] {
        seed += 1
        noticed += Int(is_noticed(forged(disk, page, at, target.le_bytes()), seed))
      }
    }
  }

  expect seed > 1500 and noticed > seed / 2
}

test "a forged byte of a tree's page causes no panic" {
  set_time_limit(120s)
  disk = genuine_disk()
  for page in audit(disk).tree_pages {
    body = body_of(disk, page)
    for at in 0..508 {
      // Most bytes of a key or a value are like their neighbors.
      if at >= 48 and (at + page) % 5 != 0 { continue }
      _ = is_noticed(forged(disk, page, at, [body[at] ^ [u8(1), 2, 0x80][(at + page) % 3]]), at)
    }
  }
}

// The header's first copy, which is the one that open goes by.
const header_page: u32 = 0

// Where a store with one directory of each kind has its records.
data Records {
  count_directory: u32,
  root_directory: u32,
  counts: u32,  // The block for the first 127 pages.
  root_blocks: List<u32>,
}

fn records_of(disk: SimulatedDisk) -> Records {
  header = body_of(disk, header_page)
  (count_directory, root_directory) = (header.load_le32(14), header.load_le32(20))
  counts = blocks_in(disk, count_directory)[0]
  Records { count_directory, root_directory, counts, root_blocks: blocks_in(disk, root_directory) }
}

fn blocks_in(disk: SimulatedDisk, directory: u32) -> List<u32> {
  body_of(disk, directory).load_le32s(block => block).filter(block => block != 0)
}

fn root_of_first_table(disk: SimulatedDisk) -> u32 {
  body_of(disk, records_of(disk).root_blocks[0]).load_le32(2)
}

fn with_count(disk: SimulatedDisk, page: u32, count: u32) -> SimulatedDisk {
  forged(disk, records_of(disk).counts, 4 * Int(page), count.le_bytes())
}

test "a forged byte of the header, the counts or the list of roots causes no panic" {
  set_time_limit(120s)
  disk = genuine_disk()
  Records { count_directory, root_directory, counts, root_blocks } = records_of(disk)
  pages = [header_page, count_directory, root_directory, counts].list() + root_blocks
  expect pages.size == 6 and blocks_in(disk, count_directory) == [counts]
  page = each(pages)
  body = body_of(disk, page)
  for at in 0..300 {
    if 40 <= at < 254 and body[at / 4 * 4] == 0 { continue }
    for byte in [0, 1, 2, 3, body[at] -% 1, body[at] +% 1, 0xff] {
      _ = is_noticed(forged(disk, page, at, [byte]), at + byte)
    }
  }
}

test "a damaged page that's worked out from a forged one causes no panic" (seed: u16) {
  set_time_limit(120s)
  genuine = genuine_disk()
  pages = record_pages(genuine)
  var rng = random.new(seed)
  for page in pages {
    _ = is_noticed(flipped(forged_at_random(genuine, pages, edit rng), [page]), seed)
  }
}

// Several forgeries can hide each other, as when a stray pointer is matched by a higher count.
test "several forged pointers and counts together cause no panic" (seed: u16) {
  set_time_limit(120s)
  genuine = genuine_disk()
  pages = audit(genuine).tree_pages
  var pointers =
    pages.flat_map(page => pointer_offsets(body_of(genuine, page)).map(at => (page, at)))

  // These are the roots of a, b and d, and the page that the deletion of c is in.
  [a_and_b, c_and_d] = records_of(genuine).root_blocks else never
  pointers.extend([(a_and_b, 2), (a_and_b, 256), (c_and_d, 256), (header_page, 26)])
  var rng = random.new(seed)
  for _ in 0..30 {
    var disk = copy genuine
    for _ in 0..2 + rng.below(3) {
      (page, at) = pointers[rng.below(pointers.size)]
      target = pages[rng.below(pages.size)]
      disk = forged(disk, page, at, target.le_bytes())
      if rng.below(3) > 0 { disk = with_count(disk, target, u32(1 + rng.below(3))) }
    }

    _ = is_noticed(disk, rng.below(1_000_000))
  }
}

// It may be empty, or have tables that are empty, filled, cloned or reclaimed.
fn drawn_disk(edit rng: random.Rng) -> SimulatedDisk {
  var store = small_store(200)
  for name in ["a", "b"][..rng.below(3)] {
    store.create(name)
    for _ in 0..rng.below(5) {
      do_job(edit store, Job.all[rng.below(Job.all.size)], name) catch e {
        expect e is :no_such_table(_) | :name_taken(_)
      }
    }
  }

  store.commit()
  store.close()
}

// Takes one of a page's numbers to an edge, or fills the page from another.
fn forged_at_random(disk: SimulatedDisk, pages: [u32], edit rng: random.Rng) -> SimulatedDisk {
  page = pages[rng.below(pages.size)]
  if rng.below(5) == 0 {
    return forged(disk, page, 0, body_of(disk, pages[rng.below(pages.size)]))
  }

  body = body_of(disk, page)
  places = List.filled_by(507, at => at).filter(at => body[at] != 0 and body[at + 1] == 0)
  at = if places.is_empty() or rng.below(4) == 0 {
    rng.below(40)
  } else {
    places[rng.below(places.size)]
  }

  forged(disk, page, at, [[0, 1, 2, body[at] -% 1, body[at] +% 1, 0xff][rng.below(6)]])
}

test "forgeries of any pages cause no panic, at any stage of a store's life" (seed: u16) {
  set_time_limit(120s)
  var rng = random.new(seed)
  genuine = drawn_disk(edit rng)
  pages = List.filled_by(200, page => u32(page)).filter(page => body_of(genuine, page) != [0; 508])
  for _ in 0..40 {
    var disk = copy genuine
    for _ in 0..1 + rng.below(4) { disk = forged_at_random(disk, pages, edit rng) }
    _ = is_noticed(disk, rng.below(1_000_000))
  }
}

test "a page whose count is 0, can't go higher or marks it as kept back can't be shared" {
  disk = genuine_disk()
  root = root_of_first_table(disk)
  count = each(0, u32.max_value() - 1, u32.max_value())
  var store = Store.open(with_count(disk, root, count))
  expect store.clone("a", "e") fails :damaged(root)
  expect store.tables() == ["a", "b"] and store.commit() succeeds
}

test "a table that has more entries than it says can't go below none" {
  disk = genuine_disk()
  var store = Store.open(forged(disk, records_of(disk).root_blocks[0], 6, [0]))
  expect store.remove("a", asset(0)) fails :damaged(_)
}

test "a header that leaves no room for a commit, or whose lists are too long, is refused" {
  disk = genuine_disk()
  last_page = (record_pages(disk) + audit(disk).tree_pages).max() else never
  expect Store.open(forged(disk, header_page, 8, (last_page + 1).le_bytes())) fails OpenError {
    error: :damaged(0),
    ..,
  }

  expect Store.open(forged(disk, header_page, 24, [32])) fails OpenError { error: :damaged(0), .. }
}

test "an empty store's header that leaves no room for its own two copies is refused" {
  disk = forged(small_store(200).close(), header_page, 8, u32(each(0, 1)).le_bytes())
  expect Store.open(disk) fails OpenError { error: :damaged(0), .. }
}

test "records that contradict each other are refused" {
  disk = genuine_disk()
  Records { count_directory, root_directory, counts, root_blocks } = records_of(disk)
  roots = root_blocks[0]
  (page, at, number, blamed) = each(
    (count_directory, 0, 0, count_directory),  // A directory has no blocks.
    (count_directory, 4, counts, counts),      // Two blocks have one page.
    (roots, 10, 65_537, roots),                // A table's size is beyond any disk.
    (roots, 254 + 14, u32('a'), roots),        // Two tables have one name.
  )

  expect Store.open(forged(disk, page, at, u32(number).le_bytes())) fails OpenError {
    error: :damaged(blamed),
    ..,
  }

  // A block is moved beyond the disk's last page, or leaves a gap in the list of roots.
  for (directory, block) in [(count_directory, counts), (root_directory, roots)] {
    moved = forged(forged(disk, directory, 0, [0; 8]), directory, 8, block.le_bytes())
    expect Store.open(moved) fails OpenError { error: :damaged(block), .. }
  }
}

test "a header with more pages than it could list the counts of is refused" {
  disk = Store.format(SimulatedDisk(580_644, 512)).close()
  var larger = Device(SimulatedDisk(600_000, 512))
  larger.write(0, body_of(forged(disk, header_page, 8, u32(600_000).le_bytes()), 0))
  expect Store.open(larger.disk) fails OpenError { error: :damaged(0), .. }
}

test "a block of counts that's far beyond all that the store has used is refused" {
  var store = small_store(580_644)
  store.create("t")
  store.commit()
  disk = store.close()
  Records { count_directory, counts, .. } = records_of(disk)
  moved = forged(forged(disk, count_directory, 0, [0; 4]), count_directory, 400, counts.le_bytes())
  expect Store.open(moved) fails OpenError { error: :damaged(0), .. }
}

// Returns a disk whose table has a root, a few leaves and one large value, and that root.
fn disk_with_value() -> (SimulatedDisk, u32) {
  var store = small_store(200)
  store.create("t")
  store.put("t", "", [1; 600])
  for number in 0..12 { store.put("t", asset(number), value_for(0)) }
  store.commit()
  disk = store.close()
  (disk, root_of_first_table(disk))
}

test "a large value can't go around in a circle" {
  (genuine, root) = disk_with_value()
  leaf = body_of(genuine, root).load_le32(6)
  at = pointer_offsets(body_of(genuine, leaf))[0]
  first = body_of(genuine, leaf).load_le32(at)
  disk = forged(genuine, first, 6, first.le_bytes())
  var store = Store.open(forged(disk, leaf, at + 4, u64(each(1 << 36, 1 << 62)).le_bytes()))
  expect store.get("t", "") fails :damaged(first)
}

test "removing or replacing a large value can't free a node in its place, or be committed halfway" {
  (genuine, root) = disk_with_value()
  leaf = body_of(genuine, root).load_le32(6)
  other_leaf = body_of(genuine, root).load_le32(pointer_offsets(body_of(genuine, root))[1])
  at = pointer_offsets(body_of(genuine, leaf))[0]
  var store = Store.open(forged(genuine, leaf, at, other_leaf.le_bytes()))
  if each(false, true) {
    expect store.put("t", "", "v") fails :damaged(other_leaf)
  } else {
    expect store.remove("t", "") fails :damaged(other_leaf)
  }

  expect store.commit() fails :must_reopen
}

test "a merge that gives up a large value can't free a node in its place, or be committed halfway" {
  (genuine, root) = disk_with_value()
  leaf = body_of(genuine, root).load_le32(6)
  at = pointer_offsets(body_of(genuine, leaf))[0]
  var store = Store.open(genuine)
  store.create("other")
  other_root = store.own_pages("other")[0]
  store.commit()

  // The forged pointer is the leaf's, or the link in the value's first page.
  (page, place) = each((leaf, at), (body_of(genuine, leaf).load_le32(at), 6))
  store = Store.open(forged(store.close(), page, place, other_root.le_bytes()))
  store.clone("t", "run")
  store.remove("run", "")
  expect store.merge("t", "run", "t") fails :damaged(named) and named == other_root
  expect store.commit() fails :must_reopen
}

test "a deleted table's page that leads to a free one is kept back, and no report says it'll be freed" {
  (genuine, root) = disk_with_value()
  var store = Store.open(forged(genuine, root, 6, u32(199).le_bytes()))
  store.delete("t")
  expect store.report() fails :damaged(199)
  expect store.reclaim(2) and store.report().damaged_pages == 1
}

test "a leaf isn't merged with itself" {
  var store = small_store(200)
  store.create("t")
  for number in 0..8 { store.put("t", asset(number), value_for(0)) }
  store.commit()
  genuine = store.close()
  root = root_of_first_table(genuine)

  // The root's second child is a free page, which is where the first one will be copied to.
  store = Store.open(genuine)
  store.put("t", asset(0), "")
  shadow = store.own_pages("t").max() else never
  store =
    Store.open(forged(genuine, root, pointer_offsets(body_of(genuine, root))[1], shadow.le_bytes()))
  expect store.remove("t", asset(0))
  expect store.remove("t", asset(1)) fails :damaged(_)
}

test "a scan ends, even if each branch leads to the next by all of its pointers" {
  var store = small_store()
  store.create("t")
  for number in 0..1000 { store.put("t", asset(number), "") }
  store.commit()
  pages = store.own_pages("t")
  var disk = store.close()
  root = root_of_first_table(disk)
  branches = pages.filter(page => page != root and body_of(disk, page)[0] == 1)
  leaf = pages.first_where(page => body_of(disk, page)[0] == 0) else never
  chain = [root].list() + branches[..25] + [leaf]
  for level in 0..26 {
    for at in pointer_offsets(body_of(disk, chain[level])) {
      disk = forged(disk, chain[level], at, chain[level + 1].le_bytes())
    }
  }

  store = Store.open(disk)
  expect entries(edit store, "t") fails :damaged(leaf)
}

test "a report doesn't list a table's pages again for each clone, if their root's count is too low" {
  (genuine, root) = disk_with_value()
  var store = Store.open(genuine)
  for run in 0..20 { store.clone("t", "{run}") }
  store.commit()
  disk = store.close()
  store = Store.open(with_count(disk, root, 1))
  expect store.report() fails :damaged(root)
}

test "a scan doesn't read a large value again for each cell that leads to it" {
  var store = small_store(200)
  store.create("t")
  for number in 0..10 { store.put("t", "{number}", [1; 5000]) }
  store.commit()
  var disk = store.close()
  leaf = root_of_first_table(disk)
  offsets = pointer_offsets(body_of(disk, leaf))
  first = body_of(disk, leaf).load_le32(offsets[0])
  for at in offsets { disk = forged(disk, leaf, at, first.le_bytes()) }
  store = Store.open(disk)
  expect entries(edit store, "t") fails :damaged(first)
}

test "a scan reads a shared value no more often than it has references, and never in a circle" {
  var store = small_store(200)
  store.create("t")
  store.put("t", "a", [1; 1000])
  for key in ["b", "c"] { store.copy_entry("t", "a", "t", key) }
  store.commit()
  var disk = store.close()
  leaf = root_of_first_table(disk)
  offsets = pointer_offsets(body_of(disk, leaf))
  first = body_of(disk, leaf).load_le32(offsets[0])
  if each(false, true) {
    disk = with_count(disk, first, 2)
  } else {
    // The value's last page leads to its first, and only the second entry is long enough to follow.
    last = body_of(disk, body_of(disk, first).load_le32(6)).load_le32(6)
    disk = forged(disk, last, 6, first.le_bytes())
    disk = forged(disk, leaf, offsets[1] + 4, u64(1 << 36).le_bytes())
  }

  store = Store.open(disk)
  expect entries(edit store, "t") fails :damaged(named) and named == first
}

test "a large value whose count is 0 or can't go higher isn't copied, and the store goes on" {
  (genuine, root) = disk_with_value()
  leaf = body_of(genuine, root).load_le32(6)
  first = body_of(genuine, leaf).load_le32(pointer_offsets(body_of(genuine, leaf))[0])
  count = each(0, u32.max_value() - 1)
  var store = Store.open(with_count(genuine, first, count))
  expect store.copy_entry("t", "", "t", "twin") fails :damaged(named) and named == first
  expect store.size("t") == 13 and store.commit() succeeds
}

test "a scan or a diff is refused if any pointer in its table is a copy of another" {
  var store = small_store(200)
  store.create("t")
  for number in 0..40 { store.put("t", asset(number), value_for(number)) }
  store.commit()
  pages = store.own_pages("t")
  genuine = store.close()
  pointers = pages
    .flat_map(page => pointer_offsets(body_of(genuine, page)).map(at => (page, at)))
    .map(((page, at)) => (page, at, body_of(genuine, page).load_le32(at)))
    .filter(((_, _, target)) => target != 0)
  expect pointers.size == pages.size - 1

  for (page, at, own_target) in pointers {
    for (_, _, target) in pointers {
      if target == own_target { continue }
      store = Store.open(forged(genuine, page, at, target.le_bytes()))
      expect entries(edit store, "t") fails :damaged(_)
      store.create("empty")
      expect differences(edit store, "t", "empty") fails :damaged(_)
      expect differences(edit store, "empty", "t") fails :damaged(_)
    }
  }
}

test "a merge doesn't compare a large value again for each cell that leads to it" {
  var store = small_store(200)
  for name in ["t", "twin"] {
    store.create(name)
    for number in 0..10 { store.put(name, "{number}", [1; 1000]) }
  }

  store.create("empty")
  store.commit()
  var disk = store.close()
  leaf = root_of_first_table(disk)
  offsets = pointer_offsets(body_of(disk, leaf))
  first = body_of(disk, leaf).load_le32(offsets[0])
  for at in offsets { disk = forged(disk, leaf, at, first.le_bytes()) }
  store = Store.open(disk)
  (base, source, target) =
    each(("t", "twin", "empty"), ("empty", "twin", "t"), ("twin", "empty", "t"))
  expect store.merge(base, source, target) fails :damaged(first)
}

test "a merge that a forged pointer stops in the middle of a copy puts the counts back" {
  (genuine, root) = disk_with_value()
  at = pointer_offsets(body_of(genuine, root)).last() else never
  var store = Store.open(forged(genuine, root, at, u32(199).le_bytes()))
  for name in ["base", "run"] { store.create(name) }
  store.put("run", "a", "1")
  store.commit()
  counts = body_of(store.disk(), records_of(store.disk()).counts)
  expect store.merge("base", "run", "t") fails :damaged(199)
  store.commit()
  expect body_of(store.disk(), records_of(store.disk()).counts) == counts
}
