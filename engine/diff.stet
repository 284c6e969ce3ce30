// Walks two trees side by side in key order, and skips the pages that they share.
//
// A split or a merge moves a boundary only between pages that it has made private. So a shared page
// stands for the same range of keys in both trees, even if they differ in height, and the two sides
// come to it together. That only saves reads: the answers would be right without it.

import ../disk { PageDisk }
import ./errors { Error }
import ./node { Snapshot }
import ./pool { Pool }
import ./space { Page }
import ./tree { Tree }
import ./values
import ./visits { Visits }

pub type Difference =
  | added(List<u8>)              // With the new value.
  | removed(List<u8>)            // With the old value.
  | changed(List<u8>, List<u8>)  // With the old value, and then the new one.

// A key whose cells aren't the same in the two trees. Its values may still be equal, if they're
// large and were stored separately.
pub data Mismatch { key: List<u8>, old_cell: List<u8>?, new_cell: List<u8>? }

// Calls visit with each key from `first` on where two trees differ, until it returns false.
pub fn list<D: PageDisk, E>(
  edit pool: Pool<D>,
  old_tree: Tree,
  new_tree: Tree,
  first: [u8],
  visit: fn([u8], Difference) -> Bool fails E,
) fails Error | E {
  var walk = Walk(old_tree, new_tree, first), old_seen = Visits(), new_seen = Visits()
  while walk.next(edit pool) is some(found) {
    old_value = value_of(edit pool, edit old_seen, found.old_cell)
    new_value = value_of(edit pool, edit new_seen, found.new_cell)
    difference: Difference = match (old_value, new_value) {
      (none, some(value)) => :added(value)
      (some(value), none) => :removed(value)
      (some(before), some(after)) if before != after => :changed(before, after)
      else => continue
    }

    if not visit(found.key, difference) { return }
  }
}

fn value_of<D: PageDisk>(edit pool: Pool<D>, edit seen: Visits, cell: [u8]?) -> List<u8>?
    fails Error {
  values.stored_in(try cell).load(edit pool, edit seen)
}

// It's good until either tree changes.
pub type Walk { old_side: Side, new_side: Side, first: List<u8> }

pub fn Walk.new(old_tree: Tree, new_tree: Tree, first: [u8]) -> Walk {
  Walk { old_side: Side(old_tree), new_side: Side(new_tree), first }
}

pub fn Walk.next<D: PageDisk>(edit self, edit pool: Pool<D>) -> Mismatch? fails Error {
  while not (@old_side.is_done() and @new_side.is_done()) {
    if is_same_ahead(@old_side, @new_side) {
      @old_side.skip()
      @new_side.skip()
    } else if @old_side.cell() is some(cell) and @new_side.is_at(node.key_of(cell)) {
      key = copy node.key_of(cell)
      return Mismatch { key, old_cell: @old_side.take_cell(), new_cell: @new_side.take_cell() }
    } else {
      is_old = @old_side.goes_before(@new_side)
      edit side = if is_old { @old_side } else { @new_side }
      if side.take_cell() is some(cell) {
        key = copy node.key_of(cell)
        if is_old { return Mismatch { key, old_cell: cell, new_cell: none } }
        return Mismatch { key, old_cell: none, new_cell: cell }
      }

      side.enter(edit pool, @first)
    }
  }

  none
}

// What's left of one tree: the rest of a leaf, and then some pages that haven't been read.
type Side {
  leaf: Snapshot? = none,  // It's none once its cells have been passed.
  index: Size = 0,
  unread: List<Subtree>,  // The next is last. Each one's keys end where the following one's start.
  seen: Visits,
  leaf_depth: Size? = none,  // All of a tree's leaves have the same, unless a pointer was forged.
}

type Subtree { page: Page, depth: Size, start: List<u8> }

fn Side.new(whole: Tree) -> Side {
  Side { unread: [Subtree { page: whole.root, depth: 0, start: [] }], seen: Visits() }
}

fn Side.is_done(self) -> Bool { @leaf is none and @unread.is_empty() }

fn Side.cell(self) -> [u8]? { (try @leaf).node().cell(@index) }

fn Side.is_at(self, key: [u8]) -> Bool { @cell() is some(cell) and node.key_of(cell) == key }

// The lowest key that may be left.
fn Side.start(self) -> [u8]? {
  if @cell() is some(cell) { node.key_of(cell) } else { (try @unread.last()).start }
}

// Whether both sides have the same cell next, or the same page.
fn is_same_ahead(a: Side, b: Side) -> Bool {
  if a.leaf is not none or b.leaf is not none { return a.cell() == b.cell() }
  a.unread.last()?.page == b.unread.last()?.page
}

// Whether this side has to move before the other can. If they start at the same key, a page goes
// before a cell, and a wider page before a narrower one, since it may hold the other.
fn Side.goes_before(self, other: Side) -> Bool {
  start = @start() else return false
  other_start = other.start() else return true
  if start != other_start { return start.less(other_start) }
  if @leaf is not none or other.leaf is not none { return @leaf is none }

  end = @unread.get(@unread.size - 2) else return true
  other_end = other.unread.get(other.unread.size - 2) else return false
  other_end.start.less(end.start)
}

// Passes the next cell, or else the next page and all that's below it.
fn Side.skip(edit self) {
  if @leaf is some(snapshot) {
    @index += 1
    if @index == snapshot.node().count() { @leaf = none }
  } else {
    _ = @unread.pop()
  }
}

fn Side.take_cell(edit self) -> List<u8>? {
  cell = copy try @cell()
  @skip()
  cell
}

// Reads the next page, and leaves out whatever in it is wholly below `first`.
fn Side.enter<D: PageDisk>(edit self, edit pool: Pool<D>, first: [u8]) fails Error {
  Subtree { page, depth, start } = @unread.pop() else panic("the side has a page left")
  @seen.add(page)
  snapshot = pool.snapshot(page)
  found = snapshot.node()
  match found.kind() {
    :overflow => fail Error.damaged(page)
    :branch => for index in reverse found.search(first).child_index()..found.count() + 1 {
      child_start = if index == 0 { start[..] } else { node.key_of(found.cell(index - 1)) }
      @unread.push(Subtree { page: found.child(index), depth: depth + 1, start: child_start })
    }
    :leaf => {
      if @leaf_depth is some(expected) and depth != expected { fail Error.damaged(page) }
      @leaf_depth = depth
      @index = found.search(first).index
      if @index < found.count() { @leaf = snapshot }
    }
  }
}
