// A B+ tree that's changed by shadowing: the path to a key is made private from the root down, and
// only then changed. Leaves aren't linked to their neighbors, as a copy would spread along the
// links.

import ../disk { PageDisk }
import ./errors { Error }
import ./node { Kind, Node }
import ./pool { Pool }
import ./space { Page }
import ./values
import ./visits { Visits }

// Each branch that's off a tree's right edge has at least three children, and a disk has fewer than
// 2^32 pages. So only a forged tree comes near this.
pub const max_height = 30

pub data Tree { root: Page, size: Size }

// The index is of a child in a branch, and of a cell in a leaf.
type Step { page: Page, index: u16 }

// The child that this one is paired with if it becomes sparse.
fn Step.neighbor_index(self) -> Size {
  if @index == 0 { 1 } else { @index - 1 }
}

// The first of that pair, and the cell between them.
fn Step.left_index(self) -> Size { min(@index, @neighbor_index()) }

// The way from a tree's root to a key, or to where it would go. It's good until the tree changes.
pub type Path {
  steps: [Step; max_height],
  pub readonly height: Size,
  pub readonly is_found: Bool,
  is_past_last_key: Bool,
}

pub fn Tree.new<D: PageDisk>(edit pool: Pool<D>) -> Tree fails Error {
  Tree { root: pool.allocate(), size: 0 }
}

pub fn Tree.clone<D: PageDisk>(self, edit pool: Pool<D>) -> Tree fails Error {
  pool.add_reference(@root)
  self
}

pub fn Tree.find<D: PageDisk>(self, edit pool: Pool<D>, key: [u8]) -> Path fails Error {
  claim if fails { fails :damaged(_) | :disk_failed(_) }

  var steps = [Step { page: 0, index: 0 }; max_height], page = @root, is_past_last_key = true
  for depth in 0..max_height {
    (position, child) = pool.read(page, found => {
      if found.kind() is :overflow { fail Error.damaged(page) }
      position = found.search(key)
      is_past_last_key = is_past_last_key and position.index == found.count()
      (
        position,
        if found.kind() is :leaf { none } else { some(found.child(position.child_index())) },
      )
    })

    next = child else {
      steps[depth] = Step { page, index: u16(position.index) }
      return Path { steps, height: depth + 1, is_found: position.is_found, is_past_last_key }
    }

    steps[depth] = Step { page, index: u16(position.child_index()) }
    page = next
  }

  fail Error.damaged(page)
}

// The most pages that changing one cell can allocate. Each level needs a copy, and then either a
// split or a copy of a neighbor, and there may be a new root.
pub fn Path.max_new_pages(self) -> Int { 2 * @height + 1 }

// The same, for the tallest tree that a disk could hold.
pub fn max_new_pages_on_disk(page_count: u32) -> Int { 2 * Int(page_count.bit_width()) + 1 }

pub fn Path.value<D: PageDisk>(self, edit pool: Pool<D>) -> List<u8>? fails Error {
  if not @is_found { return none }
  leaf = @steps[@height - 1]
  stored = pool.read(leaf.page, found => values.stored_in(found.cell(leaf.index)))
  var seen = Visits()
  stored.load(edit pool, edit seen)
}

pub fn Path.cell<D: PageDisk>(self, edit pool: Pool<D>) -> List<u8>? fails Error {
  if not @is_found { return none }
  leaf = @steps[@height - 1]
  pool.read(leaf.page, found => copy found.cell(leaf.index))
}

// Pins the nodes that a put at this path needs, and no others.
pub fn Path.pin<D: PageDisk>(self, edit pool: Pool<D>) fails Error {
  claim if fails { fails :damaged(_) | :disk_failed(_) }
  claim identical(pool.space, old pool.space)

  // An earlier change that found damage before it began has left its pins behind.
  pool.unpin_all()
  for step in @steps[..@height] { pool.pin(step.page) }
}

// The same for a removal, which also needs a neighbor of each node that it leaves sparse.
pub fn Path.pin_for_removal<D: PageDisk>(self, edit pool: Pool<D>) fails Error {
  require @is_found
  claim identical(pool.space, old pool.space)

  @pin(edit pool)
  var lost_cell = Size(@steps[@height - 1].index)
  for depth in reverse 1..@height {
    size = pool.read(@steps[depth].page, found => found.used_size() - found.size_of_cell(lost_cell))
    if not is_sparse(size, pool.device.body_size) { return }

    parent = @steps[depth - 1]
    neighbor = child_of(edit pool, parent.page, parent.neighbor_index())
    pool.pin(neighbor)
    neighbor_size = pool.read(neighbor, found => found.used_size())
    if not @can_join(edit pool, depth, size + neighbor_size) { return }
    lost_cell = parent.left_index()
  }
}

// A removal has the next two rules. It asks them once to pin its pages, and again as it changes
// them, so it mustn't decide anything by other means.

// Whether a node that holds this much has to join a neighbor, or take some of its cells.
fn is_sparse(used_size: Int, body_size: Size) -> Bool { used_size < node.capacity(body_size) / 4 }

// Whether the node at this depth and its neighbor, which hold this much in all, fit in one page.
// Two branches would also take in their parent's cell between them.
fn Path.can_join<D: PageDisk>(self, edit pool: Pool<D>, depth: Size, used_size: Int) -> Bool
    fails Error {
  var joined_size = used_size
  if depth < @height - 1 {
    parent = @steps[depth - 1]
    joined_size += pool.read(parent.page, found => found.size_of_cell(parent.left_index()))
  }

  joined_size <= node.capacity(pool.device.body_size)
}

// Sets the value of the key that the path was found for.
pub fn Tree.put<D: PageDisk>(edit self, edit pool: Pool<D>, edit path: Path, key: [u8], value: [u8])
    fails Error {
  require key.size <= values.max_key_size(pool.device.body_size)
  claim if fails { fails :damaged(_) | :disk_failed(_) }

  cell = values.store(edit pool, key, value)
  @put_cell(edit pool, edit path, cell)
}

// The same, given a leaf's cell. If that points to a large value, the tree takes over a reference.
pub fn Tree.put_cell<D: PageDisk>(
  edit self,
  edit pool: Pool<D>,
  edit path: Path,
  take cell: List<u8>,
) fails Error {
  claim if fails { fails :damaged(_) | :disk_failed(_) }

  @shadow(edit pool, edit path)
  leaf = path.steps[path.height - 1]
  if path.is_found { remove_entry(edit pool, leaf) } else { @size += 1 }
  @insert(edit pool, path, path.height - 1, leaf.index, cell)
}

// Removes the key that the path was found for.
pub fn Tree.remove<D: PageDisk>(edit self, edit pool: Pool<D>, edit path: Path) fails Error {
  require path.is_found

  if @size == 0 { fail Error.damaged(@root) }
  @shadow(edit pool, edit path)
  leaf = path.steps[path.height - 1]
  remove_entry(edit pool, leaf)
  @size -= 1
  for depth in reverse 1..path.height {
    size = pool.read(path.steps[depth].page, found => found.used_size())
    if not is_sparse(size, pool.device.body_size) { return }
    if not @rebalance(edit pool, path, depth) { return }
  }

  if pool.read(@root, only_child) is some(child) { pool.free(replace(edit @root, child)) }
}

fn only_child(found: Node) -> Page? {
  if found.kind() is :branch and found.count() == 0 { found.link() } else { none }
}

// Calls visit with each entry from the path's place on, in order, until it returns false.
pub fn Path.scan<D: PageDisk, E>(
  edit self,
  edit pool: Pool<D>,
  visit: fn([u8], [u8]) -> Bool fails E,
) fails Error | E {
  var seen = Visits()
  loop {
    leaf = @steps[@height - 1]
    seen.add(leaf.page)

    // Reading a large value could push the leaf out of the cache.
    snapshot = pool.snapshot(leaf.page)
    if snapshot.node().kind() is not :leaf { fail Error.damaged(leaf.page) }
    for index in leaf.index..snapshot.node().count() {
      cell = snapshot.node().cell(index)
      wants_more = if node.pointer_of(cell) is none {
        visit(node.key_of(cell), node.payload_of(cell))
      } else {
        visit(node.key_of(cell), values.stored_in(cell).load(edit pool, edit seen))
      }

      if not wants_more { return }
    }

    if not @advance(edit pool) { return }
  }
}

// Moves to the start of the next leaf, and returns false if there is none.
fn Path.advance<D: PageDisk>(edit self, edit pool: Pool<D>) -> Bool fails Error {
  for turn in reverse 0..@height - 1 {
    if @steps[turn].index == pool.read(@steps[turn].page, found => found.count()) { continue }
    @steps[turn].index += 1
    for depth in turn + 1..@height {
      parent = @steps[depth - 1]
      @steps[depth] = Step { page: child_of(edit pool, parent.page, parent.index), index: 0 }
    }

    return true
  }

  false
}

fn child_of<D: PageDisk>(edit pool: Pool<D>, parent: Page, index: Size) -> Page fails Error {
  pool.read(parent, found => {
    if found.kind() is not :branch or index > found.count() { fail Error.damaged(parent) }
    found.child(index)
  })
}

// Makes each page on the path private.
fn Tree.shadow<D: PageDisk>(edit self, edit pool: Pool<D>, edit path: Path) fails Error {
  claim if fails { fails :damaged(_) | :disk_failed(_) }

  @root = pool.make_private(@root)
  path.steps[0].page = @root
  for depth in 1..path.height {
    parent = path.steps[depth - 1]
    path.steps[depth].page = shadow_child(edit pool, parent.page, parent.index)
  }
}

fn shadow_child<D: PageDisk>(edit pool: Pool<D>, parent: Page, index: Size) -> Page fails Error {
  child = child_of(edit pool, parent, index)
  shadow = pool.make_private(child)
  if shadow != child { node.set_child(edit pool.change(parent), index, shadow) }
  shadow
}

// The leaf has to be private, so that the reference to a large value is its own to give up.
fn remove_entry<D: PageDisk>(edit pool: Pool<D>, leaf: Step) fails Error {
  edit body = pool.change(leaf.page)
  chain = node.pointer_of(Node(body).cell(leaf.index))
  node.remove(edit body, leaf.index)
  if chain is some(first) { values.release(edit pool, first) }
}

// Adds a cell to a node on a private path, and splits nodes from there up as far as it has to.
fn Tree.insert<D: PageDisk>(
  edit self,
  edit pool: Pool<D>,
  path: Path,
  first_depth: Size,
  first_index: Size,
  take first_cell: List<u8>,
) fails Error {
  claim if fails { fails :damaged(_) | :disk_failed(_) }

  var cell = first_cell
  for depth in reverse 0..first_depth + 1 {
    page = path.steps[depth].page
    index = if depth == first_depth { first_index } else { path.steps[depth].index }
    edit body = pool.change(page)
    if Node(body).has_room(cell) { return node.insert(edit body, index, cell) }

    snapshot = Node(body).snapshot()
    full = snapshot.node()
    var cells = full.cells()
    cells.insert(index, cell)

    // Keys that arrive in order would leave each node half empty, if it were cut in the middle.
    cut = if path.is_past_last_key { cells.size - 2 } else { middle(cells) }
    right = pool.allocate()
    separator = divide(edit pool, full.kind(), full.link(), cells, cut, page, right)
    cell = separator
  }

  new_root = pool.allocate()
  node.build(edit pool.change(new_root), :branch, @root, [cell[..]])
  @root = new_root
}

// Joins a node on a private path with a neighbor and returns true, or, if that would be too much
// for one page, shares out their cells evenly.
fn Tree.rebalance<D: PageDisk>(edit self, edit pool: Pool<D>, path: Path, depth: Size) -> Bool
    fails Error {
  above = path.steps[depth - 1]
  (parent, left_index) = (above.page, above.left_index())
  page = path.steps[depth].page
  neighbor = shadow_child(edit pool, parent, above.neighbor_index())
  (left, right) = if above.index == 0 { (page, neighbor) } else { (neighbor, page) }
  snapshots = (pool.snapshot(left), pool.snapshot(right))
  (left_node, right_node) = (snapshots.0.node(), snapshots.1.node())
  kind = left_node.kind()
  if right_node.kind() != kind or path.steps[..depth + 1].any(step => step.page == neighbor) {
    fail Error.damaged(parent)
  }

  // Between two branches, the parent's key comes down to stand for the right one's first child.
  bridge = pool.read(
    parent,
    found => node.branch_cell(node.key_of(found.cell(left_index)), right_node.link()),
  )
  var cells = left_node.cells()
  if kind is :branch { cells.push(bridge) }
  cells.append(right_node.cells())

  can_join = path.can_join(edit pool, depth, left_node.used_size() + right_node.used_size())
  node.remove(edit pool.change(parent), left_index)
  if can_join {
    node.build(edit pool.change(left), kind, left_node.link(), cells)
    pool.free(right)
    return true
  }

  // The new key may be longer than the old one, so even a removal can split the parent.
  separator = divide(edit pool, kind, left_node.link(), cells, middle(cells), left, right)
  @insert(edit pool, path, depth - 1, left_index, separator)
  false
}

// Returns the most cells, from the first on, that take up no more than half of the total.
fn middle(cells: [[u8]]) -> Size {
  var room = node.size_of(cells) / 2
  for index in 0..cells.size {
    room -= node.size_of(cells[index..index + 1])
    if room < 0 { return index }
  }

  panic("the cells are more than half of themselves")
}

// Fills two private pages with the cells before the cut and the rest, and returns the cell that
// their parent needs for the right one.
fn divide<D: PageDisk>(
  edit pool: Pool<D>,
  kind: Kind,
  first_child: Page,
  cells: [[u8]],
  cut: Size,
  left: Page,
  right: Page,
) -> List<u8> fails Error {
  require 1 <= cut <= cells.size - 2
  claim if fails { fails :damaged(_) | :disk_failed(_) }

  node.build(edit pool.change(left), kind, first_child, cells[..cut])
  key = node.key_of(cells[cut])
  if kind is :branch {
    child = node.pointer_of(cells[cut]) else panic("a branch's cell has a child")
    node.build(edit pool.change(right), kind, child, cells[cut + 1..])
    return node.branch_cell(key, right)
  }

  // The parent needs just enough of the key to tell the two leaves apart.
  node.build(edit pool.change(right), kind, 0, cells[cut..])
  shared = key.common_prefix(node.key_of(cells[cut - 1])).size
  node.branch_cell(key.slice(0, shared + 1) else fail Error.damaged(left), right)
}
