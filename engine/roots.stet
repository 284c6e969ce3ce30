// The list of roots: each table's name and tree. A deleted table stays on it until all its pages
// have been released. It's saved in blocks of fixed-size slots:
//
//   status u8 (0 if the slot is vacant), name's size u8, root u32, entry count u64, name

import bitset { BitSet }
import ../disk { PageDisk }
import ./errors { Error }
import ./pool { Pool }
import ./release { Release }
import ./space { Page }
import ./tree { Tree }

pub const max_name_size = 240

// No disk has room for this many entries.
const max_table_size = 1 << 48

const name_at = 14
const slot_size = name_at + max_name_size

pub type Slot = Size

// A deleted table holds its root while it's waiting. Then the list's one Release takes that
// reference over, and the table's tree means nothing.
pub table Status | code: u8 {
  live           | 1
  waiting        | 2
  releasing      | 3
}

pub data Root { name: Text, tree: Tree, status: Status }

pub type Roots {
  slots_per_block: Size,
  slots: List<Root?> = [],
  vacant: List<Slot> = [],
  by_name: Map<Text, Slot> = Map(),  // The live ones.
  deleted: Deque<Slot> = Deque(),    // Only the first can be releasing.
  pub readonly release: Release,     // How far that one has got.
  pub readonly changed_blocks: BitSet = BitSet.new(),
}
  claim every slot in @vacant { slot < @slots.size }

pub fn Roots.new(body_size: Size, take saved: Release) -> Roots {
  Roots { slots_per_block: body_size / slot_size, release: saved }
}

pub fn Roots.find(self, name: Str) -> Slot? { try @by_name.get(name) }

pub fn Roots.names(self) -> List<Text> { @by_name.keys().sorted() }

fn Roots.root(self, slot: Slot) -> edit Root { @slots[slot] else panic("the slot is vacant") }

pub fn Roots.tree(self, slot: Slot) -> Tree { @root(slot).tree }

pub fn Roots.deleted_roots(self) -> List<Root> { @deleted.map(slot => @root(slot)) }

pub fn Roots.has_deleted(self) -> Bool { not @deleted.is_empty() }

// The number of blocks that the list would fill with this many more tables.
pub fn Roots.block_count(self, new_tables: Size) -> Int {
  (@slots.size + max(new_tables - @vacant.size, 0)).ceil_div(@slots_per_block)
}

pub fn Roots.set_tree(edit self, slot: Slot, tree: Tree) {
  @root(slot).tree = tree
  @mark_changed(slot)
}

pub fn Roots.add(edit self, name: Str, tree: Tree) {
  require name.size <= max_name_size, @find(name) is none
  claim @block_count(0) == (old self).block_count(1)

  slot = @vacant.pop() else @slots.size
  @slots.grow_to(slot + 1, none)
  @slots[slot] = Root { name, tree, status: :live }
  @by_name[name] = slot
  @mark_changed(slot)
}

pub fn Roots.delete(edit self, slot: Slot) {
  _ = @by_name.swap_remove(@root(slot).name)
  @root(slot).status = :waiting
  @deleted.push_back(slot)
  @mark_changed(slot)
}

// Takes one step toward freeing the first deleted table's pages. If it fails, nothing has changed.
pub fn Roots.release_step<D: PageDisk>(edit self, edit pool: Pool<D>) fails Error {
  require @has_deleted()

  slot = @deleted[0]
  if @root(slot).status is :waiting {
    // A forged slot may name a page that has no references, and then there's none to give up.
    @release.add(edit pool, @tree(slot).root) catch :damaged(_) {}
    @root(slot).status = :releasing
    @mark_changed(slot)
  } else {
    @release.step(edit pool)
  }

  if @release.is_done() {
    _ = @deleted.pop_front()
    @slots[slot] = none
    @vacant.push(slot)
    @mark_changed(slot)
  }
}

fn Roots.mark_changed(edit self, slot: Slot) { @changed_blocks.add(slot / @slots_per_block) }

pub fn Roots.finish_commit(edit self) { @changed_blocks.clear() }

// The body has to be blank.
pub fn Roots.write_block(self, block: Size, edit body: [u8]) {
  for index, contents in @slots.chunk_up_to(block, @slots_per_block) {
    if contents is some(root) { encode(root, edit body.chunk(index, slot_size)) }
  }
}

// Adds the next block's slots.
pub fn Roots.read_block(edit self, block: Size, page: Page, body: [u8]) fails Error {
  if block * @slots_per_block != @slots.size { fail Error.damaged(page) }
  for index in 0..@slots_per_block {
    bytes = body.chunk(index, slot_size)
    slot = @slots.size
    if bytes[0] == 0 {
      @vacant.push(slot)
      @slots.push(none)
      continue
    }

    root = decode(bytes) else fail Error.damaged(page)
    match root.status {
      :live => if @by_name.put(root.name, slot) is not none { fail Error.damaged(page) }
      :waiting => @deleted.push_back(slot)
      :releasing => @deleted.push_front(slot)
    }

    @slots.push(root)
  }
}

// Whether one table is being released if there's a release under way, and otherwise none.
pub fn Roots.agrees_with_release(self) -> Bool {
  @deleted.count(slot => @root(slot).status is :releasing) == Int(not @release.is_done())
}

fn encode(root: Root, edit bytes: [u8]) {
  require bytes.size == slot_size
  claim bytes[0] != 0
  claim if root.tree.size <= max_table_size { decode(bytes) == root }

  bytes[0] = root.status.code
  bytes[1] = u8(root.name.size)
  bytes.store_le32(2, root.tree.root)
  bytes.store_le64(6, u64(root.tree.size))
  bytes[name_at..name_at + root.name.size].copy_from(root.name)
}

fn decode(bytes: [u8]) -> Root? {
  require bytes.size == slot_size
  claim never panics

  status = try Status.all.first_where(each => each.code == bytes[0])
  name = try (try bytes.slice(name_at, name_at + Int(bytes[1]))).utf8()
  size = try Size.of(bytes.load_le64(6))
  if size > max_table_size { return none }
  Root { name, tree: Tree { root: bytes.load_le32(2), size }, status }
}

// The terms of claims about the list.

// The same tables are live or deleted, and only this one may have another tree.
pub spec fn Roots.differs_only_in(self, before: Roots, name: Str) -> Bool {
  identical(@by_name, before.by_name)
    and identical(@deleted, before.deleted)
    and identical(@release, before.release)
    and @slots.size == before.slots.size
    and every slot in 0..@slots.size {
      before.find(name) == slot or @slots[slot] == before.slots[slot]
    }
}
