// The list of roots: each table's name and tree. It's saved in blocks of fixed-size slots:
//
//   is used u8, name's size u8, root u32, entry count u64, name

import bitset { BitSet }
import ./errors { Error }
import ./space { Page }
import ./tree { Tree }

pub const max_name_size = 240

const name_at = 14
const slot_size = name_at + max_name_size

pub type Slot = Size

pub data Root { name: Text, tree: Tree }

pub type Roots {
  slots_per_block: Size,
  slots: List<Root> = [],
  by_name: Map<Text, Slot> = Map(),
  pub readonly changed_blocks: BitSet = BitSet.new(),
}

pub fn Roots.new(body_size: Size) -> Roots { Roots { slots_per_block: body_size / slot_size } }

pub fn Roots.find(self, name: Str) -> Slot? { try @by_name.get(name) }

pub fn Roots.names(self) -> List<Text> { @by_name.keys().sorted() }

pub fn Roots.tree(self, slot: Slot) -> Tree { @slots[slot].tree }

// The number of blocks that the list would fill with this many more tables.
pub fn Roots.block_count(self, new_tables: Size) -> Int {
  (@slots.size + new_tables).ceil_div(@slots_per_block)
}

pub fn Roots.set_tree(edit self, slot: Slot, tree: Tree) {
  @slots[slot].tree = tree
  @changed_blocks.add(slot / @slots_per_block)
}

pub fn Roots.add(edit self, name: Str, tree: Tree) {
  require name.size <= max_name_size, @find(name) is none

  slot = @slots.size
  @by_name[name] = slot
  @slots.push(Root { name, tree })
  @changed_blocks.add(slot / @slots_per_block)
}

pub fn Roots.finish_commit(edit self) { @changed_blocks.clear() }

// The body has to be blank.
pub fn Roots.write_block(self, block: Size, edit body: [u8]) {
  for index, root in @slots.chunk_up_to(block, @slots_per_block) {
    edit bytes = body.chunk(index, slot_size)
    bytes[0] = 1
    bytes[1] = u8(root.name.size)
    bytes.store_le32(2, root.tree.root)
    bytes.store_le64(6, u64(root.tree.size))
    bytes[name_at..name_at + root.name.size].copy_from(root.name)
  }
}

// Adds the next block's slots.
pub fn Roots.read_block(edit self, page: Page, body: [u8]) fails Error {
  for index in 0..@slots_per_block {
    bytes = body.chunk(index, slot_size)
    if bytes[0] == 0 { continue }
    root = decode(bytes) else fail Error.damaged(page)
    @by_name[root.name] = @slots.size
    @slots.push(root)
  }
}

fn decode(bytes: [u8]) -> Root? {
  name = try (try bytes.slice(name_at, name_at + Int(bytes[1]))).utf8()
  Root { name, tree: Tree { root: bytes.load_le32(2), size: try Size.of(bytes.load_le64(6)) } }
}
