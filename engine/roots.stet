// The list of roots: each table's name and tree.

import ./tree { Tree }

pub const max_name_size = 240

pub type Slot = Size

pub data Root { name: Text, tree: Tree }

pub type Roots { slots: List<Root> = [], by_name: Map<Text, Slot> = Map() }

pub fn Roots.new() -> Roots { Roots {} }

pub fn Roots.find(self, name: Str) -> Slot? { try @by_name.get(name) }

pub fn Roots.names(self) -> List<Text> { @by_name.keys().sorted() }

pub fn Roots.tree(self, slot: Slot) -> Tree { @slots[slot].tree }

pub fn Roots.set_tree(edit self, slot: Slot, tree: Tree) { @slots[slot].tree = tree }

pub fn Roots.add(edit self, name: Str, tree: Tree) {
  require name.size <= max_name_size, @find(name) is none

  @by_name[name] = @slots.size
  @slots.push(Root { name, tree })
}
