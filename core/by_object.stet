// One list with an item for each object, whether it's a node or a leaf.
//
// Leaves are numbered down from the largest u32, so their numbers are just below the nodes' if
// they're allowed to wrap. Adding the number of leaves then gives an index, with no branch.

// The leaves' items come first, with the last leaf's at the start.
pub data ByObject<T> { items: List<T>, leaf_count: u32 } where leaf_count <= items.size

pub fn ByObject.filled<T: Plain>(leaf_count: Size, node_count: Size, item: T) -> ByObject<T> {
  ByObject { items: List.filled(leaf_count + node_count, item), leaf_count: u32(leaf_count) }
}

pub inline fn ByObject.at(self, object: u32) -> edit T { @items[object +% @leaf_count] }

// A leaf's item by its position, which suits a loop over them all.
pub inline fn ByObject.at_leaf(self, position: Int) -> edit T { @items[@leaf_count - 1 - position] }

// The nodes' items, by their numbers.
pub inline fn ByObject.of_nodes(self) -> edit [T] { @items[@leaf_count..] }

pub inline fn ByObject.prefetch(self, object: u32) { @items.prefetch(object +% @leaf_count) }
