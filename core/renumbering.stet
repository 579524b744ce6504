// What a step of a collection did with each object. Only claims use this.

import ./arena { Arena, Object }
import ./nodes { no_index, null, position_of }
import ./ties { Tie, Ties }

// The new number of each node and of each leaf, or `no_index` for one that wasn't kept.
pub spec data Renumbering { nodes: List<u32>, leaves: List<u32> }

pub spec fn Renumbering.unchanged(node_count: Int, leaf_count: Int) -> Renumbering {
  Renumbering {
    nodes: range_list(0, node_count).map(node => u32.wrap(node)),
    leaves: range_list(0, leaf_count).map(leaf => u32.wrap(no_index - leaf)),
  }
}

pub spec fn Renumbering.of(self, object: u32) -> u32 {
  if object < @nodes.size { @nodes[object] } else { @leaves.get(position_of(object)) else no_index }
}

// One step, and then the next.
pub spec fn Renumbering.then(self, next: Renumbering) -> Renumbering {
  opaque

  claim every object: u32 {
    result.of(object) == if @of(object) == no_index { no_index } else { next.of(@of(object)) }
  }

  Renumbering {
    nodes: @nodes.map(number => if number == no_index { no_index } else { next.of(number) }),
    leaves: @leaves.map(number => if number == no_index { no_index } else { next.of(number) }),
  }
}

// Whether `after` has the same contents as `before`, and links to what its targets became.
pub spec fn Renumbering.turns(self, before: Object, after: Object) -> Bool {
  after.contents == before.contents and @redirects(before.links, after.links)
}

pub spec fn Renumbering.redirects(self, before: [u32], after: [u32]) -> Bool {
  after.size == before.size and every slot in 0..before.size {
    after[slot] == @of(before[slot]) and after[slot] != no_index
  }
}

// Whether the tie has what its object and its owner became, or else had an owner and is now empty.
pub spec fn Renumbering.carries(self, before: Tie, after: Tie) -> Bool {
  (after == ties.empty and before.owner != null)
    or (after.object == @of(before.object)
      and after.owner == @of(before.owner)
      and after.object != no_index
      and after.owner != no_index)
}

pub spec fn Renumbering.carries_all(self, before: Ties, after: Ties) -> Bool {
  after.count() == before.count()
    and every at in 0..before.count() { @carries(before.at(at), after.at(at)) }
}
