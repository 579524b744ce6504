// Sorts the undecided nodes into their first groups, by all that's known about them so far.

import ./fates { Fate }
import ./nodes { Nodes, no_index }

// Groups are numbered from 0, and none is empty.
pub data Grouping { group_of: List<u32>, count: Size }

// The undecided nodes, which refinement knows by their positions in `nodes`.
pub type Candidates { pub readonly nodes: List<u32>, first: Size, positions: List<u32> }

pub fn Candidates.new(fates: [Fate]) -> Candidates {
  claim every node in result.nodes { fates.get(node) == :undecided }
  claim every node in 0..fates.size {
    fates[node] != :undecided or result.nodes.any(each => each == node)
  }

  first = fates.find(:undecided) else fates.size
  var nodes = List<u32>(), positions = List.filled(fates.size - first, no_index)
  for offset, fate in fates[first..] {
    if fate != :undecided { continue }
    positions[offset] = u32(nodes.size)
    nodes.push(u32(first + offset))
  }

  Candidates { nodes, first, positions }
}

// Returns `no_index` for an object that isn't a candidate.
pub inline fn Candidates.position_of(self, object: u32) -> u32 {
  @positions.get(Int(object) - @first) else no_index
}

// Two candidates are together if they have the same contents, and in each slot either the same
// link or two links to candidates.
pub fn by_contents(nodes: Nodes, candidates: Candidates) -> Grouping {
  claim terminates

  // Unlike those of hashing.stet, a Map's hash has a secret key, so no links can make this slow.
  var group_of = List<u32>(), groups = Map<List<u32>, u32>(), key = List<u32>()
  group_of.reserve_exact(candidates.nodes.size)
  for node in candidates.nodes {
    key.clear()
    key.push(nodes.entry_ids[node])
    for link in nodes.links_of(node) {
      key.push(if candidates.position_of(link) == no_index { link } else { no_index })
    }

    // Neighbors are often alike, and comparing with one is quicker than hashing.
    if group_of.last() is some(last) and groups.key_at(last) == key {
      group_of.push(last)
    } else {
      group_of.push(groups.get_or_insert(key, u32(groups.size)))
    }
  }

  Grouping { group_of, count: groups.size }
}
