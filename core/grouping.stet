// Sorts the undecided nodes into their first groups, by all that's known about them so far.

import cost
import ./fates { Fate }
import ./hashing
import ./nodes { Nodes, no_index }

// Groups are numbered from 0, and none is empty.
pub data Grouping { group_of: List<u32>, count: Size }

// The undecided nodes, which refinement knows by their positions in `nodes`.
pub type Candidates { pub readonly nodes: List<u32>, first: Size, positions: List<u32> }

pub fn Candidates.new(fates: [Fate]) -> Candidates {
  claim every node in result.nodes { fates.get(node) == :undecided }
  claim every node in 0..fates.size {
    fates[node] != :undecided or result.nodes.any(each => each == node)
  }

  first = fates.find(:undecided) else fates.size
  var nodes = List<u32>(), positions = List.filled(fates.size - first, no_index)
  for offset, fate in fates[first..] {
    if fate != :undecided { continue }
    positions[offset] = u32(nodes.size)
    nodes.push(u32(first + offset))
  }

  Candidates { nodes, first, positions }
}

// Returns `no_index` for an object that isn't a candidate.
pub inline fn Candidates.position_of(self, object: u32) -> u32 {
  @positions.get(Int(object) - @first) else no_index
}

// How many of these nodes there are, plus how many links they have.
spec fn words_in(nodes: Nodes, members: [u32]) -> Int {
  members.sum(node => 1 + nodes.targets(node).size)
}

// Two candidates are together if they have the same contents, and in each slot either the same
// link or two links to candidates.
pub fn by_contents(nodes: Nodes, candidates: Candidates) -> Grouping {
  // No choice of links can make it slow.
  claim cost.steps() <= 100 * (1 + words_in(nodes, candidates.nodes))

  var group_of = List<u32>(), leaders = List<u32>(), groups = Map<u64, u32>()
  group_of.reserve_exact(candidates.nodes.size)
  for node in candidates.nodes {
    if group_of.last() is some(last) and look_alike(nodes, candidates, node, leaders[last]) {
      group_of.push(last)
      continue
    }

    var hash = u64(nodes.contents[node])
    for link in nodes.links_of(node) { hash = hashing.mix(hash, u64(known_part(candidates, link))) }
    hash >>= 1
    loop {
      decreases groups.keys().count(key => key >= hash)

      group = groups.get_or_insert(hash, u32(leaders.size))
      is_new = group == leaders.size
      if is_new { leaders.push(node) }
      if is_new or look_alike(nodes, candidates, node, leaders[group]) {
        group_of.push(group)
        break
      }

      hash += 1
    }
  }

  Grouping { group_of, count: leaders.size }
}

inline fn look_alike(nodes: Nodes, candidates: Candidates, a: u32, b: u32) -> Bool {
  if nodes.contents[a] != nodes.contents[b] { return false }
  others = nodes.links_of(b)
  for slot, link in nodes.links_of(a) {
    if known_part(candidates, link) != known_part(candidates, others[slot]) { return false }
  }

  true
}

inline fn known_part(candidates: Candidates, link: u32) -> u32 {
  if candidates.position_of(link) == no_index { link } else { no_index }
}
