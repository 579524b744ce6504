// Spots a cluster that's an exact copy of an earlier one, so that refinement never has to see it.
// Missing a copy only costs time.

import ./hashing
import ./nodes { Nodes }

// A run of nodes that marking copied together. The first leads to all the others.
pub data Cluster { first: u32, size: u32 }

pub inline fn Cluster.has(self, object: u32) -> Bool { object -% @first < @size }

pub fn Cluster.contents(self, nodes: Nodes) -> [u32] { nodes.contents[@first..@first + @size] }

pub fn Cluster.links(self, nodes: Nodes) -> [u32] { nodes.links_in(@first, @first + @size) }

pub data Original { cluster: Cluster, has_copies: Bool = false }

// The clusters that have been seen, by their hashes.
pub type Originals { by_hash: Map<u32, Original> }

pub fn Originals.new() -> Originals { Originals { by_hash: Map() } }

// Returns an earlier cluster whose nodes match these one for one, or else remembers this one.
pub fn Originals.find_or_add(edit self, nodes: Nodes, cluster: Cluster) -> Cluster? {
  edit original = @by_hash.get_or_insert(hash_of(nodes, cluster), Original { cluster })
  if original.cluster != cluster and is_copy(nodes, cluster, original.cluster) {
    original.has_copies = true
    return original.cluster
  }

  original = Original { cluster }
  none
}

pub fn Originals.list(self) -> List<Original> { @by_hash.values() }

// Larger clusters are rare enough to be told apart by how they start.
pub const most_hashed = 1 << 16

simd fn hash_of(nodes: Nodes, cluster: Cluster) -> u32 {
  var hash = cluster.size
  for at, entry in cluster.contents(nodes).first_items(most_hashed) {
    hash +%= hashing.of_word(entry, u32.wrap(-1 - at))
  }

  for at, link in cluster.links(nodes).first_items(most_hashed) {
    hash +%= hashing.of_word(
      if cluster.has(link) { link -% cluster.first } else { link },
      u32.wrap(at),
    )
  }

  hash
}

// An unmergeable node has contents of its own, so a cluster that has one is never a copy.
simd fn is_copy(nodes: Nodes, cluster: Cluster, original: Cluster) -> Bool {
  if cluster.contents(nodes) != original.contents(nodes) { return false }

  links = cluster.links(nodes)
  original_links = original.links(nodes)[..links.size]
  distance = cluster.first - original.first
  var differences: u32 = 0
  for at, link in original_links {
    differences |= links[at] ^ (if original.has(link) { link +% distance } else { link })
  }

  differences == 0
}
