// Spots a cluster that's an exact copy of an earlier one, so that refinement never has to see it.
// Missing a copy only costs time.

import ./hashing
import ./nodes { Nodes }
import ./pool { Pool }

// A run of nodes that marking copied together. The first leads to all the others.
pub data Cluster { first: u32, size: u32 }

pub inline fn Cluster.has(self, object: u32) -> Bool { object -% @first < @size }

pub fn Cluster.contents(self, nodes: Nodes) -> [u32] { nodes.contents[@first..@first + @size] }

pub fn Cluster.links(self, nodes: Nodes) -> [u32] { nodes.links_in(@first, @first + @size) }

pub spec fn Cluster.is_shareable(self, contents: [u32], pool: Pool) -> Bool {
  @first < @first + @size <= contents.size
    and every node in @first..@first + @size { pool.contents(contents[node]).state == :shareable }
}

pub data Original { cluster: Cluster, links_start: u32, has_copies: Bool = false }

// Where marking copies nodes to.
pub data Space { first_node: u32, contents: [u32], links: [u32] }

fn Space.contents_of(self, cluster: Cluster) -> [u32] {
  @contents[cluster.first - @first_node..][..cluster.size]
}

// The clusters that have been seen, by their hashes.
pub type Originals { by_hash: Map<u32, Original> }

pub fn Originals.new() -> Originals { Originals { by_hash: Map() } }

// Returns the first node of an earlier cluster that matches this one, node for node, or else
// remembers this one.
pub fn Originals.find_or_add(
  edit self,
  space: Space,
  cluster: Cluster,
  links_start: u32,
  link_count: u32,
) -> u32? {
  links = space.links[links_start..][..link_count]
  hash = hash_of(cluster, space.contents_of(cluster), links)
  edit original = @by_hash.get_or_insert(hash, Original { cluster, links_start })
  if original.cluster != cluster and is_copy(space, cluster, links, original) {
    original.has_copies = true
    return original.cluster.first
  }

  original = Original { cluster, links_start }
  none
}

pub fn Originals.list(self) -> List<Original> { @by_hash.values() }

// Larger clusters are rare enough to be told apart by how they start.
pub const most_hashed = 1 << 16

simd fn hash_of(cluster: Cluster, contents: [u32], links: [u32]) -> u32 {
  var hash = cluster.size
  for at, entry in contents.first_items(most_hashed) {
    hash +%= hashing.of_word(entry, u32.wrap(-1 - at))
  }

  for at, link in links.first_items(most_hashed) {
    hash +%= hashing.of_word(
      if cluster.has(link) { link -% cluster.first } else { link },
      u32.wrap(at),
    )
  }

  hash
}

// An unmergeable node has contents of its own, so a cluster that has one is never a copy.
simd fn is_copy(space: Space, cluster: Cluster, links: [u32], earlier: Original) -> Bool {
  original = earlier.cluster
  if space.contents_of(cluster) != space.contents_of(original) { return false }

  original_links = space.links[earlier.links_start..][..links.size]
  distance = cluster.first - original.first
  var differences: u32 = 0
  for at, link in original_links {
    differences |= links[at] ^ (if original.has(link) { link +% distance } else { link })
  }

  differences == 0
}
