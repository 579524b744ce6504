// Spots a cluster that's an exact copy of an earlier one, so that refinement never has to see it.
// Missing a copy only costs time.

import ./hashing
import ./nodes { Nodes }
import ./pool { Pool }

// A run of nodes that marking copied together. The first leads to all the others.
pub data Cluster { first: u32, size: u32 }

pub inline fn Cluster.has(self, object: u32) -> Bool { object -% @first < @size }

pub fn Cluster.entry_ids(self, nodes: Nodes) -> [u32] { nodes.entry_ids[@first..@first + @size] }

pub fn Cluster.links(self, nodes: Nodes) -> [u32] { nodes.links_in(@first, @first + @size) }

pub spec fn Cluster.is_shareable(self, entry_ids: [u32], pool: Pool) -> Bool {
  @first < @first + @size <= entry_ids.size
    and every node in @first..@first + @size { pool.contents(entry_ids[node]).state == :shareable }
}

pub data Original { cluster: Cluster, links_start: u32, has_copies: Bool = false }

// Where marking copies nodes to.
pub data Space { first_node: u32, entry_ids: [u32], links: [u32] }

fn Space.entry_ids_of(self, cluster: Cluster) -> [u32] {
  @entry_ids[cluster.first - @first_node..][..cluster.size]
}

// Whether the cluster has the original's contents, and its links, with those inside it moved along.
pub spec fn Space.repeats(self, cluster: Cluster, links: [u32], earlier: Original) -> Bool {
  original = earlier.cluster
  original.size == cluster.size
    and (every offset in 0..Int(cluster.size) {
      @entry_ids.get(cluster.first - @first_node + offset)
        == @entry_ids.get(original.first - @first_node + offset)
    })
    and every at in 0..links.size {
      @links.get(earlier.links_start + at) is some(link)
        and links[at] == original.shifted(link, cluster.first -% original.first)
    }
}

pub spec fn Cluster.shifted(self, link: u32, distance: u32) -> u32 {
  if link -% @first < @size { link +% distance } else { link }
}

pub type Originals {
  by_hash: Map<u32, Original>,                // The latest cluster that was seen with each hash.
  pub readonly repeated: List<Cluster> = [],  // Each cluster that a copy has been found of.
}

pub fn Originals.new() -> Originals { Originals { by_hash: Map() } }

pub spec fn Originals.has(self, cluster: Cluster, links_start: u32) -> Bool {
  any _, original in @by_hash {
    original.cluster == cluster and original.links_start == links_start
  }
}

// Returns an earlier cluster that matches this one, node for node, or else
// remembers this one.
pub fn Originals.find_or_add(
  edit self,
  space: Space,
  cluster: Cluster,
  links_start: u32,
  link_count: u32,
) -> Original? {
  claim if result is some(found) {
    (old self).has(found.cluster, found.links_start)
      and space.repeats(cluster, space.links[links_start..][..link_count], found)
  }

  claim every other: Cluster {
    every start: u32 {
      if @has(other, start) {
        (old self).has(other, start)
          or (result is none and other == cluster and start == links_start)
      }
    }
  }

  links = space.links[links_start..][..link_count]
  hash = hash_of(cluster, space.entry_ids_of(cluster), links)
  edit original = @by_hash.get_or_insert(hash, Original { cluster, links_start })
  if original.cluster != cluster and is_copy(space, cluster, links, original) {
    if not original.has_copies { @repeated.push(original.cluster) }
    original.has_copies = true
    return original
  }

  original = Original { cluster, links_start }
  none
}

pub fn Originals.list(self) -> List<Original> { @by_hash.values() }

// Larger clusters are rare enough to be told apart by how they start.
pub const most_hashed = 1 << 16

simd fn hash_of(cluster: Cluster, entry_ids: [u32], links: [u32]) -> u32 {
  var hash = cluster.size
  for at, entry in entry_ids.first_items(most_hashed) {
    hash +%= hashing.of_word(entry, u32.wrap(-1 - at))
  }

  for at, link in links.first_items(most_hashed) {
    hash +%= hashing.of_word(
      if cluster.has(link) { link -% cluster.first } else { link },
      u32.wrap(at),
    )
  }

  hash
}

// An unmergeable node has contents of its own, so a cluster that has one is never a copy.
simd fn is_copy(space: Space, cluster: Cluster, links: [u32], earlier: Original) -> Bool {
  claim if result { space.repeats(cluster, links, earlier) }

  original = earlier.cluster
  if space.entry_ids_of(cluster) != space.entry_ids_of(original) { return false }

  original_links = space.links[earlier.links_start..][..links.size]
  distance = cluster.first - original.first
  var differences: u32 = 0
  for at, link in original_links {
    expected = if original.has(link) { link +% distance } else { link }
    prove ((differences | (links[at] ^ expected)) == 0)
      == (differences == 0 and links[at] == expected) by bits
    differences |= links[at] ^ expected
  }

  differences == 0
}
