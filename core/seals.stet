// A sealed cluster is a run of old, shareable nodes that link only to each other and to leaves, and
// that the first one leads to. None of that can change, so marking needn't read it again.

import ./clusters { Cluster }
import ./fates { Fate }
import ./footprint
import ./nodes { Nodes, null, position_of }
import ./pool { Pool }

// A smaller cluster is about as quick to read as to look after.
const min_size = 4

pub type Sealing = unsealed | first | inside

// The clusters don't overlap.
pub type Seals {
  pub readonly clusters: List<Cluster> = [],
  leaf_uses: List<u32> = [],  // How many of their links go to each old leaf.
}

// Only shareable nodes are sealed, so marking never skips a link that may have been written.
pub spec fn Seals.are_shareable(self, old_entry_ids: [u32], pool: Pool) -> Bool {
  every cluster in @clusters { cluster.is_shareable(old_entry_ids, pool) }
}

pub fn Seals.new() -> Seals { Seals {} }

pub fn Seals.memory_in_use(self) -> Int {
  footprint.cluster * @clusters.size + footprint.word * @leaf_uses.size
}

// Says of each old node whether it's in a sealed cluster.
pub fn Seals.by_node(self, old_count: Size) -> List<Sealing> {
  claim result.size == old_count
  claim every node in 0..old_count {
    result[node] != :first or @clusters.any(cluster => cluster.first == node)
  }

  var sealings = List.filled(old_count, Sealing.unsealed)
  for cluster in @clusters {
    sealings[cluster.first..][..cluster.size].fill(:inside)
    sealings[cluster.first] = :first
  }

  sealings
}

pub fn is_worth_sealing(cluster: Cluster, sealings: [Sealing]) -> Bool {
  cluster.size >= min_size
    and sealings[cluster.first..][..cluster.size].all(sealing => sealing == :unsealed)
}

// Adds the newly sealed clusters, and marks all that's in those whose first node has been marked.
// The rest are unsealed.
pub fn Seals.finish_marking(
  edit self,
  nodes: Nodes,
  newly_sealed: [Cluster],
  edit fates: [Fate],
  edit is_old_leaf_reached: [Bool],
) {
  claim every cluster in @clusters { (old @clusters).has(cluster) or newly_sealed.has(cluster) }
  claim every node in 0..fates.size { is_marked_if_sealed(old @clusters, old fates, fates, node) }

  edit leaf_uses = @leaf_uses
  leaf_uses.grow_to(is_old_leaf_reached.size, 0)
  @clusters.retain(cluster => {
    is_reached = fates[cluster.first] != :dropped
    if is_reached {
      fates[cluster.first..][..cluster.size].fill(:distinct)
    } else {
      each_leaf(nodes, cluster, leaf => { leaf_uses[leaf] -= 1 })
    }

    is_reached
  })

  for cluster in newly_sealed {
    each_leaf(nodes, cluster, leaf => { leaf_uses[leaf] += 1 })
  }

  @clusters.extend(newly_sealed)
  for leaf, count in leaf_uses { is_old_leaf_reached[leaf] |= count > 0 }
}

pub spec fn is_marked_if_sealed(
  clusters: [Cluster],
  before: [Fate],
  after: [Fate],
  node: Int,
) -> Bool {
  after.get(node) == before.get(node)
    or (after.get(node) == :distinct
      and clusters.any(cluster => cluster.first <= node < cluster.first + cluster.size))
}

// Follows a compaction, which keeps every node and leaf of a sealed cluster.
pub fn Seals.renumber(edit self, fates: [Fate], node_numbers: [u32], leaf_numbers: [u32]) {
  claim @clusters.size == old @clusters.size
  claim every at, was in old @clusters { has_moved(was, @clusters[at], fates, node_numbers) }

  for at, edit cluster in @clusters {
    invariant every each, was in old @clusters {
      if each < at {
        has_moved(was, @clusters[each], fates, node_numbers)
      } else {
        @clusters[each] == was
      }
    }

    if fates[cluster.first..][..cluster.size].has(:dropped) { panic("a sealed node was dropped") }
    cluster.first = node_numbers[cluster.first]
  }

  for leaf in 1..@leaf_uses.size {
    count = replace(edit @leaf_uses[leaf], 0)
    if count > 0 { @leaf_uses[leaf_numbers[leaf]] = count }
  }

  @leaf_uses.truncate((@leaf_uses.find_last_where(count => count > 0) else 0) + 1)
  @give_room_back()
}

pub fn Seals.give_room_back(edit self) {
  @leaf_uses.shrink_to_fit()
  @clusters.shrink_to_fit()
}

spec fn has_moved(was: Cluster, now: Cluster, fates: [Fate], node_numbers: [u32]) -> Bool {
  now.size == was.size
    and node_numbers.get(was.first) == now.first
    and every node in was.first..was.first + was.size { fates.get(node) != :dropped }
}

inline fn each_leaf(nodes: Nodes, cluster: Cluster, visit: fn(u32)) {
  for link in cluster.links(nodes) {
    if link >= nodes.count() { visit(position_of(link)) }
  }
}

// Works out afresh all that the seals say of their nodes' links, for audit.stet.
pub fn Seals.are_true(self, nodes: Nodes) -> Bool {
  var sealed = Set<u32>(), leaf_uses = Map<Int, Int>()
  for cluster in @clusters {
    var led_to = Set.of([cluster.first])
    for node in cluster.first..cluster.first + cluster.size {
      if sealed.has(node) or not led_to.has(node) { return false }
      sealed.add(node)
      for link in nodes.links_of(node) {
        if link >= nodes.count() {
          leaf_uses.increment(position_of(link))
        } else if link != null and not cluster.has(link) {
          return false
        }

        led_to.add(link)
      }
    }
  }

  leaf_uses.all((leaf, count) => @leaf_uses.get(leaf) == u32(count))
    and @leaf_uses.count(count => count > 0) == leaf_uses.size
}
