// Remembers what the clusters that repeat were merged into, so that a later collection can merge
// another copy without refining the old nodes again. A memory is only a guess, which is checked.

import ./arena { Arena }
import ./clusters { Cluster, Original }
import ./hashing
import ./maps
import ./marking { Marks }
import ./nodes { null, position_of }
import ./refinement { Merge }

// Drops each cluster that reads the same as the old node that's remembered for it, and redirects
// the young nodes' links to those.
pub fn merge_known(edit arena: Arena, edit marks: Marks) -> List<Merge> {
  proved require marks.fit(arena)
  claim marks.fit(arena) and follows_merges(old arena.nodes.links, arena.nodes.links, result)
  claim every node in 0..marks.fates.size {
    (old marks.fates)[node] != :dropped or marks.fates[node] == :dropped
  }

  known_count = arena.old.memories.size
  arena.old.memories.retain((_, node) => marks.fates[node] != :dropped)
  if arena.old.memories.size < known_count { maps.give_room_back(edit arena.old.memories) }

  var merges = List<Merge>()
  if arena.old.memories.is_empty() { return merges }

  var twins = Twins.new(arena)
  for original in marks.originals {
    invariant twins.first_young == arena.old.node_count and twins.are_in(merges, marks.fates.size)

    spec earlier = twins
    cluster = original.cluster
    guess = arena.old.memories.get(fingerprint(arena, cluster)) else continue
    prove guess < marks.fates.size
    if not twins.pair_up(arena, cluster, guess) {
      twins.forget(cluster)
      continue
    }

    for node in cluster.first..cluster.first + cluster.size {
      invariant marks.fates.size == old marks.fates.size and marks.fates[null] == :distinct

      marks.fates[node] = :dropped
      merges.push(Merge { node, into: twins.of(node) })
    }

    prove every offset, twin in twins.nodes { twins.is_in(offset, merges, marks.fates.size) } by {
      prove earlier.is_in(offset, merges, marks.fates.size)
      prove twin == null or twin == earlier.nodes[offset] or merges.has(Merge {
        node: u32(twins.first_young + offset),
        into: twins.of(u32(twins.first_young + offset)),
      })
    }
  }

  for edit link in arena.nodes.links_in(arena.old.node_count, arena.nodes.count()) {
    link = twins.of(link)
  }

  merges
}

// Whether each link is as it was, or goes to what its target is merged into.
pub spec fn follows_merges(before: [u32], after: [u32], merges: [Merge]) -> Bool {
  after.size == before.size and every at in 0..before.size {
    after[at] == before[at] or merges.has(Merge { node: before[at], into: after[at] })
  }
}

// Call this once every node's fate is decided, and before they're renumbered.
pub fn learn(edit arena: Arena, marks: Marks) {
  // One node can be spelled in any number of ways, which mustn't pile up for as long as it lives.
  if arena.old.memories.size > arena.nodes.count() { arena.old.memories = Map() }

  for original in marks.originals {
    cluster = original.cluster
    if original.has_copies or marks.fates[cluster.first] == :dropped {
      arena.old.memories[fingerprint(arena, cluster)] = cluster.first
    }
  }
}

// A hash that stays the same when a collection renumbers the objects and their entries.
fn fingerprint(arena: Arena, cluster: Cluster) -> u32 {
  var hash = u64(cluster.size)
  for entry in cluster.entry_ids(arena.nodes).first_items(clusters.most_hashed) {
    hash = hashing.extend(hash, arena.node_pool.store.entries[entry].hash)
  }

  for link in cluster.links(arena.nodes).first_items(clusters.most_hashed) {
    word = if cluster.has(link) {
      link - cluster.first
    } else if arena.is_node(link) {
      arena.node_pool.store.entries[arena.nodes.entry_ids[link]].hash
    } else {
      arena.leaf_pool.store.entries[position_of(link)].hash
    }

    hash = hashing.extend(hash, word)
  }

  hashing.finish(hash)
}

// The old node that's equal to each young one, or null.
type Twins { first_young: u32, nodes: List<u32> }

fn Twins.new(arena: Arena) -> Twins {
  Twins {
    first_young: arena.old.node_count,
    nodes: List.filled(arena.nodes.count() - arena.old.node_count, null),
  }
}

spec fn Twins.are_in(self, merges: [Merge], node_count: Int) -> Bool {
  @first_young + @nodes.size == node_count
    and every offset in 0..@nodes.size { @is_in(offset, merges, node_count) }
}

spec fn Twins.is_in(self, offset: Int, merges: [Merge], node_count: Int) -> Bool {
  twin = @nodes.get(offset) else null
  twin == null
    or (twin < node_count
      and merges.any(merge => merge.node == @first_young + offset and merge.into == twin))
}

// An object that has no twin stands for itself.
inline fn Twins.of(self, object: u32) -> u32 {
  twin = @nodes.get(object -% @first_young) else null
  if twin == null { object } else { twin }
}

// Reads the cluster and the old node side by side, and says whether they're the same. Several of
// the cluster's nodes may have one twin.
fn Twins.pair_up(edit self, arena: Arena, cluster: Cluster, guess: u32) -> Bool {
  require cluster.size > 0
  claim cluster.first >= @first_young and @nodes.size == old @nodes.size
  claim every offset, twin in @nodes {
    twin == (old @nodes)[offset]
      or (cluster.first <= @first_young + offset < cluster.first + cluster.size
        and (twin == guess or twin < @first_young))
  }

  nodes = arena.nodes
  @nodes[cluster.first - @first_young] = guess
  for node in cluster.first..cluster.first + cluster.size {
    twin = @nodes[node - @first_young]
    if nodes.entry_ids[node] != nodes.entry_ids[twin] { return false }

    twin_links = nodes.links_of(twin)
    for slot, link in nodes.links_of(node) {
      expected = twin_links[slot]
      if cluster.has(link) and @nodes[link - @first_young] == null {
        if not null < expected < @first_young { return false }
        @nodes[link - @first_young] = expected
      } else if @of(link) != expected {
        return false
      }
    }
  }

  true
}

fn Twins.forget(edit self, cluster: Cluster) {
  @nodes[cluster.first - @first_young..][..cluster.size].fill(null)
}
