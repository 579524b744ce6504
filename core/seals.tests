import ./pool { Pool }

// Works out afresh all that the seals say of the old nodes.
pub fn expect_true_seals(seals: Seals, nodes: Nodes, pool: Pool, old_count: Size) {
  var is_sealed = List.filled(old_count, false), leaf_uses = Map<Int, Int>()
  for cluster in seals.clusters {
    expect 0 < cluster.first and cluster.first + cluster.size <= old_count
    var is_led_to = Set.of([cluster.first])
    for node in cluster.first..cluster.first + cluster.size {
      expect not is_sealed[node] and is_led_to.has(node)
      expect pool.entries[nodes.contents[node]].state == :shareable
      is_sealed[node] = true
      for link in nodes.links_of(node) {
        if link >= nodes.count() {
          leaf_uses.increment(position_of(link))
        } else {
          expect link == 0 or cluster.has(link)
          is_led_to.add(link)
        }
      }
    }
  }

  expect leaf_uses.all((leaf, _) => leaf < seals.leaf_uses.size)
  for leaf, count in seals.leaf_uses { expect count == (leaf_uses.get(leaf) else 0) }
}
