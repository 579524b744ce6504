// Marks the old nodes where they are, and leaves their links to young objects for the copier.

part of marking

// An old node is distinct once its links have been looked at, or if it starts a sealed cluster.
type OldMarker { fates: List<Fate>, sealings: List<Sealing>, newly_sealed: List<Cluster> = [] }

inline fn OldMarker.visit(
  edit self,
  arena: Arena,
  edit found: Found,
  node: u32,
  copier: ProofOnly<Copier>,
) {
  spec graph = copier.task.journal.graph
  proved require is_under_way(graph, arena, self, copier, found)
  claim is_under_way(graph, arena, self, copier, found)
  claim unmarked(@fates) < unmarked(old @fates) or (@fates == old @fates and found == old found)

  prove every each in 0..@fates.size { arena.nodes.entry_ids[each] == graph.entry(each) } by {
    prove copier.task.journal.forwards_node(arena.nodes.entry_ids, arena.nodes.links, each)
  }

  if @fates[node] != :dropped { return }
  if @sealings[node] == :first {
    @fates[node] = :distinct
  } else if is_shareable(arena, node) {
    @mark_run(arena, edit found, node, proof_only(graph))
  } else {
    @fates[node] = :distinct
    for slot, link in arena.nodes.links_of(node) {
      invariant has_noted(
        graph,
        arena,
        old found.links,
        found.links,
        graph.start(node),
        graph.start(node) + slot,
      )

      @note(arena, edit found, link, arena.nodes.link_starts[node] + u32(slot))
    }

    proof node_is_noted(
      arena,
      copier.task.journal,
      old @fates,
      copier.old_links(arena),
      old found.links,
      found.links,
      node,
    )
  }
}

inline fn is_shareable(arena: Arena, node: u32) -> Bool {
  arena.node_pool.store.entries[arena.nodes.entry_ids[node]].state == :shareable
}

// Only a writable node's link can be to something young.
inline fn OldMarker.note(self, arena: Arena, edit found: Found, link: u32, position: u32) {
  if link < @fates.size {
    if @fates[link] == :dropped { found.old_nodes.push(link) }
  } else if position_of(link) < arena.old.leaf_count {
    found.is_leaf_reached[position_of(link)] = true
  } else {
    found.links.push(Link { position, target: link })
  }
}

// Old nodes are still in breadth-first order, so what one leads to is often a run that starts with
// it. This marks that run for as long as it grows, and seals it if nothing else is linked to.
fn OldMarker.mark_run(
  edit self,
  arena: Arena,
  edit found: Found,
  first: u32,
  graph: ProofOnly<Graph>,
) {
  proved require @has_true_seals(graph) and graph.entries == arena.node_pool.store.entries
  proved require every node in 0..@fates.size {
    arena.nodes.entry_ids.get(node) == graph.entry(node)
  }

  claim @has_true_seals(graph) and marks_only_shareable(graph, old @fates, @fates)
  claim if (old @fates).get(first) == :dropped and graph.is_shareable(first) {
    unmarked(@fates) < unmarked(old @fates)
  }

  var node = first, end = first + 1, is_closed = true
  while node < end and @fates[node] == :dropped and is_shareable(arena, node) {
    decreases @fates.size - node
    invariant first <= node <= end
      and first < end
      and marks_only_shareable(graph, old @fates, @fates)
    invariant every each in first..node { each < @fates.size and graph.is_shareable(each) }

    @fates[node] = :distinct
    for link in arena.nodes.links_of(node) {
      if link >= @fates.size {
        found.is_leaf_reached[position_of(link)] = true
      } else if link == end {
        end += 1
      } else if link != null and not first <= link < end {
        is_closed = false
        if @fates[link] == :dropped { found.old_nodes.push(link) }
      }
    }

    node += 1
  }

  for left in node..end { found.old_nodes.push(left) }
  cluster = Cluster { first, size: end - first }
  if is_closed and node == end and seals.is_worth_sealing(cluster, @sealings) {
    @newly_sealed.push(cluster)
  }
}
