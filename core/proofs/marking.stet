// That marking redirects the old nodes' links too, and leaves an arena that reads as it did.

part of marking

spec fn is_shareable_run(graph: Graph, cluster: Cluster) -> Bool {
  cluster.first < cluster.first + cluster.size <= graph.first_young
    and every node in cluster.first..cluster.first + cluster.size { graph.is_shareable(node) }
}

spec fn OldMarker.has_true_seals(self, graph: Graph) -> Bool {
  @fates.size == graph.first_young
    and (every node in 0..@sealings.size { @sealings[node] != :first or graph.is_shareable(node) })
    and every cluster in @newly_sealed { is_shareable_run(graph, cluster) }
}

spec fn marks_only_shareable(graph: Graph, before: [Fate], after: [Fate]) -> Bool {
  after.size == before.size and every node in 0..before.size {
    after[node] == before[node] or (after[node] == :distinct and graph.is_shareable(node))
  }
}

// Whether each link of an unmergeable old node that's been marked has been redirected, or is
// pending. The other old nodes' links are untouched.
spec fn has_marked_old(journal: Journal, fates: [Fate], links: [u32], pending: [Link]) -> Bool {
  graph = journal.graph
  fates.size == graph.first_young
    and links.size == graph.start(graph.first_young)
    and fates.get(null) == :distinct
    and (every link in pending {
      link.position >= links.size or link.target == graph.link(link.position)
    })
    and every node in 0..fates.size {
      every at in graph.start(node)..graph.end(node) {
        is_pending = pending.any(link => link.position == at)
        if fates[node] == :dropped or graph.is_shareable(node) {
          links.get(at) == graph.link(at) and not is_pending
        } else {
          is_pending or journal.redirects(graph.link(at), links.get(at) else null)
        }
      }
    }
}

spec fn is_under_way(
  graph: Graph,
  arena: Arena,
  marker: OldMarker,
  copier: Copier,
  found: Found,
) -> Bool {
  copier.task.journal.graph == graph
    and copier.fits(arena)
    and copier.awaits(found.links)
    and marker.has_true_seals(graph)
    and has_marked_old(copier.task.journal, marker.fates, copier.old_links(arena), found.links)
    and (every node in found.unmergeable { node >= graph.first_young })
    and every position in 0..arena.old.leaf_count { graph.leaves.get(position) == position }
}

// What's true before and after each list of roots is followed.
spec fn Marker.is_between_roots(self, arena: Arena) -> Bool {
  graph = @copier.task.journal.graph
  graph.first_young == arena.old.node_count
    and @copier.fits(arena)
    and @copier.awaits([])
    and @found.links == []
    and has_marked_old(@copier.task.journal, @old_fates, @copier.old_links(arena), [])
    and (every cluster in arena.old.seals.clusters { is_shareable_run(graph, cluster) })
    and (every node in @found.unmergeable { node >= graph.first_young })
    and every position in 0..arena.old.leaf_count { graph.leaves.get(position) == position }
}

// Whether just those of the links from `start` up to `end` that are to young objects were added.
spec fn has_noted(
  graph: Graph,
  arena: Arena,
  before: [Link],
  after: [Link],
  start: Int,
  end: Int,
) -> Bool {
  before.is_prefix_of(after)
    and (every index in before.size..after.size {
      start <= after[index].position < end
        and after[index].target == graph.link(after[index].position)
    })
    and every at in start..end {
      graph.link(at) < graph.first_young
        or position_of(graph.link(at)) < arena.old.leaf_count
        or after.any(link => link.position == at)
    }
}

proof fn node_is_noted(
  arena: Arena,
  journal: Journal,
  fates: [Fate],
  links: [u32],
  before: [Link],
  after: [Link],
  node: Int,
) {
  spec graph = journal.graph

  require journal.is_true(), has_marked_old(journal, fates, links, before), 0 <= node < fates.size
  require fates[node] == :dropped, not graph.is_shareable(node)
  require has_noted(graph, arena, before, after, graph.start(node), graph.end(node))
  require every position in 0..arena.old.leaf_count { graph.leaves.get(position) == position }

  claim has_marked_old(journal, fates.with_item_at(node, :distinct), links, after)
}

proof fn link_is_followed(
  journal: Journal,
  fates: [Fate],
  links: [u32],
  left: [Link],
  followed: Link,
  later: Journal,
  later_links: [u32],
  pending: [Link],
) {
  require journal.graph.is_sound(),
    has_marked_old(journal, fates, links, left + [followed]),
    later.keeps(journal)
  require left.is_prefix_of(pending),
    every index in left.size..pending.size { pending[index].position >= links.size }
  require later_links.size == links.size
  require every at, now in later_links {
    if at == followed.position { later.redirects(followed.target, now) } else { now == links[at] }
  }

  claim has_marked_old(later, fates, later_links, pending)
}

// A shareable old node links only to old objects, whose numbers stay the same.
proof fn old_links_are_redirected(before: Arena, journal: Journal, fates: [Fate], links: [u32]) {
  spec graph = journal.graph

  require before.is_sound(),
    graph == graph_of(before),
    journal.is_true(),
    has_marked_old(journal, fates, links, [])

  claim every node in 0..fates.size {
    fates[node] == :dropped or every at in graph.start(node)..graph.end(node) {
      journal.redirects(graph.link(at), links[at])
    }
  }
}

spec fn is_finished(before: Arena, journal: Journal, fates: [Fate], after: Arena) -> Bool {
  graph = journal.graph
  before.is_sound()
    and graph == graph_of(before)
    and journal.is_true()
    and journal.is_in_place(after.nodes)
    and after.node_pool == before.node_pool
    and after.leaf_pool == before.leaf_pool
    and fates.size == after.nodes.entry_ids.size
    and every node in 0..Int(graph.first_young) {
      fates[node] == :dropped or every at in graph.start(node)..graph.end(node) {
        journal.redirects(graph.link(at), after.nodes.links.get(at) else null)
      }
    }
}

proof fn nodes_are_laid_out(before: Arena, journal: Journal, fates: [Fate], after: Arena) {
  require is_finished(before, journal, fates, after)
  claim after.nodes.is_laid_out(after.node_pool)
    and shares_only_shareable(after.nodes.entry_ids, after.node_pool)

  spec first = Int(journal.graph.first_young)
  prove every node in first..fates.size { journal.is_copy(node - first) }
  prove after.nodes.has_runs()
  prove every node in 0..fates.size {
    0 <= journal.source_of(node) < before.nodes.entry_ids.size
      and journal.numbers.nodes[journal.source_of(node)] == node
  }
}

// A node that's kept links to what its source's targets became.
proof fn node_follows(before: Arena, journal: Journal, fates: [Fate], after: Arena, number: Int) {
  require is_finished(before, journal, fates, after),
    0 <= number < fates.size,
    fates[number] != :dropped,
    after.nodes.has_runs()

  spec targets = before.nodes.targets(journal.source_of(number))
  claim journal.numbers.redirects(targets, after.nodes.targets(number))
  claim every link in after.nodes.targets(number) { link == null or after.has_marked(link) }

  spec graph = journal.graph
  spec source = journal.source_of(number)
  prove targets.size == after.nodes.targets(number).size
  prove every slot in 0..targets.size {
    journal.redirects(targets[slot], after.nodes.targets(number)[slot])
  } by {
    prove targets[slot] == graph.link(graph.start(source) + slot)
  }
}

proof fn numbers_are_marked(before: Arena, journal: Journal, fates: [Fate], after: Arena) {
  require is_finished(before, journal, fates, after)
  claim every object: u32 {
    if before.has(object) and journal.knows(object) { after.has_marked(journal.numbers.of(object)) }
  }

  claim every object: u32 {
    object == null or before.has(object) or journal.numbers.of(object) == no_index
  }
}

proof fn objects_follow(before: Arena, journal: Journal, marks: Marks, after: Arena) {
  require is_finished(before, journal, marks.fates, after),
    marks.numbers == journal.numbers,
    after.nodes.has_runs()
  claim every object: u32 { object == null or has_followed(before, marks, after, object) }
  claim every node in 0..marks.fates.size {
    marks.fates[node] == :dropped
      or every link in after.nodes.targets(node) { link == null or after.has_marked(link) }
  } by {
    if marks.fates[node] != :dropped { node_follows(before, journal, marks.fates, after, node) }
  }

  numbers_are_marked(before, journal, marks.fates, after)
  spec graph = journal.graph
  prove every node in 1..before.nodes.entry_ids.size {
    if journal.knows(u32(node)) and marks.fates.get(journal.numbers.nodes[node]) != :dropped {
      has_followed(before, marks, after, u32(node))
    }
  } by {
    spec number = journal.numbers.nodes[node]
    spec source = journal.source_of(number)
    node_follows(before, journal, marks.fates, after, number)
    prove node < graph.first_young
      or (journal.has_copy(node) and journal.is_copy(number - graph.first_young))
    prove graph.entry(source) == graph.entry(node)
    prove before.nodes.targets(node).size == before.nodes.targets(source).size
    prove every slot in 0..before.nodes.targets(node).size {
      journal.numbers.of(before.nodes.targets(node)[slot])
        == journal.numbers.of(before.nodes.targets(source)[slot])
    } by {
      prove before.nodes.targets(node)[slot] == graph.link(graph.start(node) + slot)
    }
  }
}

proof fn only_shareable_merge(before: Arena, journal: Journal) {
  require before.is_sound(), journal.graph == graph_of(before), journal.is_true()

  spec numbers = journal.numbers
  claim every a: u32 {
    every b: u32 {
      a == b
        or numbers.of(a) != numbers.of(b)
        or not before.has(a)
        or not before.has(b)
        or numbers.of(a) == no_index
        or before.object(a).contents.state == :shareable
    }
  }
}

proof fn marking_is_done(before: Arena, journal: Journal, marks: Marks, after: Arena) {
  require is_finished(before, journal, marks.fates, after), marks.numbers == journal.numbers
  require after.old.node_count == before.old.node_count,
    after.old.entry_uses == before.old.entry_uses
  require every cluster in after.old.seals.clusters { is_shareable_run(journal.graph, cluster) }
  require marks.is_leaf_used.size == after.leaf_pool.count(), marks.is_leaf_used[0]
  require marks.fates[null] == :distinct,
    every node in Int(after.old.node_count)..marks.fates.size { marks.fates[node] != :dropped }

  claim marks.fit(after) and is_marking(before, marks, after)

  nodes_are_laid_out(before, journal, marks.fates, after)
  objects_follow(before, journal, marks, after)
  only_shareable_merge(before, journal)
  prove after.nodes.entry_ids[..after.old.node_count]
    == before.nodes.entry_ids[..after.old.node_count]
  prove every cluster in after.old.seals.clusters {
    cluster.is_shareable(after.nodes.entry_ids[..after.old.node_count], after.node_pool)
  }
}

spec fn unmarked(fates: [Fate]) -> Int { fates.count(fate => fate == :dropped) }
