// Finds what's reachable. The old nodes are marked where they are, and the young ones are copied
// out from among their garbage, to follow the old.

part proofs/marking

import ./arena { Arena, has_no_links, shares_only_shareable }
import ./clusters { Cluster, Original }
import ./copying { Copier, Found, Link, graph_of }
import ./fates { Fate, each_run }
import ./journal { Graph, Journal }
import ./leaf_counts
import ./nodes { Nodes, no_index, null, position_of }
import ./renumbering { Renumbering }
import ./savings { Usage }
import ./seals { Sealing }
import ./ties { Ties }

pub data Marks {
  fates: List<Fate>,
  is_leaf_used: List<Bool>,  // This has an item for each entry of the pool of leaves.
  is_old_leaf_reached: List<Bool>,
  originals: List<Original>,
  unreachable: List<Usage>,
  numbers: ProofOnly<Renumbering>,
}

// What's true of an arena from the end of marking until it's compacted.
pub spec fn Marks.fit(self, arena: Arena) -> Bool {
  @fits_objects(arena) and arena.has_true_counts_and_seals()
}

pub spec fn Marks.fits_objects(self, arena: Arena) -> Bool {
  nodes = arena.nodes
  nodes.is_laid_out(arena.node_pool)
    and shares_only_shareable(nodes.contents, arena.node_pool)
    and @fates.size == nodes.contents.size
    and @fates[null] == :distinct
    and @is_leaf_used.size == arena.leaf_pool.count()
    and @is_leaf_used[0]
    and has_no_links(arena.leaf_pool)
    and @fates.size + @is_leaf_used.size <= no_index
    and arena.old.node_count > null
    and every node in 0..@fates.size {
      @fates[node] == :dropped
        or every link in nodes.targets(node) { link == null or arena.has_marked(link) }
    }
}

// Whether each object that has a new number reads as it did, unless it's an old node that's
// garbage.
pub spec fn is_marking(before: Arena, marks: Marks, after: Arena) -> Bool {
  numbers = marks.numbers
  numbers.nodes.size == before.nodes.contents.size
    and numbers.of(null) == null
    and (every node in Int(after.old.node_count)..marks.fates.size {
      marks.fates[node] != :dropped
    })
    and (every object: u32 { object == null or has_followed(before, marks, after, object) })
    and every a: u32 {
      every b: u32 {
        a == b
          or numbers.of(a) != numbers.of(b)
          or not before.has(a)
          or not before.has(b)
          or numbers.of(a) == no_index
          or before.object(a).contents.state == :shareable
      }
    }
}

pub spec fn has_followed(before: Arena, marks: Marks, after: Arena, object: u32) -> Bool {
  number = marks.numbers.of(object)
  number == no_index
    or (before.has(object)
      and after.has_marked(number)
      and (marks.fates.get(number) == :dropped
        or marks.numbers.turns(before.object(object), after.marked_object(number))))
}

// Afterward, a link, a root or a tie gives a leaf's entry in place of its position.
pub fn mark(edit arena: Arena, edit roots: [u32], edit ties: Ties) -> Marks {
  proved require arena.is_sound() and every root in roots { arena.has(root) }
  proved require every at in 0..ties.count() { ties.at(at).is_in(arena) }
  claim result.fit(arena) and is_marking(old arena, result, arena)
  claim result.numbers.redirects(old roots, roots) and result.numbers.carries_all(old ties, ties)

  var copier = Copier.new(arena)
  var found = Found { is_leaf_reached: List.filled(arena.leaves.size, false) }
  var fates = List.filled(arena.old.node_count, Fate.dropped)
  fates[null] = :distinct
  follow_roots(edit arena, edit roots, edit copier, edit found, edit fates)
  if ties.count() > 0 {
    // This can't wait until the ties are redirected, which gives equal objects one number.
    ties.empty_lost(arena, object => is_marked(arena, fates, found, object))
    follow_roots(edit arena, edit ties.objects, edit copier, edit found, edit fates)
    follow_roots(edit arena, edit ties.owners, edit copier, edit found, edit fates)
  }

  var unreachable = tally_garbage(arena, fates, found.is_leaf_reached)
  counts = leaf_counts.by_entry(arena.leaves, found.is_leaf_reached, arena.leaf_pool.count())
  is_leaf_used = counts.map(count => count > 0)
  arena.merged.note_leaves(arena.leaves, found.is_leaf_reached, counts)
  arena.merged.note_copies(arena.nodes, arena.old.node_count, copier.originals.repeated)

  // The lists of leaves are freed before the copies are put in place.
  is_old_leaf_reached = copy found.is_leaf_reached[..arena.old.leaf_count]
  found.is_leaf_reached = []
  arena.leaves = [0]
  spec (journal, old_fates, old_links) = (copier.task.journal, fates, copier.old_links(arena))
  originals = copier.finish(edit arena, edit unreachable)
  fates.grow_to(arena.nodes.count(), :undecided)
  for node in found.unmergeable {
    invariant fates.get(null) == :distinct
    invariant fates.size == arena.nodes.count() and every each in 0..fates.size {
      (fates[each] == :dropped) == (old_fates.get(each) == :dropped)
    }

    fates[node] = :distinct
  }

  marks = Marks {
    fates,
    is_leaf_used,
    is_old_leaf_reached,
    originals,
    unreachable,
    numbers: proof_only(journal.numbers),
  }

  prove is_finished(old arena, journal, marks.fates, arena) by {
    old_links_are_redirected(old arena, journal, old_fates, old_links)
  }

  proof nodes_are_laid_out(old arena, journal, marks.fates, arena)
  proof objects_follow(old arena, journal, marks, arena)
  proof only_shareable_merge(old arena, journal)
  prove arena.nodes.contents[..arena.old.node_count]
    == (old arena).nodes.contents[..arena.old.node_count]
  prove every cluster in arena.old.seals.clusters {
    cluster.is_shareable(arena.nodes.contents[..arena.old.node_count], arena.node_pool)
  }

  marks
}

// Follows all that the roots lead to. The fates are those of the old nodes.
fn follow_roots(
  edit arena: Arena,
  edit roots: [u32],
  edit copier: Copier,
  edit found: Found,
  edit fates: List<Fate>,
) {
  proved require is_between_roots(arena, fates, copier, found)
  spec graph = old copier.task.journal.graph
  claim is_between_roots(arena, fates, copier, found)
  claim copier.task.journal.keeps(old copier.task.journal)
  claim every i in 0..roots.size { copier.task.journal.redirects((old roots)[i], roots[i]) }

  old_count = arena.old.node_count
  var marker = OldMarker {
    fates: replace(edit fates, []),
    sealings: arena.old.seals.by_node(old_count),
  }

  for i in 0..roots.size {
    invariant found.links == [] and is_under_way(graph, arena, marker, copier, found)
    invariant copier.task.journal.keeps(old copier.task.journal)
    invariant every each in 0..roots.size {
      if each < i {
        copier.task.journal.redirects((old roots)[each], roots[each])
      } else {
        roots[each] == (old roots)[each]
      }
    }

    if i + 16 < roots.size { prefetch_roots(arena.nodes, roots[i + 8], roots[i + 16]) }
    spec earlier = copier.task.journal
    edit root = roots[i]
    if root < old_count {
      marker.visit(arena, edit found, root, proof_only(copier))
    } else {
      root = copier.follow(edit arena, edit found, root)
    }

    spec with_root = copier.task.journal
    loop {
      spec copy_count = copier.task.journal.sources.size

      decreases (unmarked(marker.fates), arena.nodes.contents.size - copy_count, found.links.size)
      invariant copier.task.journal.keeps(with_root)
        and is_under_way(graph, arena, marker, copier, found)

      spec (were_unmarked, were_pending) = (unmarked(marker.fates), found.links)
      while found.old_nodes.pop() is some(node) {
        decreases (unmarked(marker.fates), found.old_nodes.size)
        invariant unmarked(marker.fates) < were_unmarked
          or (unmarked(marker.fates) == were_unmarked and found.links == were_pending)
        invariant is_under_way(graph, arena, marker, copier, found)

        marker.visit(arena, edit found, node, proof_only(copier))
      }

      spec (journal, old_links, pending) =
        (copier.task.journal, copier.old_links(arena), found.links)
      link = found.links.pop() else break
      prove pending == found.links + [link]
      spec left = found.links
      copier.follow_link(edit arena, edit found, link)
      proof link_is_followed(
        journal,
        marker.fates,
        old_links,
        left,
        link,
        copier.task.journal,
        copier.old_links(arena),
        found.links,
      )
    }
  }

  spec unsealed = marker.fates
  fates = take marker.fates
  edit is_old_reached = found.is_leaf_reached[..arena.old.leaf_count]
  arena.old.seals.finish_marking(arena.nodes, marker.newly_sealed, edit fates, edit is_old_reached)
  prove every node in 0..fates.size { fates[node] == unsealed[node] or graph.is_shareable(node) }
}

// Whether the roots that have been followed so far lead to the object.
inline fn is_marked(arena: Arena, old_fates: [Fate], found: Found, object: u32) -> Bool {
  if old_fates.get(object) is some(fate) { return fate != :dropped }
  if arena.is_node(object) { return copying.is_moved(arena.nodes, object) }
  found.is_leaf_reached[position_of(object)]
}

// Counts the old nodes and the leaves that weren't reached.
fn tally_garbage(arena: Arena, old_fates: [Fate], is_leaf_reached: [Bool]) -> List<Usage> {
  var garbage = List.filled(arena.usage.size, Usage {})
  each_run(old_fates, :dropped, (start, end) => {
    for entry in arena.nodes.contents[start..end] { arena.node_pool.tally(entry, 1, edit garbage) }
  })

  var position = 0
  while is_leaf_reached[position + 1..].find(false) is some(gap) {
    position += 1 + gap
    arena.leaf_pool.tally(arena.leaves[position], 1, edit garbage)
  }

  garbage
}

// Roots may be far apart, and each takes a series of cache misses. This starts one step of that
// series for each of two that are coming up.
inline fn prefetch_roots(nodes: Nodes, soon: u32, later: u32) {
  nodes.contents.prefetch(later)
  nodes.link_starts.prefetch(later)
  if nodes.link_starts.get(soon) is some(start) { nodes.links.prefetch(start) }
}

// An old node is distinct once its links have been looked at, or if it starts a sealed cluster.
type OldMarker { fates: List<Fate>, sealings: List<Sealing>, newly_sealed: List<Cluster> = [] }

inline fn OldMarker.visit(
  edit self,
  arena: Arena,
  edit found: Found,
  node: u32,
  copier: ProofOnly<Copier>,
) {
  spec graph = copier.task.journal.graph
  proved require is_under_way(graph, arena, self, copier, found)
  claim is_under_way(graph, arena, self, copier, found)
  claim unmarked(@fates) < unmarked(old @fates) or (@fates == old @fates and found == old found)

  prove every each in 0..@fates.size { arena.nodes.contents[each] == graph.entry(each) } by {
    prove copier.task.journal.forwards_node(arena.nodes.contents, arena.nodes.links, each)
  }

  if @fates[node] != :dropped { return }
  if @sealings[node] == :first {
    @fates[node] = :distinct
  } else if is_shareable(arena, node) {
    @mark_run(arena, edit found, node, proof_only(graph))
  } else {
    @fates[node] = :distinct
    for slot, link in arena.nodes.links_of(node) {
      invariant has_noted(
        graph,
        arena,
        old found.links,
        found.links,
        graph.start(node),
        graph.start(node) + slot,
      )

      @note(arena, edit found, link, arena.nodes.link_starts[node] + u32(slot))
    }

    proof node_is_noted(
      arena,
      copier.task.journal,
      old @fates,
      copier.old_links(arena),
      old found.links,
      found.links,
      node,
    )
  }
}

inline fn is_shareable(arena: Arena, node: u32) -> Bool {
  arena.node_pool.store.entries[arena.nodes.contents[node]].state == :shareable
}

// Only a writable node's link can be to something young.
inline fn OldMarker.note(self, arena: Arena, edit found: Found, link: u32, position: u32) {
  if link < @fates.size {
    if @fates[link] == :dropped { found.old_nodes.push(link) }
  } else if position_of(link) < arena.old.leaf_count {
    found.is_leaf_reached[position_of(link)] = true
  } else {
    found.links.push(Link { position, target: link })
  }
}

// Old nodes are still in breadth-first order, so what one leads to is often a run that starts with
// it. This marks that run for as long as it grows, and seals it if nothing else is linked to.
fn OldMarker.mark_run(
  edit self,
  arena: Arena,
  edit found: Found,
  first: u32,
  graph: ProofOnly<Graph>,
) {
  proved require @has_true_seals(graph) and graph.entries == arena.node_pool.store.entries
  proved require every node in 0..@fates.size {
    arena.nodes.contents.get(node) == graph.entry(node)
  }

  claim @has_true_seals(graph) and marks_only_shareable(graph, old @fates, @fates)
  claim if (old @fates).get(first) == :dropped and graph.is_shareable(first) {
    unmarked(@fates) < unmarked(old @fates)
  }

  var node = first, end = first + 1, is_closed = true
  while node < end and @fates[node] == :dropped and is_shareable(arena, node) {
    decreases @fates.size - node
    invariant first <= node <= end
      and first < end
      and marks_only_shareable(graph, old @fates, @fates)
    invariant every each in first..node { each < @fates.size and graph.is_shareable(each) }

    @fates[node] = :distinct
    for link in arena.nodes.links_of(node) {
      if link >= @fates.size {
        found.is_leaf_reached[position_of(link)] = true
      } else if link == end {
        end += 1
      } else if link != null and not first <= link < end {
        is_closed = false
        if @fates[link] == :dropped { found.old_nodes.push(link) }
      }
    }

    node += 1
  }

  for left in node..end { found.old_nodes.push(left) }
  cluster = Cluster { first, size: end - first }
  if is_closed and node == end and seals.is_worth_sealing(cluster, @sealings) {
    @newly_sealed.push(cluster)
  }
}
